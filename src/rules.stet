// NOTES.md's rules for which pumps run, in the form that claims use. They share no helper or
// constant with the code that they judge, so that one slip can't change both.
import ./duty { Stage }
import ./hydraulics
import ./pump { Pump }
import ./starts { starts_in_hour }

// None of its starts is in the future.
pub spec fn is_up_to_date(pump: Pump, now: Int) -> Bool {
  every start in pump.starts.history { start <= now }
}

pub spec fn has_start_left(pump: Pump, now: Int) -> Bool {
  starts_in_hour(pump.starts.history, now - 3_599) < pump.starts.allowed
}

pub spec fn is_available(pump: Pump, now: Int) -> Bool {
  pump.mode is :auto and not pump.is_running and has_start_left(pump, now)
}

// Whether a pump runs in the coming second, if automatic control changes nothing.
pub spec fn is_in_service(pump: Pump, level: Int, now: Int) -> Bool {
  if pump.is_running {
    pump.mode is not :off and level >= 700
  } else {
    pump.mode is :on and level >= 900 and has_start_left(pump, now)
  }
}

pub spec fn in_service(pumps: [Pump], level: Int, now: Int) -> Int {
  pumps.count(pump => is_in_service(pump, level, now))
}

pub spec fn needs_one_more(pumps: [Pump], stages: [Stage], level: Int, now: Int) -> Bool {
  stages.get(in_service(pumps, level, now)) is some(next) and level >= next.start
}

pub spec fn needs_one_fewer(pumps: [Pump], stages: [Stage], level: Int, now: Int) -> Bool {
  stages.get(in_service(pumps, level, now) - 1) is some(current) and level <= current.stop
}

// The available pump with the fewest hours. A tie goes to the lowest number.
pub spec fn is_next_to_start(pumps: [Pump], index: Int, now: Int) -> Bool {
  pumps.get(index) is some(chosen) and is_available(chosen, now) and every i, other in pumps {
    if is_available(other, now) {
      chosen.running_seconds < other.running_seconds
        or (chosen.running_seconds == other.running_seconds and index <= i)
    }
  }
}

// The running automatic pump with the most hours. A tie goes to the lowest number.
pub spec fn is_next_to_stop(pumps: [Pump], index: Int) -> Bool {
  pumps.get(index) is some(chosen)
    and chosen.mode is :auto
    and chosen.is_running
    and every i, other in pumps {
      if other.mode is :auto and other.is_running {
        chosen.running_seconds > other.running_seconds
          or (chosen.running_seconds == other.running_seconds and index <= i)
      }
    }
}

// This one does use the code's hydraulics, which hydraulics.tests checks against a plain model. It
// says which pumps and what lift they're given.
pub fn flow_of(pumps: [Pump], level: Int, sea: Int) -> Int {
  hydraulics.combined_flow(
    pumps.filter(pump => pump.is_running).map(pump => pump.impeller),
    max(sea, 5_000) - level,
  )
}
