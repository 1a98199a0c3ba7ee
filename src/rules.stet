// NOTES.md's rules for which pumps run, in the form that claims use. They share no helper or
// constant with the code that they judge, so that one slip can't change both.
import ./duty { Stage }
import ./hydraulics
import ./power { Cut, Supply }
import ./pump { Pump }
import ./starts { starts_in_hour }

// None of its starts is in the future.
pub spec fn is_up_to_date(pump: Pump, now: Int) -> Bool {
  every start in pump.starts.history { start <= now }
}

pub spec fn has_start_left(pump: Pump, now: Int) -> Bool {
  starts_in_hour(pump.starts.history, now - 3_599) < pump.starts.allowed
}

// Whether it's tripped in the coming second.
pub spec fn is_tripped(pump: Pump, now: Int) -> Bool {
  pump.is_tripped or (pump.trips_at is some(time) and time == now)
}

pub spec fn is_available(pump: Pump, now: Int) -> Bool {
  pump.mode is :auto
    and not pump.is_running
    and not is_tripped(pump, now)
    and has_start_left(pump, now)
}

// Whether a pump runs in the coming second, if it has power and automatic control changes nothing.
pub spec fn is_ready(pump: Pump, level: Int, now: Int) -> Bool {
  not is_tripped(pump, now)
    and if pump.is_running {
      pump.mode is not :off and level >= 700
    } else {
      pump.mode is :on and level >= 900 and has_start_left(pump, now)
    }
}

// Whether it ran in the latest second, or would have but for the intakes.
pub spec fn was_called(pump: Pump) -> Bool { pump.is_running or pump.is_held_back }

// Whether that's the supply in the second that begins `elapsed` seconds after the cut was staged.
pub spec fn follows(supply: Supply, cut: Cut, elapsed: Int) -> Bool {
  if elapsed < cut.wait or elapsed >= Int(cut.wait) + cut.seconds {
    supply.source is :mains and supply.capacity == 0
  } else if cut.capacity > 0 and elapsed >= Int(cut.wait) + cut.delay {
    supply.source is :generator and supply.capacity == cut.capacity
  } else {
    supply.source is :nothing and supply.capacity == 0
  }
}

pub spec fn running_count(pumps: [Pump]) -> Int { pumps.count(pump => pump.is_running) }

pub spec fn generator_has_room(pumps: [Pump], capacity: Int, now: Int) -> Bool {
  running_count(pumps) < capacity and every pump in pumps {
    every start in pump.starts.history { now - start >= 10 }
  }
}

pub spec fn is_ready_by_hand(pump: Pump, level: Int, now: Int) -> Bool {
  not pump.is_running and is_ready(pump, level, now)
}

// Whether the supply lets a pump run in the coming second. The generator carries those that are
// running, and keeps any room for the first that's on by hand and able to start.
pub spec fn has_power(pumps: [Pump], index: Int, supply: Supply, level: Int, now: Int) -> Bool {
  pumps.get(index) is some(pump) and match supply.source {
    :mains => true
    :nothing => false
    :generator => pump.is_running
      or (generator_has_room(pumps, supply.capacity, now) and every i, other in pumps {
        if is_ready_by_hand(other, level, now) { is_ready_by_hand(pump, level, now) and index <= i }
      })
  }
}

pub spec fn fills_a_stage(pumps: [Pump], index: Int, supply: Supply, level: Int, now: Int) -> Bool {
  pumps.get(index) is some(pump)
    and is_ready(pump, level, now)
    and has_power(pumps, index, supply, level, now)
}

pub spec fn stages_filled(pumps: [Pump], supply: Supply, level: Int, now: Int) -> Int {
  range_list(0, pumps.size).count(index => fills_a_stage(pumps, index, supply, level, now))
}

pub spec fn needs_one_more(
  pumps: [Pump],
  supply: Supply,
  stages: [Stage],
  level: Int,
  now: Int,
) -> Bool {
  stages.get(stages_filled(pumps, supply, level, now)) is some(next) and level >= next.start
}

pub spec fn needs_one_fewer(
  pumps: [Pump],
  supply: Supply,
  stages: [Stage],
  level: Int,
  now: Int,
) -> Bool {
  stages.get(stages_filled(pumps, supply, level, now) - 1) is some(current)
    and level <= current.stop
}

// The available pump with the fewest hours. A tie goes to the lowest number.
pub spec fn is_next_to_start(pumps: [Pump], index: Int, now: Int) -> Bool {
  pumps.get(index) is some(chosen) and is_available(chosen, now) and every i, other in pumps {
    if is_available(other, now) {
      chosen.running_seconds < other.running_seconds
        or (chosen.running_seconds == other.running_seconds and index <= i)
    }
  }
}

// It's running in automatic, and isn't about to trip.
pub spec fn is_running_in_auto(pump: Pump, now: Int) -> Bool {
  pump.mode is :auto and pump.is_running and not is_tripped(pump, now)
}

// The running automatic pump with the most hours. A tie goes to the lowest number.
pub spec fn is_next_to_stop(pumps: [Pump], index: Int, now: Int) -> Bool {
  pumps.get(index) is some(chosen) and is_running_in_auto(chosen, now) and every i, other in pumps {
    if is_running_in_auto(other, now) {
      chosen.running_seconds > other.running_seconds
        or (chosen.running_seconds == other.running_seconds and index <= i)
    }
  }
}

// Whether a pump runs in the coming second, if the intakes allow.
pub spec fn should_be_called(
  pumps: [Pump],
  index: Int,
  supply: Supply,
  stages: [Stage],
  level: Int,
  now: Int,
) -> Bool {
  pump = pumps.get(index) else return false
  if pump.mode is not :auto {
    // **Manual control.** A pump that's on or off does exactly as it's told, within the interlocks.
    is_ready(pump, level, now) and has_power(pumps, index, supply, level, now)
  } else if not pump.is_running {
    // **Start levels.** An automatic pump is called exactly when there's water and power for it,
    // the level calls for one more, and it's the next in line.
    level >= 900
      and has_power(pumps, index, supply, level, now)
      and needs_one_more(pumps, supply, stages, level, now)
      and is_next_to_start(pumps, index, now)
  } else {
    // **Stop levels.** Its call ends exactly when the water is low, it trips or there's no supply,
    // or when the level calls for one fewer and it's the next in line.
    not (level < 700
      or is_tripped(pump, now)
      or supply.source is :nothing
      or (needs_one_fewer(pumps, supply, stages, level, now)
        and is_next_to_stop(pumps, index, now)))
  }
}

// This one does use the code's hydraulics, which hydraulics.tests checks against a plain model. It
// says which pumps and what lift they're given.
pub fn flow_of(pumps: [Pump], level: Int, sea: Int) -> Int {
  hydraulics.combined_flow(
    pumps.filter(pump => pump.is_running).map(pump => pump.impeller),
    max(sea, 5_000) - level,
  )
}

// What the flow would have been if no pump had been held back.
pub fn flow_called_for(pumps: [Pump], level: Int, sea: Int) -> Int {
  hydraulics.combined_flow(
    pumps.filter(pump => pump.is_running or pump.is_held_back).map(pump => pump.impeller),
    max(sea, 5_000) - level,
  )
}
