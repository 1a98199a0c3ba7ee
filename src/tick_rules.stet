// What Station.tick claims of the station before and after one second. Like those in rules.stet,
// these share no decision or constant with the code that they judge.
import ./rules { has_power, is_available, is_tripped, was_called }
import ./station { Station }

pub spec fn keeps_settings(before: Station, after: Station) -> Bool {
  after.stages == before.stages
    and every i, was in before.pumps { after.pumps.get(i) is some(pump) and pump.mode == was.mode }
}

// Running hours count exactly the seconds in which a pump runs.
pub spec fn counts_running_hours(before: Station, after: Station) -> Bool {
  every i, was in before.pumps {
    after.pumps.get(i) is some(pump)
      and pump.running_seconds == was.running_seconds + Int(pump.is_running)
  }
}

spec fn ran(after: Station, index: Int) -> Bool {
  after.pumps.get(index) is some(pump) and pump.is_running
}

spec fn called(after: Station, index: Int) -> Bool {
  after.pumps.get(index) is some(pump) and was_called(pump)
}

// ## Power and trips

// The supply follows the latest cut alone.
pub spec fn follows_the_cut(before: Station, after: Station) -> Bool {
  after.power.cut == before.power.cut
    and after.power.elapsed == before.power.elapsed + 1
    and rules.follows(after.power.supply, after.power.cut, before.power.elapsed)
}

// A pump trips exactly when its time comes, and stays tripped.
pub spec fn trips_when_due(before: Station, after: Station) -> Bool {
  every i, was in before.pumps {
    after.pumps.get(i) is some(pump)
      and pump.is_tripped == is_tripped(was, before.now)
      and if was.trips_at == before.now {
        pump.trips_at is none
      } else {
        pump.trips_at == was.trips_at
      }
  }
}

// On the generator, pumps start one at a time, ten seconds after any other, and only if it wasn't
// full.
pub spec fn spares_the_generator(before: Station, after: Station) -> Bool {
  every i, was in before.pumps {
    if after.power.supply.source is :generator and ran(after, i) and not was.is_running {
      rules.generator_has_room(before.pumps, after.power.supply.capacity, before.now)
        and every j, other in before.pumps { j == i or other.is_running or not ran(after, j) }
    }
  }
}

// ## Modes and levels

pub spec fn calls_the_right_pumps(before: Station, after: Station) -> Bool {
  level = before.pit.level()
  every i in 0..before.pumps.size {
    called(after, i) == rules.should_be_called(
      before.pumps, i, after.power.supply, before.stages, level, before.now,
    )
  }
}

// Once the water is at the last start level, the station never leaves all of its available pumps
// uncalled, if there's power for one.
pub spec fn calls_a_pump_in_high_water(before: Station, after: Station) -> Bool {
  level = before.pit.level()
  is_high = level >= max(before.stages[before.stages.size - 1].start, 900)
  could_call = any i, was in before.pumps {
    is_available(was, before.now)
      and has_power(before.pumps, i, after.power.supply, level, before.now)
  }

  not (is_high and could_call)
    or any i, was in before.pumps { is_available(was, before.now) and called(after, i) }
}

// Once the water is down to every stop level, the station never leaves all of its automatic pumps
// running.
pub spec fn stops_a_pump_in_low_water(before: Station, after: Station) -> Bool {
  is_low = every stage in before.stages { before.pit.level() <= stage.stop }
  could_stop = any was in before.pumps { was.mode is :auto and was.is_running }
  not (is_low and could_stop)
    or any i, was in before.pumps { was.mode is :auto and was.is_running and not ran(after, i) }
}

// While the water is above every stop level and the cutout, no pump stops unless it's switched off,
// trips, has no supply or is held back. So none is stopped to make room on the generator.
pub spec fn stops_no_pump_needlessly(before: Station, after: Station) -> Bool {
  level = before.pit.level()
  is_needed = level >= 700 and every stage in before.stages { level > stage.stop }
  every i, was in before.pumps {
    if is_needed
        and was.is_running
        and was.mode is not :off
        and not is_tripped(was, before.now)
        and after.power.supply.source is not :nothing {
      called(after, i)
    }
  }
}
