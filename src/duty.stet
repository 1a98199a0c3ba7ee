// Automatic control. The level decides how many pumps should run, and running hours decide which.
import ./hydraulics { max_pumps }
import ./pit { Level }
import ./pump { Pump }
import ./weather { Second }

// A stage's levels belong to a place in the order, and not to a pump: the second stage says when a
// second pump joins in, whichever that is.
pub data Stage { start: Level, stop: Level } where stop < start

pub type Stages = List<Stage> where every i in 1..it.size { it[i - 1].start <= it[i].start }

// At most one pump is started or stopped in each second.
pub type Change = start(Size) | stop(Size) | keep

pub fn usual_stages(count: Size) -> Stages {
  require count <= max_pumps
  claim result.size == count

  List.filled_by(count, index => Stage { start: 2_000 + 400 * index, stop: 1_000 + 300 * index })
}

pub fn decide(pumps: [Pump], stages: [Stage], level: Level, now: Second) -> Change {
  require stages.size == pumps.size

  // Pumps that are on by hand count too, since they move the same water.
  running = pumps.count(pump => pump.will_run(pump.is_running, level, now))
  if running < stages.size and level >= stages[running].start {
    return :start(next_to_start(pumps, level, now) else return :keep)
  }

  if running > 0 and level <= stages[running - 1].stop {
    return :stop(next_to_stop(pumps) else return :keep)
  }

  :keep
}

// Whether automatic control wants the pump at this index to run.
pub fn Change.calls_for(self, index: Size, pump: Pump) -> Bool {
  if pump.is_running { self != :stop(index) } else { self == :start(index) }
}

fn is_available(pump: Pump, level: Level, now: Second) -> Bool {
  pump.mode is :auto and not pump.is_running and pump.hold(level, now) is none
}

fn next_to_start(pumps: [Pump], level: Level, now: Second) -> Size? {
  indexes_where(pumps, pump => is_available(pump, level, now))
    .min_by(index => pumps[index].running_seconds)
}

fn next_to_stop(pumps: [Pump]) -> Size? {
  indexes_where(pumps, pump => pump.mode is :auto and pump.is_running)
    .max_by(index => pumps[index].running_seconds)
}

fn indexes_where(pumps: [Pump], matches: fn(Pump) -> Bool) -> List<Size> {
  List.filled_by(pumps.size, index => Size(index)).filter(index => matches(pumps[index]))
}
