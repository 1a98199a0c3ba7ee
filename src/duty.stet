// Decides which pumps are called to run. In automatic, the level decides how many, and running
// hours decide which.
import ./hydraulics { max_pumps }
import ./intake { Choice }
import ./pit { Level }
import ./power { Share, Supply }
import ./pump { Pump }
import ./rules
import ./weather { Second }

// A stage's levels belong to a place in the order, and not to a pump: the second stage says when a
// second pump joins in, whichever that is.
pub data Stage { start: Level, stop: Level } where stop < start

pub type Stages = List<Stage> where every i in 1..it.size { it[i - 1].start <= it[i].start }

// At most one pump is started or stopped in each second.
type Change = start(Size) | stop(Size) | keep

pub fn usual_stages(count: Size) -> Stages {
  require count <= max_pumps
  claim result.size == count

  List.filled_by(count, index => Stage { start: 2_000 + 400 * index, stop: 1_000 + 300 * index })
}

// The pumps that will run in the coming second, if there's water for them all.
pub fn who_is_called(
  pumps: [Pump],
  supply: Supply,
  stages: Stages,
  level: Level,
  now: Second,
) -> Choice {
  require 1 <= pumps.size <= max_pumps and stages.size == pumps.size
  proved require every pump in pumps { rules.is_up_to_date(pump, now) }
  claim every i in 0..pumps.size {
    result[i] == rules.should_be_called(pumps, i, supply, stages, level, now)
  }

  // At the last start level, an available pump is called, since there's a stage for it to fill.
  claim if level >= max(stages[stages.size - 1].start, 900) and any i, pump in pumps {
    rules.is_available(pump, now) and rules.has_power(pumps, i, supply, level, now)
  } {
    any i, pump in pumps { rules.is_available(pump, now) and result[i] }
  } by {
    prove if any pump in pumps { rules.is_available(pump, now) } {
      rules.stages_filled(pumps, supply, level, now) < pumps.size
    }

    prove if decide(pumps, supply, stages, level, now) is :start(chosen) {
      rules.is_available(pumps[chosen], now)
        and result[chosen] == rules.has_power(pumps, chosen, supply, level, now)
    }
  }

  // Once the water is down to every stop level, an automatic pump stops, since it fills a stage.
  claim if (every stage in stages { level <= stage.stop })
      and any pump in pumps { pump.mode is :auto and pump.is_running } {
    any i, pump in pumps { pump.mode is :auto and pump.is_running and not result[i] }
  } by {
    prove if level >= 700
        and supply.source is not :nothing
        and any pump in pumps { rules.is_running_in_auto(pump, now) } {
      rules.stages_filled(pumps, supply, level, now) > 0
    }

    // This names the pump that stops, which saves a long search.
    prove if decide(pumps, supply, stages, level, now) is :stop(chosen) and chosen < pumps.size {
      rules.is_running_in_auto(pumps[chosen], now) and not result[chosen]
    }
  }

  share = supply.share(pumps, level, now)
  change = decide(pumps, supply, stages, level, now)
  var called = intake.nobody
  for index, pump in pumps {
    called[index] = is_called(index, pump, change, share, level, now)
  }

  called
}

// A pump is called if it's wanted, has power and is able. It then runs in the coming second, unless
// intake.stet holds it back.
fn is_called(
  index: Size,
  pump: Pump,
  change: Change,
  share: Share,
  level: Level,
  now: Second,
) -> Bool {
  is_wanted(index, pump, change) and share.covers(index, pump) and pump.is_able(level, now)
}

fn is_wanted(index: Size, pump: Pump, change: Change) -> Bool {
  match pump.mode {
    :auto => if pump.is_running { change != :stop(index) } else { change == :start(index) }
    :on => true
    :off => false
  }
}

// What automatic control does in the coming second.
fn decide(pumps: [Pump], supply: Supply, stages: Stages, level: Level, now: Second) -> Change {
  require stages.size == pumps.size
  proved require every pump in pumps { rules.is_up_to_date(pump, now) }
  claim every i in 0..pumps.size {
    (result is :start(chosen) and chosen == i)
      == (level >= 900
        and rules.needs_one_more(pumps, supply, stages, level, now)
        and rules.is_next_to_start(pumps, i, now))
  }

  claim every i in 0..pumps.size {
    (result is :stop(chosen) and chosen == i)
      == (rules.needs_one_fewer(pumps, supply, stages, level, now)
        and rules.is_next_to_stop(pumps, i, now))
  }

  // When the level calls for a change, some pump makes it if any can.
  claim if level >= 900
      and rules.needs_one_more(pumps, supply, stages, level, now)
      and any pump in pumps { rules.is_available(pump, now) } {
    result is :start(chosen) and chosen < pumps.size
  }

  claim if rules.needs_one_fewer(pumps, supply, stages, level, now)
      and any pump in pumps { rules.is_running_in_auto(pump, now) } {
    result is :stop(chosen) and chosen < pumps.size
  }

  // Pumps that are on by hand count too, since they move the same water, but not while they wait.
  share = supply.share(pumps, level, now)
  var filled = 0
  for index, pump in pumps {
    invariant filled
      == range_list(0, index).count(i => rules.fills_a_stage(pumps, i, supply, level, now))

    if is_called(index, pump, :keep, share, level, now) { filled += 1 }
  }

  prove filled == rules.stages_filled(pumps, supply, level, now)
  if filled < stages.size and level >= stages[filled].start {
    return :start(next_to_start(pumps, level, now) else return :keep)
  }

  if filled > 0 and level <= stages[filled - 1].stop {
    return :stop(next_to_stop(pumps, now) else return :keep)
  }

  :keep
}

fn next_to_start(pumps: [Pump], level: Level, now: Second) -> Size? {
  proved require every pump in pumps { rules.is_up_to_date(pump, now) }
  claim match result {
    some(index) => level >= 900 and rules.is_next_to_start(pumps, index, now)
    none => level < 900 or every pump in pumps { not rules.is_available(pump, now) }
  }

  indexes_where(pumps, pump => pump.mode is :auto and pump.can_start(level, now))
    .min_by(index => pumps[index].running_seconds)
}

fn next_to_stop(pumps: [Pump], now: Second) -> Size? {
  claim match result {
    some(index) => rules.is_next_to_stop(pumps, index, now)
    none => every pump in pumps { not rules.is_running_in_auto(pump, now) }
  }

  indexes_where(
    pumps,
    pump => pump.mode is :auto and pump.is_running and not pump.will_be_tripped(now),
  ).max_by(index => pumps[index].running_seconds)
}

fn indexes_where(pumps: [Pump], matches: fn(Pump) -> Bool) -> List<Size> {
  List.filled_by(pumps.size, index => Size(index)).filter(index => matches(pumps[index]))
}
