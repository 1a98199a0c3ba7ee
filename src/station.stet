// The pit and its pumps. Settings take effect in the next second, so `tick` is the only place where
// a pump starts or stops.
import ./duty { Change, Stages }
import ./hydraulics { Curve, Flow, Impeller, max_pumps, Percent }
import ./intake { Choice }
import ./pit { Area, Level, Liters, Pit, usual_area }
import ./power { Cut, Power, Share }
import ./pump { Design, Hold, Mode, Pump }
import ./rules {
  has_power, has_start_left, is_available, is_ready, is_next_to_start, is_next_to_stop, is_tripped,
  needs_one_fewer, needs_one_more, was_called,
}
import ./weather { SeaLevel, Second }

pub type Designs = List<Design> where 1 <= it.size <= max_pumps

pub const usual_designs: Designs =
  List.filled(4, Design { curve: Curve { shutoff: 12_000, free_flow: 850 }, starts_per_hour: 6 })

pub type Station {
  pub readonly now: Second = 0,
  pub readonly pit: Pit,
  pub readonly pumps: List<Pump>,
  pub readonly stages: Stages,
  pub readonly power: Power = Power.new(),
  pub readonly inflow: Liters = 0,   // In the latest second.
  pub readonly discharge: Flow = 0,  // In the latest second.
} where 1 <= pumps.size <= max_pumps and stages.size == pumps.size
  // **Dry running.** While any pump runs, the water covers its intake, which is at 500 mm.
  claim every each in @pumps {
    if each.is_running { @pit.level() >= 500 }
  }

  // **Trips and power.** No pump runs while it's tripped or has no supply, and no more run than the
  // generator carries.
  claim every each in @pumps {
    if each.is_running { not each.is_tripped and @power.supply.source is not :nothing }
  }

  claim if @power.supply.source is :generator {
    rules.running_count(@pumps) <= @power.supply.capacity
  }

  claim every each in @pumps {
    every start in each.starts.history { start < @now }
  }

  // **Starts.** Whatever is done to a station, every start goes in that pump's log, which limits
  // them. A pump only starts as the clock moves on by one second.
  claim every method {
    @pumps.size == old @pumps.size
      and @now >= old @now
      and every i in 0..@pumps.size { is_logged((old @pumps)[i], @pumps[i], old @now, @now) }
  }

  // **Area.** It's fixed for the whole run.
  claim every method { @pit.area == old @pit.area }

  // **Running hours.** Whatever is done to a station, they only grow as its clock moves on.
  claim every method {
    every i in 0..min(@pumps.size, old @pumps.size) {
      0 <= @pumps[i].running_seconds - (old @pumps)[i].running_seconds <= @now - old @now
    }
  }

spec fn is_logged(before: Pump, after: Pump, then: Second, now: Second) -> Bool {
  after.starts.allowed == before.starts.allowed
    and if after.is_running and not before.is_running {
      now == then + 1 and after.starts.history == before.starts.history + [then]
    } else {
      after.starts.history == before.starts.history
    }
}

pub fn Station.new(designs: Designs, area: Area = usual_area) -> Station {
  claim result.pit.area == area and result.pit.stored == 0

  // Each pump is held to the starts that it was given.
  claim result.pumps.size == designs.size and every i, each in result.pumps {
    each.starts.allowed == designs[i].starts_per_hour
      and each.impeller == Impeller { curve: designs[i].curve }
  }

  claim every each in result.pumps {
    each.mode is :auto
      and not each.is_running
      and each.running_seconds == 0
      and each.starts.history.size == 0
  }

  Station {
    pit: Pit.new(area),
    pumps: designs.map(design => Pump.new(design)),
    stages: duty.usual_stages(designs.size),
  }
}

pub fn Station.set_mode(edit self, index: Size, mode: Mode) {
  require index < @pumps.size

  @pumps[index].mode = mode
}

pub fn Station.set_clog(edit self, index: Size, clog: Percent) {
  require index < @pumps.size

  @pumps[index].set_clog(clog)
}

pub fn Station.stage_trip(edit self, index: Size, wait: u32) {
  require index < @pumps.size

  @pumps[index].trips_at = @now + wait
}

pub fn Station.reset(edit self, index: Size) {
  require index < @pumps.size

  @pumps[index].reset()
}

pub fn Station.set_stages(edit self, stages: Stages) {
  require stages.size == @pumps.size

  @stages = stages
}

pub fn Station.stage_cut(edit self, cut: Cut) { @power.stage(cut) }

// Callers are shown this, so it goes by the latest second's supply and not the coming one's.
pub fn Station.hold(self, index: Size, sea: SeaLevel) -> Hold? {
  has_water = intake.allows_start(@pumps, index, @pit, sea)
  @pumps[index].hold(@power.supply.allows_start(@pumps, @now), has_water, @pit.level(), @now)
}

// Lets one second pass.
pub fn Station.tick(edit self, inflow: Liters, sea: SeaLevel) {
  claim @now == old @now + 1 and @stages == old @stages
  claim @pit.inflow == old @pit.inflow + inflow and @pit.pumped == old @pit.pumped + @discharge

  // **Dry running.** Only running pumps move water, and they'd leave their intakes covered even if
  // nothing flowed in.
  claim if @pumps.any(each => each.is_running) {
    old @pit.stored - @discharge >= 500 * @pit.area
  } else {
    @discharge == 0
  }

  // **Holding back.** A pump that's called runs, unless those that are called would together
  // uncover the intakes. That can only happen in a small pit, and well below its weir.
  claim every each in @pumps {
    if each.is_held_back {
      not each.is_running
        and old @pit.stored - rules.flow_called_for(@pumps, old @pit.level(), sea) < 500 * @pit.area
        and @pit.area < 25
        and old @pit.level() < 3_000
    }
  }

  // **Flow.** The discharge is that of all the running pumps, as clogged as they are, against the
  // sea.
  claim @discharge == rules.flow_of(@pumps, old @pit.level(), sea) and @inflow == inflow

  // **Supply.** It follows the latest cut alone.
  claim @power.cut == old @power.cut and @power.elapsed == old @power.elapsed + 1
  claim rules.follows(@power.supply, @power.cut, old @power.elapsed)

  // **Trips.** A pump trips exactly when its time comes, and stays tripped.
  claim every i, each in old @pumps {
    @pumps[i].is_tripped == is_tripped(each, old @now)
      and if each.trips_at == old @now {
        @pumps[i].trips_at is none
      } else {
        @pumps[i].trips_at == each.trips_at
      }
  }

  // **On the generator.** Pumps start one at a time, ten seconds after any other, and only if it
  // wasn't full.
  claim if @power.supply.source is :generator {
    every i, each in old @pumps {
      if @pumps[i].is_running and not each.is_running {
        rules.generator_has_room(old @pumps, @power.supply.capacity, old @now)
          and every j, other in old @pumps {
            j == i or other.is_running or not @pumps[j].is_running
          }
      }
    }
  }

  // **Switched on.** On the mains, a pump that's on is called, if there's water for it, it isn't
  // tripped and it has a start left.
  claim every i, each in old @pumps {
    if each.mode is :on
        and @power.supply.source is :mains
        and not @pumps[i].is_tripped
        and old @pit.level() >= 900
        and (each.is_running or has_start_left(each, old @now)) {
      was_called(@pumps[i])
    }
  }

  // **Switched off.** A pump that's off doesn't run.
  claim every i, each in @pumps {
    each.mode == (old @pumps)[i].mode and if each.mode is :off { not each.is_running }
  }

  // **Duty.** A pump that starts by itself was available, and none that was had fewer hours.
  claim every i, chosen in old @pumps {
    if chosen.mode is :auto and not chosen.is_running and @pumps[i].is_running {
      is_available(chosen, old @now) and every other in old @pumps {
        if is_available(other, old @now) { chosen.running_seconds <= other.running_seconds }
      }
    }
  }

  // **Manual control.** A pump that's on or off does exactly as it's told, within the interlocks.
  claim every i, each in old @pumps {
    if each.mode is not :auto {
      was_called(@pumps[i])
        == (is_ready(each, old @pit.level(), old @now)
          and has_power(old @pumps, i, @power.supply, old @pit.level(), old @now))
    }
  }

  // **Start levels.** An automatic pump is called exactly when there's water and power for it, the
  // level calls for one more, and it's the next in line.
  claim every i, each in old @pumps {
    if each.mode is :auto and not each.is_running {
      was_called(@pumps[i])
        == (old @pit.level() >= 900
          and has_power(old @pumps, i, @power.supply, old @pit.level(), old @now)
          and needs_one_more(old @pumps, @power.supply, @stages, old @pit.level(), old @now)
          and is_next_to_start(old @pumps, i, old @now))
    }
  }

  // **Stop levels.** Its call ends exactly when the water is low, it trips or there's no supply, or
  // when the level calls for one fewer and it's the next in line.
  claim every i, each in old @pumps {
    if each.mode is :auto and each.is_running {
      was_called(@pumps[i])
        != (old @pit.level() < 700
          or @pumps[i].is_tripped
          or @power.supply.source is :nothing
          or (needs_one_fewer(old @pumps, @power.supply, @stages, old @pit.level(), old @now)
            and is_next_to_stop(old @pumps, i, old @now)))
    }
  }

  // **Falling water.** Once the water is down to every stop level, the station never leaves all of
  // its automatic pumps running.
  claim if (every stage in @stages { old @pit.level() <= stage.stop })
      and any each in old @pumps { each.mode is :auto and each.is_running } {
    any i, each in old @pumps {
      each.mode is :auto and each.is_running and not @pumps[i].is_running
    }
  }

  // While the water is above every stop level and the cutout, no pump stops unless it's switched
  // off, trips, has no supply or is held back. So none is stopped to make room on the generator.
  claim if old @pit.level() >= 700 and every stage in @stages { old @pit.level() > stage.stop } {
    every i, each in old @pumps {
      if each.is_running
          and each.mode is not :off
          and not @pumps[i].is_tripped
          and @power.supply.source is not :nothing {
        was_called(@pumps[i])
      }
    }
  }

  // Running hours count exactly the seconds in which a pump runs.
  claim every i, each in @pumps {
    each.running_seconds == (old @pumps)[i].running_seconds + Int(each.is_running)
  }

  // **High water.** Once the water is at the last start level, the station never leaves all of its
  // available pumps uncalled, if there's power for one.
  claim if old @pit.level() >= max(@stages[@stages.size - 1].start, 900)
      and any i, each in old @pumps {
        is_available(each, old @now)
          and has_power(old @pumps, i, @power.supply, old @pit.level(), old @now)
      } {
    any i in 0..@pumps.size {
      is_available((old @pumps)[i], old @now) and was_called(@pumps[i])
    }
  }

  level = @pit.level()
  @power.tick()
  share = @power.supply.share(@pumps, level, @now)
  change = duty.decide(@pumps, @power.supply, @stages, level, @now)
  prove if any each in @pumps { is_available(each, @now) } {
    rules.stages_filled(@pumps, @power.supply, level, @now) < @pumps.size
  }

  prove if level >= 700
      and @power.supply.source is not :nothing
      and any each in @pumps { rules.is_running_in_auto(each, @now) } {
    rules.stages_filled(@pumps, @power.supply, level, @now) > 0
  }

  called = who_is_called(@pumps, change, share, level, @now)
  admitted = intake.admit(@pumps, called, @pit, sea)
  for index, edit each in @pumps { each.tick(called[index], admitted[index], @now) }

  prove every i, each in @pumps {
    each.is_running == admitted[i]
      and each.is_held_back == (called[i] and not admitted[i])
      and was_called(each) == called[i]
      and each.impeller == (old @pumps)[i].impeller
  }

  prove if change is :start(chosen) {
    is_available((old @pumps)[chosen], @now)
      and was_called(@pumps[chosen]) == has_power(old @pumps, chosen, @power.supply, level, @now)
  }

  prove if change is :stop(chosen) and chosen < @pumps.size { not @pumps[chosen].is_running }

  // On the generator, this is the only pump that may have started.
  spec starter = if share is :running_and(by_hand) {
    by_hand
  } else if change is :start(chosen) {
    chosen
  } else {
    0
  }

  prove if @power.supply.source is :generator {
    every i in 0..@pumps.size {
      i == starter or (old @pumps)[i].is_running or not @pumps[i].is_running
    }
  }

  proof at_most_one_more(old @pumps, @pumps, starter)
  proof same_impellers(old @pumps, @pumps, called, admitted)

  running = @pumps.filter(each => each.is_running).map(each => each.impeller)
  @inflow = inflow
  @discharge = hydraulics.combined_flow(running, hydraulics.lift(level, sea))
  @pit.exchange(inflow, @discharge)
  @now += 1
}

// The pumps that will run in the coming second, if there's water for them all.
fn who_is_called(pumps: [Pump], change: Change, share: Share, level: Level, now: Second) -> Choice {
  require pumps.size <= max_pumps
  claim every i, each in pumps {
    result[i] == duty.is_called(i, each, change, share, level, now)
  }

  var called = intake.nobody
  for index, each in pumps {
    called[index] = duty.is_called(index, each, change, share, level, now)
  }

  called
}

// The flows that the intakes were judged by are those of the pumps as they then ran.
proof fn same_impellers(before: [Pump], after: [Pump], called: Choice, admitted: Choice) {
  require before.size == after.size <= max_pumps
  require every i, each in after {
    each.impeller == before[i].impeller
      and each.is_running == admitted[i]
      and was_called(each) == called[i]
  }

  claim intake.chosen_impellers(before, admitted)
    == after.filter(each => each.is_running).map(each => each.impeller)
  claim intake.chosen_impellers(before, called)
    == after.filter(each => each.is_running or each.is_held_back).map(each => each.impeller)

  if after.size > 0 {
    same_impellers(before[..after.size - 1], after[..after.size - 1], called, admitted)
  }
}

// If no two pumps start together, the count rises by one at most, and only if one does start.
proof fn at_most_one_more(before: [Pump], after: [Pump], starter: Int) {
  require before.size == after.size
  claim if every i in 0..after.size { before[i].is_running or not after[i].is_running } {
    rules.running_count(after) <= rules.running_count(before)
  }

  claim if every i in 0..after.size {
    i == starter or before[i].is_running or not after[i].is_running
  } {
    rules.running_count(after) <= rules.running_count(before) + 1
  }

  if after.size > 0 {
    at_most_one_more(before[..after.size - 1], after[..after.size - 1], starter)
  }
}
