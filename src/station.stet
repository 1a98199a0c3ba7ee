// The pit and its pumps. Settings take effect in the next second, so `tick` is the only place where
// a pump starts or stops.
import ./duty { Stages }
import ./hydraulics { Curve, Flow, Impeller, max_pumps, Percent }
import ./intake { Choice }
import ./pit { Area, Liters, Pit, usual_area }
import ./power { Cut, Power }
import ./pump { Design, Hold, Mode, Pump }
import ./rules { is_available, was_called }
import ./tick_rules
import ./weather { SeaLevel, Second }

part proofs/station

pub type Designs = List<Design> where 1 <= it.size <= max_pumps

pub const usual_designs: Designs =
  List.filled(4, Design { curve: Curve { shutoff: 12_000, free_flow: 850 }, starts_per_hour: 6 })

pub type Station {
  pub readonly now: Second = 0,
  pub readonly pit: Pit,
  pub readonly pumps: List<Pump>,
  pub readonly stages: Stages,
  pub readonly power: Power = Power.new(),
  pub readonly inflow: Liters = 0,   // In the latest second.
  pub readonly discharge: Flow = 0,  // In the latest second.
} where 1 <= pumps.size <= max_pumps and stages.size == pumps.size
  // **Dry running.** While any pump runs, the water covers its intake, which is at 500 mm.
  claim every each in @pumps {
    if each.is_running { @pit.level() >= 500 }
  }

  // **Trips and power.** No pump runs while it's tripped or has no supply, and no more run than the
  // generator carries.
  claim every each in @pumps {
    if each.is_running { not each.is_tripped and @power.supply.source is not :nothing }
  }

  claim if @power.supply.source is :generator {
    rules.running_count(@pumps) <= @power.supply.capacity
  }

  claim every each in @pumps {
    every start in each.starts.history { start < @now }
  }

  // **Starts.** Whatever is done to a station, every start goes in that pump's log, which limits
  // them. A pump only starts as the clock moves on by one second.
  claim every method {
    @pumps.size == old @pumps.size
      and @now >= old @now
      and every i in 0..@pumps.size { is_logged((old @pumps)[i], @pumps[i], old @now, @now) }
  }

  // **Area.** It's fixed for the whole run.
  claim every method { @pit.area == old @pit.area }

  // **Running hours.** Whatever is done to a station, they only grow as its clock moves on.
  claim every method {
    every i in 0..min(@pumps.size, old @pumps.size) {
      0 <= @pumps[i].running_seconds - (old @pumps)[i].running_seconds <= @now - old @now
    }
  }

spec fn is_logged(before: Pump, after: Pump, then: Second, now: Second) -> Bool {
  after.starts.allowed == before.starts.allowed
    and if after.is_running and not before.is_running {
      now == then + 1 and after.starts.history == before.starts.history + [then]
    } else {
      after.starts.history == before.starts.history
    }
}

pub fn Station.new(designs: Designs, area: Area = usual_area) -> Station {
  claim result.pit.area == area and result.pit.stored == 0

  // Each pump is held to the starts that it was given.
  claim result.pumps.size == designs.size and every i, each in result.pumps {
    each.starts.allowed == designs[i].starts_per_hour
      and each.impeller == Impeller { curve: designs[i].curve }
  }

  claim every each in result.pumps {
    each.mode is :auto
      and not each.is_running
      and each.running_seconds == 0
      and each.starts.history.size == 0
  }

  Station {
    pit: Pit.new(area),
    pumps: designs.map(design => Pump.new(design)),
    stages: duty.usual_stages(designs.size),
  }
}

pub fn Station.set_mode(edit self, index: Size, mode: Mode) {
  require index < @pumps.size

  @pumps[index].mode = mode
}

pub fn Station.set_clog(edit self, index: Size, clog: Percent) {
  require index < @pumps.size

  @pumps[index].set_clog(clog)
}

pub fn Station.stage_trip(edit self, index: Size, wait: u32) {
  require index < @pumps.size

  @pumps[index].trips_at = @now + wait
}

pub fn Station.reset(edit self, index: Size) {
  require index < @pumps.size

  @pumps[index].reset()
}

pub fn Station.set_stages(edit self, stages: Stages) {
  require stages.size == @pumps.size

  @stages = stages
}

pub fn Station.stage_cut(edit self, cut: Cut) { @power.stage(cut) }

// Callers are shown this, so it goes by the latest second's supply and not the coming one's.
pub fn Station.hold(self, index: Size, sea: SeaLevel) -> Hold? {
  has_water = intake.allows_start(@pumps, index, @pit, sea)
  @pumps[index].hold(@power.supply.allows_start(@pumps, @now), has_water, @pit.level(), @now)
}

// Lets one second pass. The rules that must always hold are spelled out here, and the finer ones in
// tick_rules.stet.
pub fn Station.tick(edit self, inflow: Liters, sea: SeaLevel) {
  claim @now == old @now + 1 and tick_rules.keeps_settings(old self, self)

  // **Flow.** The discharge is that of all the running pumps, as clogged as they are, against the
  // sea. The pit accounts for it, and for the inflow.
  claim @discharge == rules.flow_of(@pumps, old @pit.level(), sea) and @inflow == inflow
  claim @pit.inflow == old @pit.inflow + inflow and @pit.pumped == old @pit.pumped + @discharge

  // **Dry running.** Only running pumps move water, and they'd leave their intakes covered even if
  // nothing flowed in.
  claim if @pumps.any(each => each.is_running) {
    old @pit.stored - @discharge >= 500 * @pit.area
  } else {
    @discharge == 0
  }

  // **Holding back.** A pump that's called runs, unless those that are called would together
  // uncover the intakes. That can only happen in a small pit, and well below its weir.
  claim every each in @pumps {
    if each.is_held_back {
      not each.is_running
        and old @pit.stored - rules.flow_called_for(@pumps, old @pit.level(), sea) < 500 * @pit.area
        and @pit.area < 25
        and old @pit.level() < 3_000
    }
  }

  // **Power and trips.**
  claim tick_rules.follows_the_cut(old self, self)
  claim tick_rules.trips_when_due(old self, self)
  claim tick_rules.spares_the_generator(old self, self)

  // **Switched off.** A pump that's off doesn't run.
  claim every each in @pumps {
    if each.mode is :off { not each.is_running }
  }

  // **Duty.** A pump that starts by itself was available, and none that was had fewer hours.
  claim every i, chosen in old @pumps {
    if chosen.mode is :auto and not chosen.is_running and @pumps[i].is_running {
      is_available(chosen, old @now) and every other in old @pumps {
        if is_available(other, old @now) { chosen.running_seconds <= other.running_seconds }
      }
    }
  }

  claim tick_rules.counts_running_hours(old self, self)

  // **Modes and levels.** The first says exactly which pumps are called. The rest rule out the harm
  // that a mistake in that rule could do.
  claim tick_rules.calls_the_right_pumps(old self, self)
  claim tick_rules.calls_a_pump_in_high_water(old self, self)
  claim tick_rules.stops_a_pump_in_low_water(old self, self)
  claim tick_rules.stops_no_pump_needlessly(old self, self)

  level = @pit.level()
  @power.tick()
  called = duty.who_is_called(@pumps, @power.supply, @stages, level, @now)
  admitted = intake.admit(@pumps, called, @pit, sea)
  for index, edit each in @pumps { each.tick(called[index], admitted[index], @now) }

  proof same_impellers(old @pumps, @pumps, called, admitted)
  proof at_most_one_more(old @pumps, @pumps)

  running = @pumps.filter(each => each.is_running).map(each => each.impeller)
  @inflow = inflow
  @discharge = hydraulics.combined_flow(running, hydraulics.lift(level, sea))
  @pit.exchange(inflow, @discharge)
  @now += 1
}
