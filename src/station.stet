// The pit and its pumps. Settings take effect in the next second, so `tick` is the only place where
// a pump starts or stops.
import ./duty { Stages }
import ./hydraulics { Curve, Flow, max_pumps, Percent }
import ./pit { Liters, Pit }
import ./pump { Design, Mode, Pump }
import ./starts { starts_in_hour }
import ./weather { SeaLevel, Second }

pub type Designs = List<Design> where 1 <= it.size <= max_pumps

pub const usual_designs: Designs =
  List.filled(4, Design { curve: Curve { shutoff: 12_000, free_flow: 850 }, starts_per_hour: 6 })

pub type Station {
  pub readonly now: Second = 0,
  pub readonly pit: Pit = Pit.new(),
  pub readonly pumps: List<Pump>,
  pub readonly stages: Stages,
  pub readonly inflow: Liters = 0,   // In the latest second.
  pub readonly discharge: Flow = 0,  // In the latest second.
} where 1 <= pumps.size <= max_pumps and stages.size == pumps.size
  // **Dry running.** While any pump runs, the water covers its intake.
  claim every each in @pumps {
    if each.is_running { @pit.level() >= pump.intake_level }
  }

  claim every each in @pumps {
    every start in each.starts.history { start < @now }
  }

  // **Starts.** Whatever is done to a station, every start goes in that pump's log, which limits
  // them. A pump only starts as the clock moves on by one second.
  claim every method {
    @pumps.size == old @pumps.size
      and @now >= old @now
      and every i in 0..@pumps.size { is_logged((old @pumps)[i], @pumps[i], old @now, @now) }
  }

spec fn is_logged(before: Pump, after: Pump, then: Second, now: Second) -> Bool {
  after.starts.allowed == before.starts.allowed
    and if after.is_running and not before.is_running {
      now == then + 1 and after.starts.history == before.starts.history + [then]
    } else {
      after.starts.history == before.starts.history
    }
}

spec fn is_available(candidate: Pump, now: Second) -> Bool {
  candidate.mode is :auto and not candidate.is_running and has_start_left(candidate, now)
}

spec fn has_start_left(candidate: Pump, now: Second) -> Bool {
  starts_in_hour(candidate.starts.history, now - 3_599) < candidate.starts.allowed
}

pub fn Station.new(designs: Designs) -> Station {
  Station {
    pumps: designs.map(design => Pump.new(design)),
    stages: duty.usual_stages(designs.size),
  }
}

pub fn Station.set_mode(edit self, index: Size, mode: Mode) {
  require index < @pumps.size

  @pumps[index].mode = mode
}

pub fn Station.set_clog(edit self, index: Size, clog: Percent) {
  require index < @pumps.size

  @pumps[index].set_clog(clog)
}

pub fn Station.set_stages(edit self, stages: Stages) {
  require stages.size == @pumps.size

  @stages = stages
}

// Lets one second pass.
pub fn Station.tick(edit self, inflow: Liters, sea: SeaLevel) {
  claim @now == old @now + 1
  claim @pit.inflow == old @pit.inflow + inflow and @pit.pumped == old @pit.pumped + @discharge

  // **Dry running.** Only running pumps move water, and they'd leave their intakes covered even if
  // nothing flowed in.
  claim if @pumps.any(each => each.is_running) {
    old @pit.stored - @discharge >= pump.intake_level * pit.liters_per_mm
  } else {
    @discharge == 0
  }

  // **Switched on.** A pump that's on runs, if there's water for it and it has a start left.
  claim every i, each in old @pumps {
    if each.mode is :on
        and old @pit.level() >= 900
        and (each.is_running or has_start_left(each, old @now)) {
      @pumps[i].is_running
    }
  }

  // **Switched off.** A pump that's off doesn't run.
  claim every i, each in @pumps {
    each.mode == (old @pumps)[i].mode and if each.mode is :off { not each.is_running }
  }

  // **Duty.** A pump that starts by itself was available, and none that was had fewer hours.
  claim every i, chosen in old @pumps {
    if chosen.mode is :auto and not chosen.is_running and @pumps[i].is_running {
      is_available(chosen, old @now) and every other in old @pumps {
        if is_available(other, old @now) { chosen.running_seconds <= other.running_seconds }
      }
    }
  }

  // Running hours count exactly the seconds in which a pump runs.
  claim every i, each in @pumps {
    each.running_seconds == (old @pumps)[i].running_seconds + Int(each.is_running)
  }

  // **High water.** Once the water is at the last start level, the station never leaves all of its
  // available pumps standing.
  claim if old @pit.level() >= max(@stages[@stages.size - 1].start, 900)
      and any each in old @pumps { is_available(each, old @now) } {
    any i in 0..@pumps.size {
      is_available((old @pumps)[i], old @now) and @pumps[i].is_running
    }
  }

  level = @pit.level()
  change = duty.decide(@pumps, @stages, level, @now)
  for index, edit each in @pumps { each.tick(change.calls_for(index, each), level, @now) }
  prove if change is :start(chosen) {
    is_available((old @pumps)[chosen], @now) and @pumps[chosen].is_running
  }

  running = @pumps.filter(each => each.is_running).map(each => each.impeller)
  @inflow = inflow
  @discharge = hydraulics.combined_flow(running, hydraulics.lift(level, sea))
  @pit.exchange(inflow, @discharge)
  @now += 1
}
