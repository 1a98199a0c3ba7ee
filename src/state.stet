// The simulation that all connections share. A change runs on a draft, so if it fails or panics,
// the state stays as it was and the other connections carry on.
import shared_state { SharedState, Visitor }
import ./clogs { Detector }
import ./events { EventLog }
import ./hydraulics
import ./pace { Pace, Speed }
import ./pit { Area, usual_area }
import ./protocol { Command, Refusal }
import ./pump { Pump }
import ./rules
import ./station { Designs, Station }
import ./weather { SeaLevel, Weather }
import ./window { Gauges }

pub shared port Shared = SharedState<State>

pub type State {
  pub readonly station: Station,
  pub readonly detector: Detector,
  pub readonly pace: Pace,
  pub readonly weather: Weather = Weather.new(),
  pub readonly log: EventLog = EventLog.new(),
}
  // **Balance.** All the rain that has fallen is on the streets, or was pumped, stored or
  // overflowed.
  claim @weather.fallen.liters
    == @weather.on_streets + @station.pit.pumped + @station.pit.stored + @station.pit.overflowed

  // **Area.** Neither a command nor time changes it.
  claim every method { @station.pit.area == old @station.pit.area }

pub fn State.new(designs: Designs, speed: Speed = 0, area: Area = usual_area) -> State {
  claim result.station.pit.area == area

  State {
    station: Station.new(designs, area),
    detector: Detector.new(designs.map(design => design.curve), area),
    pace: Pace.new(speed),
  }
}

fn State.visit_tables(edit self, edit visitor: Visitor) { @log.visit(edit visitor) }

pub fn new(designs: Designs, speed: Speed, area: Area) -> SharedState<State> {
  shared_state.new(State.new(designs, speed, area), State.visit_tables)
}

pub fn State.apply(edit self, command: Command) {
  // **Refusals.** A command that's refused changes nothing.
  claim if fails { identical(self, old self) }

  // It's only refused if it doesn't fit this station's pumps.
  claim fails == match command {
    :set_mode(pump, _) | :set_clog(pump, _) | :trip(pump, _) | :reset(pump) =>
      pump >= old @station.pumps.size
    :set_levels(stages) => stages.size != old @station.pumps.size
    else => false
  }

  // A pump's mode changes only when a caller sets it, and then to the one that was asked for.
  claim if succeeds {
    @station.pumps.size == old @station.pumps.size and every i, each in @station.pumps {
      each.mode
        == if command is :set_mode(pump, mode) and pump == i {
          mode
        } else {
          (old @station.pumps)[i].mode
        }
    }
  }

  claim if succeeds {
    @station.stages == if command is :set_levels(stages) { stages } else { old @station.stages }
  }

  // A cut replaces the last, and is timed from now. The supply only changes as time passes.
  claim match command {
    :power_cut(cut) => @station.power.cut == cut and @station.power.elapsed == 0
    else => has_same_cut(old @station, @station)
  }

  claim command is :advance(_) or @station.power.supply == old @station.power.supply

  // A trip replaces the one that was waiting, and only time trips a pump. Only a reset clears it.
  claim if succeeds {
    every i, each in @station.pumps {
      spec was = (old @station.pumps)[i]
      if command is :advance(_) {
        keeps_its_trip(was, each, old @station.now, @station.now)
      } else {
        each.is_tripped == (was.is_tripped and not (command is :reset(pump) and pump == i))
          and if command is :trip(pump, wait) and pump == i {
            each.trips_at is some(time) and time == @station.now + wait
          } else {
            each.trips_at == was.trips_at
          }
      }
    }
  }

  claim @station.now == old @station.now + if command is :advance(seconds) { seconds } else { 0 }

  match command {
    :set_mode(pump, mode) => {
      @station.set_mode(@pump_index(pump), mode)
      @log.add(@station.now, :mode_set(pump, mode))
    }
    :set_levels(stages) => {
      if stages.size != @station.pumps.size { fail Refusal.wrong_size }
      @station.set_stages(stages)
      @log.add(@station.now, :levels_set)
    }
    :reset(pump) => if @station.pumps[@pump_index(pump)].is_tripped {
      @station.reset(pump)
      @log.add(@station.now, :reset(pump))
    }
    :advance(seconds) => @advance(seconds)
    :set_speed(speed) => @pace.speed = speed
    :set_rain(rain) => @weather.set_rain(rain)
    :set_tide(tide) => @weather.set_tide(tide)
    :set_clog(pump, clog) => @station.set_clog(@pump_index(pump), clog)
    :trip(pump, wait) => @station.stage_trip(@pump_index(pump), wait)
    :power_cut(cut) => @station.stage_cut(cut)
  }
}

fn State.pump_index(self, pump: u8) -> Size {
  if pump >= @station.pumps.size { fail Refusal.no_such_pump }
  pump
}

pub fn State.pass_real_time(edit self, elapsed: Duration) {
  claim has_same_settings(old @station, @station)

  @advance(@pace.seconds_due(elapsed))
}

spec fn has_same_settings(before: Station, after: Station) -> Bool {
  after.stages == before.stages
    and after.pumps.size == before.pumps.size
    and every i, pump in after.pumps { pump.mode == before.pumps[i].mode }
    and has_same_cut(before, after)
    and every i, pump in after.pumps {
      keeps_its_trip(before.pumps[i], pump, before.now, after.now)
    }
}

spec fn has_same_cut(before: Station, after: Station) -> Bool {
  after.power.cut == before.power.cut
    and after.power.elapsed - before.power.elapsed == after.now - before.now
}

// Between those times, its waiting trip has come if it was due, and otherwise nothing has changed.
spec fn keeps_its_trip(before: Pump, after: Pump, then: Int, now: Int) -> Bool {
  if before.trips_at is some(time) and then <= time < now {
    after.is_tripped and after.trips_at is none
  } else {
    after.is_tripped == before.is_tripped and after.trips_at == before.trips_at
  }
}

fn State.advance(edit self, seconds: Int) {
  claim @station.now == old @station.now + max(seconds, 0)
  claim has_same_settings(old @station, @station)

  for passed in 0..seconds {
    invariant @station.now == old @station.now + passed

    @tick()
  }
}

fn State.tick(edit self) {
  claim @station.now == old @station.now + 1 and has_same_settings(old @station, @station)

  // A pump that's off doesn't run.
  claim every pump in @station.pumps {
    if pump.mode is :off { not pump.is_running }
  }

  // The rain that's counted, and the sea that the pumps face, are what a caller was shown.
  claim @station.discharge
    == rules.flow_of(@station.pumps, old @station.pit.level(), (old @weather).sea_level())
  claim @weather.fallen.liters == old @weather.fallen.liters + 5 * (old @weather).rain_rate()

  sea = @weather.sea_level()
  inflow = @weather.tick()
  before = @station
  @station.tick(inflow, sea)
  alarms = @detector.observe(read_gauges(before, @station, sea))
  for event in events.between(before, @station) + alarms { @log.add(before.now, event) }
}

fn read_gauges(before: Station, after: Station, sea: SeaLevel) -> Gauges {
  Gauges {
    running: after.pumps.map(pump => pump.is_running),
    level_before: before.pit.level(),
    level_after: after.pit.level(),
    lift: hydraulics.lift(before.pit.level(), sea),
    inflow: after.inflow,
    is_spilling: after.pit.is_spilling,
  }
}
