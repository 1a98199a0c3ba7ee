// A whole station with no server around it, for the clog detector's tests to play.
import ./clogs { Estimate }
import ./events { Entry }
import ./hydraulics { Curve, FreeFlow, pipe_head, ShutoffHead }
import ./pit { Area, usual_area }
import ./protocol { Command }
import ./pump { Design, Mode }
import ./state { State }
import ./station { Designs, Station, usual_designs }
import ./weather { SeaLevel, Tide }

pub type Rig { state: State }

// ## Setting it up

pub fn Rig.new(designs: Designs, area: Area = usual_area) -> Rig {
  Rig { state: State.new(designs, area: area) }
}

pub fn design(shutoff: ShutoffHead, free_flow: FreeFlow) -> Design {
  Design { curve: Curve { shutoff, free_flow }, starts_per_hour: 6 }
}

pub fn still_sea(level: Int) -> Command {
  :set_tide(Tide { low: level, high: level, seconds_to_high: 0 })
}

// The first `running` pumps are on, and the rest are off.
pub fn by_hand(running: Int, sea: Int, rate: Int, designs: Designs = usual_designs) -> Rig {
  var rig = Rig.new(designs)
  for pump in 0..designs.size {
    rig.apply(:set_mode(u8(pump), if pump < running { :on } else { :off }))
  }

  rig.play([still_sea(sea), :set_rain(:steady(rate))])
  rig
}

// ## Playing it

pub fn Rig.apply(edit self, command: Command) { @state.apply(command) }

pub fn Rig.switch_all(edit self, mode: Mode) {
  for pump in 0..@state.station.pumps.size { @apply(:set_mode(u8(pump), mode)) }
}

// Sends the commands, and then lets those hours pass.
pub fn Rig.play(edit self, commands: [Command] = [], hours: Int = 0) {
  for command in commands { @apply(command) }
  for _ in 0..hours { @apply(:advance(3_600)) }
}

// Returns false, and passes no more time, once a pump starts, stops, opens or shuts.
pub fn Rig.run_steadily(edit self, seconds: Int) -> Bool {
  before = (@running(), @moving_water())
  for _ in 0..seconds {
    @apply(:advance(1))
    if (@running(), @moving_water()) != before { return false }
  }

  true
}

// ## Reading it

pub fn Rig.station(self) -> read Station { @state.station }

pub fn Rig.sea(self) -> SeaLevel { @state.weather.sea_level() }

pub fn Rig.level(self) -> Int { @state.station.pit.level() }

pub fn Rig.is_spilling(self) -> Bool { @state.station.pit.is_spilling }

pub fn Rig.estimates(self) -> List<Estimate> { @state.detector.estimates() }

pub fn Rig.log(self) -> List<Entry> { @state.log.after(0, events.max_kept) }

pub fn Rig.running(self) -> List<Bool> { @state.station.pumps.map(each => each.is_running) }

// The running pumps that aren't held shut by the pressure.
pub fn Rig.moving_water(self) -> List<Bool> {
  lift = hydraulics.lift(@state.station.pit.level(), @sea())
  head = pipe_head(lift, @state.station.discharge)
  @state.station.pumps.map(each => each.is_running and head < 1_000 * each.impeller.curve.shutoff)
}

pub fn Rig.reported(self) -> List<Bool> { @estimates().map(each => each.is_reported) }

// The pumps that have ever been reported as clogged.
pub fn Rig.accused(self) -> Set<Size> {
  Set.of(@log().filter_map(entry => {
    if entry.event is :clog_found(pump, _) { pump } else { none }
  }))
}
