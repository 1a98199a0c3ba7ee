// The simulation that all connections share. A change runs on a draft, so if it fails or panics,
// the state stays as it was and the other connections carry on.
import shared_state { SharedState }
import ./pit { Liters, Pit }
import ./protocol { Command }
import ./weather { Second, Weather }

pub shared port Shared = SharedState<State>

pub type State {
  pub readonly now: Second = 0,
  pub readonly weather: Weather = Weather.new(),
  pub readonly pit: Pit = Pit.new(),
  pub readonly inflow: Liters = 0,  // In the latest second.
}

pub fn new() -> SharedState<State> { shared_state.new(State {}) }

pub fn State.apply(edit self, command: Command) {
  match command {
    :advance(seconds) => for _ in 0..seconds { @tick() }
    :set_rain(rain) => @weather.set_rain(rain)
    :set_tide(tide) => @weather.set_tide(tide)
  }
}

fn State.tick(edit self) {
  @inflow = @weather.tick()
  @pit.exchange(@inflow, 0)
  @now += 1
}
