// Made-up rain and tides, and the streets that drain into the pit. Times are in simulated seconds.
import math { tau }
import random
import ./pit { Liters }

const hour = 3_600
const shower_interval = 6 * hour
const tide_period = 44_712  // Twelve hours and 25 minutes.
const max_sea_level = 20_000

// A tenth of a millimeter an hour, on 18 hectares of paving, is five liters a second.
const liters_per_rate = 5
const runoff_seconds = 600  // How long the average drop takes to reach the pit.

pub type Second = Size
pub type RainRate = Int where 0 <= it <= 5_000  // In tenths of a millimeter an hour.
pub type StormSeconds = Int where 1 <= it <= u32.max_value()
pub type SeaLevel = Int where 0 <= it <= max_sea_level  // In millimeters above the pit's floor.

// ## Rain

pub data Storm { peak: RainRate, seconds: StormSeconds }

// A storm builds for the first third of its time, and then dies away.
fn Storm.rate(self, elapsed: Second) -> RainRate {
  if elapsed >= @seconds { return 0 }
  if 3 * elapsed < @seconds { return @peak * 3 * elapsed / @seconds }
  @peak * 3 * (@seconds - elapsed) / (2 * @seconds)
}

pub type Rain = steady(RainRate) | storm(Storm) | showers(seed: u32)

// `elapsed` is the time since this rain was chosen.
pub fn Rain.rate(self, elapsed: Second) -> RainRate {
  match self {
    :steady(rate) => rate
    :storm(storm) => storm.rate(elapsed)
    :showers(seed) => shower(seed, elapsed / shower_interval).rate(elapsed % shower_interval)
  }
}

// Most showers are light, and a few are more than the usual pumps can take.
fn shower(seed: u32, index: Int) -> Storm {
  var rng = random.stream(seed, index)
  strength = rng.between(20, 100)
  Storm { peak: strength * strength * 6 / 100, seconds: rng.between(hour, 5 * hour) }
}

// ## The tide

pub data Tide { low: SeaLevel, high: SeaLevel, seconds_to_high: u32 } where low <= high

// `elapsed` is the time since this tide was chosen.
fn Tide.level(self, elapsed: Second) -> SeaLevel {
  turn = F64((elapsed - @seconds_to_high).floor_mod(tide_period)) / F64(tide_period)
  rise = F64(@high - @low) * (1.0 + (tau * turn).cos()) / 2.0
  @low + (rise.round().to_int() else panic("a cosine is finite"))
}

// ## Both together

pub spec data Rainfall { liters: Int }

pub type Weather {
  rain: Rain = :showers(1),
  rain_seconds: Second = 0,
  tide: Tide = Tide { low: 5_000, high: 8_000, seconds_to_high: 3 * hour },
  tide_seconds: Second = 0,
  pub readonly on_streets: Liters = 0,  // Rain that has fallen, but hasn't reached the pit.
  // All the rain that there has been, which only the proofs keep count of.
  pub readonly fallen: ProofOnly<Rainfall> = proof_only(Rainfall { liters: 0 }),
}

pub fn Weather.new() -> Weather { Weather {} }

pub fn Weather.rain_rate(self) -> RainRate { @rain.rate(@rain_seconds) }

pub fn Weather.sea_level(self) -> SeaLevel { @tide.level(@tide_seconds) }

pub fn Weather.set_rain(edit self, rain: Rain) {
  @rain = rain
  @rain_seconds = 0
}

pub fn Weather.set_tide(edit self, tide: Tide) {
  @tide = tide
  @tide_seconds = 0
}

// Lets one second pass, and returns the water that runs into the pit.
pub fn Weather.tick(edit self) -> Liters {
  claim @fallen.liters == old @fallen.liters + 5 * (old self).rain_rate()
  claim result + @on_streets == old @on_streets + 5 * (old self).rain_rate()

  // The streets don't hold water back: at least a 600th of it runs off in each second.
  claim 600 * result >= result + @on_streets

  rainfall = @rain_rate() * liters_per_rate
  @fallen = proof_only(Rainfall { liters: @fallen.liters + rainfall })
  @on_streets += rainfall
  runoff = @on_streets.ceil_div(runoff_seconds)
  @on_streets -= runoff
  @rain_seconds += 1
  @tide_seconds += 1
  runoff
}
