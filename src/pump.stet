// One pump, and what holds it in every mode: a trip, no power, low water and too many starts.
import ./hydraulics { Curve, Impeller, Percent }
import ./pit { Level }
import ./starts { StartLog, StartsPerHour }
import ./weather { Second }

// Pumps stop below this, which is 200 mm above their intakes. Where they could draw that much in a
// second, intake.stet stops them sooner.
const cutout_level = 700

// This is above the cutout, so that a trickle doesn't use up the starts of a pump that's left on.
const restart_level = 900

pub data Design { curve: Curve, starts_per_hour: StartsPerHour }

pub type Mode = auto | on | off

// Why a pump may not start.
pub type Hold = tripped | no_power | low_water | no_starts_left

pub type Pump {
  pub readonly impeller: Impeller,
  pub readonly starts: StartLog,
  pub mode: Mode = :auto,
  pub readonly is_running: Bool = false,
  pub readonly is_held_back: Bool = false,  // It would be running, but for its intake.
  pub readonly running_seconds: Size = 0,
  pub readonly is_tripped: Bool = false,
  pub trips_at: Second? = none,  // The trip that's waiting, which callers aren't shown.
}

pub fn is_low_water(level: Level) -> Bool { level < cutout_level }

fn is_deep_enough_to_start(level: Level) -> Bool { level >= restart_level }

pub fn Pump.new(design: Design) -> Pump {
  Pump { impeller: Impeller { curve: design.curve }, starts: StartLog.new(design.starts_per_hour) }
}

pub fn Pump.set_clog(edit self, clog: Percent) { @impeller.clog = clog }

pub fn Pump.reset(edit self) { @is_tripped = false }

pub fn Pump.will_be_tripped(self, now: Second) -> Bool { @is_tripped or @trips_at == now }

// Whether its own interlocks would let it run in the coming second. Whether it's wanted, and has
// power, are for duty.stet and power.stet.
pub fn Pump.is_able(self, level: Level, now: Second) -> Bool {
  if @will_be_tripped(now) { return false }
  if @is_running {
    not is_low_water(level)
  } else {
    is_deep_enough_to_start(level) and @starts.has_room(now)
  }
}

pub fn Pump.can_start(self, level: Level, now: Second) -> Bool {
  not @is_running and @is_able(level, now)
}

// This is only for telling callers, so it leaves out a trip that has yet to come.
pub fn Pump.hold(self, has_power: Bool, has_water: Bool, level: Level, now: Second) -> Hold? {
  if @is_running { return none }
  if @is_tripped { return :tripped }
  if not has_power { return :no_power }
  if not (has_water and is_deep_enough_to_start(level)) { return :low_water }
  if not @starts.has_room(now) { return :no_starts_left }
  none
}

// Lets one second pass. A pump that's called runs, or is held back if there's no water for it.
pub fn Pump.tick(edit self, is_called: Bool, has_water: Bool, now: Second) {
  proved require every start in @starts.history { start <= now }
  proved require if is_called and not @is_running { @starts.has_room(now) }

  runs = is_called and has_water
  if runs and not @is_running { @starts.record(now) }
  @is_running = runs
  @is_held_back = is_called and not has_water
  if runs { @running_seconds += 1 }

  @is_tripped = @will_be_tripped(now)
  if @trips_at == now { @trips_at = none }
}
