// Turns real time into simulated seconds.

const micros_per_second = 1_000_000

// After a longer stall, such as the machine sleeping, the simulation resumes and doesn't catch up.
const longest_gap = 1s

// Simulated seconds for each real one. At 0, time only passes when a caller advances it.
pub type Speed = Int where 0 <= it <= 3_600

pub type Pace { pub speed: Speed, owed_micros: Int where 0 <= it < micros_per_second = 0 }

pub fn Pace.new(speed: Speed) -> Pace { Pace { speed } }

// Returns the whole seconds that are now due, and keeps the fraction for next time.
pub fn Pace.seconds_due(edit self, elapsed: Duration) -> Int {
  micros = @owed_micros + min(elapsed, longest_gap).micros() * @speed
  @owed_micros = micros % micros_per_second
  micros / micros_per_second
}
