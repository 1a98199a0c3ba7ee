// Shares out a shortfall in flow among the pumps that were running, with a Kalman filter.
//
// A reading only gives the sum of what several pumps have lost. The filter remembers how its doubts
// about them are linked, so a later reading with different pumps can settle which one it was.
import ./hydraulics { Percent }
import ./reading { Reading }

const unknown_variance = 0.5 * 0.5  // The doubt about a pump that may be in any state.
const margin_deviations = 2.0
const surprise_deviations = 3.0

// How many liters a second a pump's loss may have changed by, when a reading is a little off. This
// lets the estimate of a pump that runs alone follow a clog that grows slowly.
const drift = 3.0

// How a reading compares with the estimates.
pub type Fit =
  | as_expected   // They agree, to within the reading's noise.
  | a_little_off  // They differ by more, but the doubts about the pumps could account for it.
  | surprise      // A running pump has changed, and there's no telling yet which.

pub type Blame {
  // The share of its flow that each pump is thought to have lost, which can stray outside 0 to 1.
  clogs: List<F64>,
  covariance: List<List<F64>>,
}

pub fn Blame.new(pump_count: Size) -> Blame {
  var blame = Blame {
    clogs: List.filled(pump_count, 0.0),
    covariance: List.filled(pump_count, List.filled(pump_count, 0.0)),
  }

  for pump in 0..pump_count { blame.doubt(pump) }
  blame
}

pub fn Blame.pump_count(self) -> Size { @clogs.size }

pub fn Blame.clog(self, pump: Size) -> F64 {
  // **Estimates.** Alarms and replies both use this, so it's never a loss that a pump can't have.
  claim not (result < 0.0 or result > 1.0)

  @clogs[pump].clamp(0.0, 1.0)
}

pub fn Blame.margin(self, pump: Size) -> F64 { margin_deviations * @covariance[pump][pump].sqrt() }

pub fn nearest_percent(share: F64) -> Percent { (100.0 * share).round().to_int_clamped(0, 100) }

// Keeps the estimate for a pump, but stops trusting it.
pub fn Blame.doubt(edit self, pump: Size) {
  for other in 0..@clogs.size {
    @covariance[pump][other] = 0.0
    @covariance[other][pump] = 0.0
  }

  @covariance[pump][pump] = unknown_variance
}

// Keeps the estimate for a pump, though its clog may since have changed by that share of its flow.
// A change of a half or more is as much doubt as there can be.
pub fn Blame.allow_change(edit self, pump: Size, share: F64) {
  variance = share * share
  if variance >= unknown_variance { @doubt(pump) } else { @covariance[pump][pump] += variance }
}

// A stop shows whose loss it was. But if more is missing now than that loss could come to, the rest
// is new, and may be any running pump's. `earlier_flows` are the last reading's clean flows.
pub fn Blame.allow_new_loss(edit self, earlier_flows: [F64], reading: Reading) {
  var growth = 0.0
  for pump in reading.open_pumps() {
    if earlier_flows[pump] == 0.0 { return }  // It may have brought any loss with it.
    growth = max(growth, reading.clean_flows[pump] / earlier_flows[pump])
  }

  new_loss = reading.beyond_noise(reading.shortfall - growth * dot(earlier_flows, @clogs))
  for pump in reading.open_pumps() { @allow_change(pump, reading.share(pump, new_loss)) }
}

// Makes a pump's margin at least that wide. The others that it's among follow, as far as they're
// linked to it, so that what's known of their sum can still settle the blame later.
pub fn Blame.widen(edit self, pump: Size, margin: F64, among: [Size]) {
  if margin <= @margin(pump) { return }
  links = @covariance[pump]
  added = (margin / margin_deviations).powi(2) - links[pump]
  for one in among {
    for other in among {
      @covariance[one][other] += added * (links[one] / links[pump]) * (links[other] / links[pump])
    }
  }
}

// How much more is missing than the estimates account for.
pub fn Blame.unexplained(self, reading: Reading) -> F64 {
  reading.shortfall - dot(reading.clean_flows, @clogs)
}

pub fn Blame.fit(self, reading: Reading) -> Fit {
  gap = @unexplained(reading).abs()
  if gap <= reading.noise { return :as_expected }
  is_surprise = gap > surprise_deviations * @expected_variance(reading).sqrt()
  if is_surprise { :surprise } else { :a_little_off }
}

// Doubts the running pumps as much as the reading calls for, and then takes it in.
pub fn Blame.learn(edit self, reading: Reading) {
  match @fit(reading) {
    :as_expected => if not @can_narrow(reading) { return }
    :a_little_off => for pump in reading.open_pumps() { @allow_drift(pump, reading) }
    :surprise => for pump in reading.open_pumps() { @doubt(pump) }
  }

  @update(reading)
}

// Rounding doesn't average out, since the same rounded level gives both the shortfall and the clean
// flows. So readings that are as expected only narrow the margins down to their noise.
fn Blame.can_narrow(self, reading: Reading) -> Bool {
  margin_deviations * @loss_variance(reading).sqrt() > reading.noise
}

fn Blame.allow_drift(edit self, pump: Size, reading: Reading) {
  @covariance[pump][pump] += min((drift / reading.clean_flows[pump]).powi(2), unknown_variance)
}

// Shares out what's unexplained by how much each pump is in doubt, and narrows those doubts. A
// reading that's as expected moves no estimate.
pub fn Blame.update(edit self, reading: Reading) {
  unexplained = reading.beyond_noise(@unexplained(reading))
  links = @links(reading)
  variance = @expected_variance(reading)
  for pump, link in links {
    @clogs[pump] += link * unexplained / variance
    for other, other_link in links { @covariance[pump][other] -= link * other_link / variance }
  }
}

// Moves one pump's estimate toward a reading, however near they are, and leaves it no surer.
pub fn Blame.follow(edit self, pump: Size, reading: Reading) {
  @clogs[pump] += @links(reading)[pump] * @unexplained(reading) / @expected_variance(reading)
}

// How each pump's clog varies with this reading's shortfall.
fn Blame.links(self, reading: Reading) -> List<F64> {
  @covariance.map(row => dot(row, reading.clean_flows))
}

// The doubt about how much the running pumps have lost together.
fn Blame.loss_variance(self, reading: Reading) -> F64 { dot(reading.clean_flows, @links(reading)) }

fn Blame.expected_variance(self, reading: Reading) -> F64 {
  @loss_variance(reading) + reading.noise * reading.noise
}

fn dot(left: [F64], right: [F64]) -> F64 {
  var sum = 0.0
  for index, value in left { sum += value * right[index] }
  sum
}
