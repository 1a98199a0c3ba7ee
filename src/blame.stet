// Shares out a shortfall in flow among the pumps that were running, with a Kalman filter.
//
// A reading only gives the sum of what several pumps have lost. The filter remembers how its doubts
// about them are linked, so a later reading with different pumps can settle which one it was.
import ./hydraulics { Percent }
import ./reading { Reading }

const unknown_variance = 0.5 * 0.5  // The doubt about a pump that may be in any state.
const margin_deviations = 2.0
const surprise_deviations = 3.0

// How many liters a second a pump's loss may have changed by, when a reading is a little off. This
// lets the estimate of a pump that runs alone follow a clog that grows slowly.
const drift = 3.0

pub type Blame {
  // The share of its flow that each pump is thought to have lost, which can stray outside 0 to 1.
  clogs: List<F64>,
  covariance: List<List<F64>>,
}

pub fn Blame.new(pump_count: Size) -> Blame {
  var blame = Blame {
    clogs: List.filled(pump_count, 0.0),
    covariance: List.filled(pump_count, List.filled(pump_count, 0.0)),
  }

  for pump in 0..pump_count { blame.doubt(pump) }
  blame
}

pub fn Blame.pump_count(self) -> Size { @clogs.size }

pub fn Blame.clog(self, pump: Size) -> F64 {
  // **Estimates.** Alarms and replies both use this, so it's never a loss that a pump can't have.
  claim not (result < 0.0 or result > 1.0)

  @clogs[pump].clamp(0.0, 1.0)
}

pub fn Blame.margin(self, pump: Size) -> F64 { margin_deviations * @covariance[pump][pump].sqrt() }

pub fn nearest_percent(share: F64) -> Percent { (100.0 * share).round().to_int_clamped(0, 100) }

// Keeps the estimate for a pump, but stops trusting it.
pub fn Blame.doubt(edit self, pump: Size) {
  for other in 0..@clogs.size {
    @covariance[pump][other] = 0.0
    @covariance[other][pump] = 0.0
  }

  @covariance[pump][pump] = unknown_variance
}

// Keeps the estimate for a pump, though its clog may since have changed by that share of its flow.
pub fn Blame.allow_change(edit self, pump: Size, share: F64) {
  variance = share * share
  if variance >= unknown_variance { @doubt(pump) } else { @covariance[pump][pump] += variance }
}

// A stop shows whose loss it was. But if more is missing now than that loss could come to, the rest
// is new, and may be any running pump's. `earlier_flows` are the last reading's clean flows.
pub fn Blame.allow_new_loss(edit self, earlier_flows: [F64], reading: Reading) {
  var growth = 0.0
  for pump in reading.open_pumps() {
    if earlier_flows[pump] == 0.0 { return }  // It may have brought any loss with it.
    growth = max(growth, reading.clean_flows[pump] / earlier_flows[pump])
  }

  new_loss = reading.beyond_noise(reading.shortfall - growth * dot(earlier_flows, @clogs))
  for pump in reading.open_pumps() { @allow_change(pump, reading.share(pump, new_loss)) }
}

// Makes a pump's margin at least that wide. The others that it's among follow, as far as they're
// linked to it, so that what's known of their sum can still settle the blame later.
pub fn Blame.widen(edit self, pump: Size, margin: F64, among: [Size]) {
  if margin <= @margin(pump) { return }
  links = @covariance[pump]
  added = (margin / margin_deviations).powi(2) - links[pump]
  for one in among {
    for other in among {
      @covariance[one][other] += added * (links[one] / links[pump]) * (links[other] / links[pump])
    }
  }
}

// How much more is missing than the estimates account for.
pub fn Blame.unexplained(self, reading: Reading) -> F64 {
  reading.shortfall - dot(reading.clean_flows, @clogs)
}

// A surprise means that a running pump has changed, and there's no telling yet which.
pub fn Blame.is_surprise(self, reading: Reading) -> Bool {
  @unexplained(reading).abs() > surprise_deviations * @expected_variance(reading).sqrt()
}

pub fn Blame.learn(edit self, reading: Reading) {
  unexplained = @unexplained(reading)

  // Rounding doesn't average out, since the same rounded level gives both the shortfall and the
  // clean flows. So a reading that's as expected, to within its noise, moves no estimate, and such
  // readings only narrow the margins down to that noise.
  if unexplained.abs() <= reading.noise {
    margin = margin_deviations * @loss_variance(reading).sqrt()
    if margin > reading.noise { @update(reading, 0.0) }
    return
  }

  is_surprise = @is_surprise(reading)
  for pump, flow in reading.clean_flows {
    if flow == 0.0 { continue }
    if is_surprise {
      @doubt(pump)
    } else {
      @covariance[pump][pump] += min((drift / flow).powi(2), unknown_variance)
    }
  }

  @update(reading, unexplained)
}

// Shares out `unexplained` by how much each pump is in doubt, and narrows those doubts.
pub fn Blame.update(edit self, reading: Reading, unexplained: F64) {
  links = @links(reading)
  variance = @expected_variance(reading)
  for pump, link in links {
    @clogs[pump] += link * unexplained / variance
    for other, other_link in links { @covariance[pump][other] -= link * other_link / variance }
  }
}

// Moves one pump's estimate toward a reading, however near they are, and leaves it no surer.
pub fn Blame.follow(edit self, pump: Size, reading: Reading) {
  @clogs[pump] += @links(reading)[pump] * @unexplained(reading) / @expected_variance(reading)
}

// How each pump's clog varies with this reading's shortfall.
fn Blame.links(self, reading: Reading) -> List<F64> {
  @covariance.map(row => dot(row, reading.clean_flows))
}

// The doubt about how much the running pumps have lost together.
fn Blame.loss_variance(self, reading: Reading) -> F64 { dot(reading.clean_flows, @links(reading)) }

fn Blame.expected_variance(self, reading: Reading) -> F64 {
  @loss_variance(reading) + reading.noise * reading.noise
}

fn dot(left: [F64], right: [F64]) -> F64 {
  var sum = 0.0
  for index, value in left { sum += value * right[index] }
  sum
}
