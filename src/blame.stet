// Shares out a shortfall in flow among the pumps that were running, with a Kalman filter.
//
// A reading only gives the sum of what several pumps have lost. The filter remembers how its doubts
// about them are linked, so a later reading with different pumps can settle which one it was.

const unknown_variance = 0.5 * 0.5  // The doubt about a pump that may be in any state.
const margin_deviations = 2.0
const surprise_deviations = 3.0

// How many liters a second a pump's loss may have changed by, when a reading is a little off. This
// lets an estimate follow a clog that grows slowly.
const drift = 3.0

// Flows are in liters a second.
pub data Reading {
  clean_flows: List<F64>,  // What each pump should have moved, which is 0 if it was stopped.
  shortfall: F64,          // How much less than that they moved together.
  noise: F64,              // How far off the shortfall may be, which is more than 0.
}

pub type Blame {
  // The share of its flow that each pump is thought to have lost, which can stray outside 0 to 1.
  clogs: List<F64>,
  covariance: List<List<F64>>,
}

pub fn Blame.new(pump_count: Size) -> Blame {
  var blame = Blame {
    clogs: List.filled(pump_count, 0.0),
    covariance: List.filled(pump_count, List.filled(pump_count, 0.0)),
  }

  for pump in 0..pump_count { blame.doubt(pump) }
  blame
}

pub fn Blame.clog(self, pump: Size) -> F64 {
  // **Estimates.** Alarms and replies both use this, so it's never a loss that a pump can't have.
  claim not (result < 0.0 or result > 1.0)

  @clogs[pump].clamp(0.0, 1.0)
}

pub fn Blame.margin(self, pump: Size) -> F64 { margin_deviations * @covariance[pump][pump].sqrt() }

// Keeps the estimate for a pump, but stops trusting it.
pub fn Blame.doubt(edit self, pump: Size) {
  for other in 0..@clogs.size {
    @covariance[pump][other] = 0.0
    @covariance[other][pump] = 0.0
  }

  @covariance[pump][pump] = unknown_variance
}

pub fn Blame.learn(edit self, reading: Reading) {
  unexplained = reading.shortfall - dot(reading.clean_flows, @clogs)

  // Rounding doesn't average out, since the same rounded level gives both the shortfall and the
  // clean flows. So a reading that's as expected, to within its noise, moves no estimate, and such
  // readings only narrow the margins down to that noise.
  if unexplained.abs() <= reading.noise {
    margin = margin_deviations * @loss_variance(reading).sqrt()
    if margin > reading.noise { @update(reading, 0.0) }
    return
  }

  // A surprise means that a running pump has changed, and there's no telling yet which.
  is_surprise = unexplained.abs() > surprise_deviations * @expected_variance(reading).sqrt()
  for pump, flow in reading.clean_flows {
    if flow == 0.0 { continue }
    if is_surprise {
      @doubt(pump)
    } else {
      @covariance[pump][pump] += min((drift / flow).powi(2), unknown_variance)
    }
  }

  @update(reading, unexplained)
}

// Shares out `unexplained` by how much each pump is in doubt, and narrows those doubts.
fn Blame.update(edit self, reading: Reading, unexplained: F64) {
  links = @links(reading)
  variance = @expected_variance(reading)
  for pump, link in links {
    @clogs[pump] += link * unexplained / variance
    for other, other_link in links { @covariance[pump][other] -= link * other_link / variance }
  }
}

// How each pump's clog varies with this reading's shortfall.
fn Blame.links(self, reading: Reading) -> List<F64> {
  @covariance.map(row => dot(row, reading.clean_flows))
}

// The doubt about how much the running pumps have lost together.
fn Blame.loss_variance(self, reading: Reading) -> F64 { dot(reading.clean_flows, @links(reading)) }

fn Blame.expected_variance(self, reading: Reading) -> F64 {
  @loss_variance(reading) + reading.noise * reading.noise
}

fn dot(left: [F64], right: [F64]) -> F64 {
  var sum = 0.0
  for index, value in left { sum += value * right[index] }
  sum
}
