// What the gauges say about the running pumps, over up to a minute.

// Flows are in liters a second.
pub data Reading {
  running: List<Bool>,
  lone_pump: Size?,        // The only one that ran, unless the sea was too high for it throughout.
  clean_flows: List<F64>,  // What each pump should have moved, which is 0 if it was stopped.
  shortfall: F64,          // How much less than that they moved together.
  noise: F64,              // How far off the shortfall may be, which is more than 0.
}

// The pumps that should have moved some water.
pub fn Reading.open_pumps(self) -> List<Size> {
  List.filled_by(@clean_flows.size, pump => Size(pump)).filter(pump => @clean_flows[pump] > 0.0)
}

// The clog that would cost a pump that much flow, or else the nearest that it can have.
pub fn Reading.share(self, pump: Size, loss: F64) -> F64 {
  flow = @clean_flows[pump]
  if max(loss, 0.0) >= flow { 1.0 } else { max(loss, 0.0) / flow }
}

// What a pump has lost even if all the others are blocked.
pub fn Reading.least_clog(self, pump: Size) -> F64 {
  @share(pump, @shortfall - @noise - (@clean_flows.sum() - @clean_flows[pump]))
}

pub fn Reading.beyond_noise(self, loss: F64) -> F64 {
  if loss.abs() > @noise { loss } else { 0.0 }
}
