// How much water the running pumps move together. They share one pipe, so each one's flow raises
// the pressure that all of them push against.
//
// Pressure is given as head, the height of water that it would hold up. It's worked out in
// micrometers, so that one more liter a second always makes a difference.
import ./pit { Level }
import ./weather { SeaLevel }

pub const max_pumps = 8
pub const max_pump_flow = 5_000

// No pumps move more than this together, since its friction alone is the highest shutoff head.
pub const max_pipe_flow = 5_000

const outlet_level = 5_000  // When the sea is below this, the pipe discharges into the air.
const pipe_friction = 2     // Micrometers of head, for each liter a second squared.
const fraction_scale = 100_000

pub type Flow = Int where 0 <= it <= max_pumps * max_pump_flow  // In liters a second.
pub type Lift = Int where 0 <= it <= 20_000                     // In millimeters.
pub type Percent = Int where 0 <= it <= 100

pub type ShutoffHead = Int where 1_000 <= it <= 50_000  // In millimeters.
pub type FreeFlow = Int where 1 <= it <= max_pump_flow

// A pump's pressure curve is a parabola, from its free flow at no head to no flow at its shutoff.
pub data Curve { shutoff: ShutoffHead, free_flow: FreeFlow }

// A clog takes away that share of the pump's flow, at any head.
pub data Impeller { curve: Curve, clog: Percent = 0 }

// The height that the water has to be raised by.
pub fn lift(level: Level, sea: SeaLevel) -> Lift { max(sea, outlet_level) - level }

// The head that it takes to push this flow through the pipe.
pub fn pipe_head(lift: Size, flow: Int) -> Size { 1_000 * lift + pipe_friction * flow * flow }

// Returns milliliters a second. A check valve stops a pump that's too weak from flowing backward.
pub fn Impeller.delivery(self, head: Size) -> Size {
  shutoff = 1_000 * @curve.shutoff
  if head >= shutoff { return 0 }
  fraction = ((shutoff - head) * fraction_scale * fraction_scale / shutoff).isqrt()
  @curve.free_flow * 1_000 * fraction * (100 - @clog) / (100 * fraction_scale)
}

fn can_sustain(running: [Impeller], lift: Lift, flow: Int) -> Bool {
  head = pipe_head(lift, flow)
  running.sum(impeller => impeller.delivery(head)) >= 1_000 * flow
}

// Finds where the pumps' curves meet the pipe's, by bisection.
pub fn combined_flow(running: [Impeller], lift: Lift) -> Flow {
  require running.size <= max_pumps
  claim if running.is_empty() { result == 0 }
  claim result <= max_pipe_flow

  var possible = 0, too_much = running.size * max_pump_flow + 1
  while too_much - possible > 1 {
    flow = (possible + too_much) / 2
    if can_sustain(running, lift, flow) { possible = flow } else { too_much = flow }
  }

  possible
}
