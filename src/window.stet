// Gathers seconds of the gauges into a reading, and works out how far off that may be.
import ./hydraulics { Curve, Impeller, Lift, pipe_head }
import ./pit { Area, Level, Liters }
import ./reading { Reading }

const longest_window = 60
const shortest_window = 10  // In less time than this, the level moves too little to read.

// A pump is near its shutoff if its flow may have ranged by more than this factor in one window.
// It's a cautious choice. If the lift moves steadily over any smaller range, the flow at the
// average lift is within 1% of the average flow.
const near_shutoff_ratio = 1.5

// What the gauges showed over one second.
pub data Gauges {
  running: List<Bool>,
  level_before: Level,
  level_after: Level,
  lift: Lift,
  inflow: Liters,
  is_spilling: Bool,
}

// Up to a minute in which the same pumps ran, and nothing spilled.
pub type Window {
  pub readonly running: List<Bool>,
  pub readonly seconds: Size = 0,
  outflow: Int = 0,  // The inflow, and the water that the fall in level stands for.
  lift_sum: Int = 0,
  pub readonly lowest_lift: Lift,
  highest_lift: Lift,
}

// An empty window, for that second to be added to.
pub fn Window.new(gauges: Gauges) -> Window {
  Window { running: gauges.running, lowest_lift: gauges.lift, highest_lift: gauges.lift }
}

pub fn Window.add(edit self, gauges: Gauges, area: Area) {
  @seconds += 1
  @outflow += gauges.inflow + (gauges.level_before - gauges.level_after) * area
  @lift_sum += gauges.lift
  @lowest_lift = min(@lowest_lift, gauges.lift)
  @highest_lift = max(@highest_lift, gauges.lift)
}

pub fn Window.ends_before(self, gauges: Gauges) -> Bool {
  @seconds == longest_window or @running != gauges.running or gauges.is_spilling
}

pub fn Window.is_readable(self) -> Bool { @seconds >= shortest_window }

// The pump that ran alone, if it would have moved some water had it been clean.
pub fn Window.lone_pump(self, curves: [Curve]) -> Size? {
  claim every pump: Size {
    (result == pump)
      == (@running.get(pump) == true
        and (every other, is_running in @running { other == pump or not is_running })
        and curves.get(pump) is some(curve)
        and @lowest_lift < curve.shutoff)
  }

  first = try @running.find(true)
  for other, is_running in @running {
    if is_running and other != first { return none }
  }

  if @lowest_lift < curves[first].shutoff { first } else { none }
}

// The outflow gives the pressure in the pipe, and that gives what each pump should have moved.
pub fn Window.reading(self, curves: [Curve], area: Area) -> Reading {
  flow = @outflow / @seconds
  lift = @lift_sum / @seconds
  clean_flows = @clean_flows(curves, flow, lift)
  shortfall = clean_flows.sum() - F64(flow)
  Reading {
    running: @running,
    lone_pump: @lone_pump(curves),
    clean_flows,
    shortfall,
    noise: @noise(curves, flow, lift, area),
  }
}

// How far off the shortfall may be, given the average flow and lift.
fn Window.noise(self, curves: [Curve], flow: Int, lift: Size, area: Area) -> F64 {
  // The level is read to a millimeter. Each second's flow is rounded, and so is their average.
  flow_error = area.ceil_div(@seconds) + 2

  // A lift that moves steadily is, on average, a quarter of its range away from its mean. That mean
  // is rounded too.
  lift_error = (@highest_lift - @lowest_lift) / 4 + 1

  most = @clean_flows(curves, max(flow - flow_error, 0), max(lift - lift_error, 0)).sum()
  least = @clean_flows(curves, flow + flow_error, lift + lift_error).sum()
  F64(flow_error) + (most - least) / 2.0 + @shutoff_noise(curves, flow, flow_error)
}

// Near its shutoff a curve bends sharply, so the average lift doesn't give a pump's average flow.
// Returns how far the flows of such pumps may have ranged.
fn Window.shutoff_noise(self, curves: [Curve], flow: Int, flow_error: Int) -> F64 {
  highest = @clean_flows(curves, max(flow - flow_error, 0), @lowest_lift)
  var noise = 0.0
  for pump, lowest in @clean_flows(curves, flow + flow_error, @highest_lift) {
    if highest[pump] > near_shutoff_ratio * lowest { noise += highest[pump] - lowest }
  }

  noise
}

fn Window.clean_flows(self, curves: [Curve], flow: Int, lift: Size) -> List<F64> {
  head = pipe_head(lift, flow)
  List.filled_by(curves.size, pump => {
    if @running[pump] {
      F64(Impeller { curve: curves[pump] }.delivery(head)) / 1_000.0
    } else {
      0.0
    }
  })
}
