// Spots a clog from how slowly the water falls. It knows the pumps' curves, and reads only what a
// real station's gauges would show, so it never sees a pump's real clog or the real discharge.
import ./blame { Blame, Reading }
import ./events { Event }
import ./hydraulics { Curve, Impeller, Lift, Percent, pipe_head }
import ./pit { Area, Level, Liters }
import ./stretch { Stretch }

const longest_window = 60
const shortest_window = 10  // In less time than this, the level moves too little to read.

const alarm_share = 0.15  // A pump is reported once it has surely lost this share of its flow.

// It stays reported until a run alone leaves its estimate under this share, with a margin no wider
// than this.
const all_clear_share = 0.10
const all_clear_margin = 0.15

// What the gauges showed over one second.
pub data Gauges {
  running: List<Bool>,
  level_before: Level,
  level_after: Level,
  lift: Lift,
  inflow: Liters,
  is_spilling: Bool,
}

pub data Estimate { clog: Percent, margin: Percent, is_clogged: Bool }

// Up to a minute in which the same pumps ran.
type Window {
  running: List<Bool>,
  seconds: Size = 0,
  outflow: Int = 0,  // The inflow, and the water that the fall in level stands for.
  lift_sum: Int = 0,
  lowest_lift: Lift,
  highest_lift: Lift,
}

pub type Detector {
  curves: List<Curve>,
  area: Area,
  blame: Blame,
  window: Window? = none,
  stretch: Stretch? = none,    // This is none unless the latest reading was of several pumps.
  last_flows: List<F64> = [],  // The clean flows of the latest reading.
  watched: List<Bool>,         // The pumps that have been read without a break until now.
  clogged: List<Bool>,
}

pub fn Detector.new(curves: List<Curve>, area: Area) -> Detector {
  nobody = List.filled(curves.size, false)
  Detector { curves, area, blame: Blame.new(curves.size), watched: nobody, clogged: nobody }
}

pub fn Detector.estimates(self) -> List<Estimate> {
  List.filled_by(@curves.size, pump => Estimate {
    clog: nearest_percent(@blame.clog(pump)),
    margin: nearest_percent(@blame.margin(pump)),
    is_clogged: @clogged[pump],
  })
}

fn nearest_percent(share: F64) -> Percent { (100.0 * share).round().to_int_clamped(0, 100) }

// Takes in one second, and returns the clogs that have just been found or cleared.
pub fn Detector.observe(edit self, gauges: Gauges) -> List<Event> {
  // **All-clears.** No alarm is cleared, or said to be, except by a reading of that pump alone.
  claim @clogged.size == old @clogged.size and every pump, was_clogged in old @clogged {
    if was_clogged and not @clogged[pump] { (old self).has_run_alone(pump) }
  }

  claim every event in result {
    if event is :clog_cleared(pump, _) { (old self).has_run_alone(pump) }
  }

  var events = List<Event>()
  if @window is some(window)
      and (window.seconds == longest_window
        or window.running != gauges.running
        or gauges.is_spilling) {
    if window.seconds >= shortest_window { events = @read(window) }
    @window = none
  }

  if gauges.is_spilling {
    // The level is stuck at the weir, so it says nothing about the pumps.
    @stretch = none
    for pump, is_running in gauges.running {
      @watched[pump] = false
      if is_running { @blame.doubt(pump) }
    }
  } else {
    var window = @window.take()
      else Window { running: gauges.running, lowest_lift: gauges.lift, highest_lift: gauges.lift }
    window.add(gauges, @area)
    @window = window
  }

  events
}

// It has been the only one running for long enough to be read, against a lift that it can overcome.
spec fn Detector.has_run_alone(self, pump: Int) -> Bool {
  @window is some(window)
    and window.seconds >= 10
    and @curves.get(pump) is some(curve)
    and window.lowest_lift < curve.shutoff
    and window.running.get(pump) == true
    and every other, is_running in window.running { other == pump or not is_running }
}

fn Window.add(edit self, gauges: Gauges, area: Area) {
  @seconds += 1
  @outflow += gauges.inflow + (gauges.level_before - gauges.level_after) * area
  @lift_sum += gauges.lift
  @lowest_lift = min(@lowest_lift, gauges.lift)
  @highest_lift = max(@highest_lift, gauges.lift)
}

// Whether only that pump ran, and would have moved some water if it were clean.
fn Window.is_run_alone(self, pump: Size, curves: [Curve]) -> Bool {
  claim result
    == (@running.get(pump) == true
      and (every other, is_running in @running { other == pump or not is_running })
      and curves.get(pump) is some(curve)
      and @lowest_lift < curve.shutoff)

  for other, is_running in @running {
    if is_running and other != pump { return false }
  }

  @running[pump] and @lowest_lift < curves[pump].shutoff
}

fn Detector.read(edit self, window: Window) -> List<Event> {
  // Anything may have happened to a pump while it wasn't being watched.
  for pump, is_running in window.running {
    if is_running and not @watched[pump] { @blame.doubt(pump) }
  }

  reading = window.reading(@curves, @area)
  if window.running != @watched { @stretch = none }
  if edit @stretch is some(stretch) {
    @blame = stretch.learn(reading)
  } else if window.running.count(is_running => is_running) > 1 {
    @begin_stretch(reading)
  } else {
    @blame.learn(reading)
  }

  for pump, is_clogged in @clogged {
    if is_clogged and window.is_run_alone(pump, @curves) { recheck(edit @blame, pump, reading) }
  }

  @watched = window.running
  @last_flows = reading.clean_flows
  @update_alarms(window)
}

fn Detector.begin_stretch(edit self, reading: Reading) {
  if reading.open_pumps().any(pump => @watched[pump]) {
    // Some ran on through a start or a stop, so this one reading tells them apart from the rest.
    @blame.allow_new_loss(@last_flows, reading)
    @blame.learn(reading)
    @stretch = Stretch.new(@blame)
  } else {
    var stretch = Stretch.new(@blame)
    stretch.doubt(reading.open_pumps())
    @blame = stretch.learn(reading)
    @stretch = stretch
  }
}

// Takes a closer look at a reported pump that has run alone, since it may be due its all-clear.
fn recheck(edit blame: Blame, pump: Size, reading: Reading) {
  // Readings that are within their noise usually move no estimate, so that of a cleaned pump could
  // stall just short of the all-clear.
  if blame.clog(pump) - reading.share(pump, reading.noise) < all_clear_share {
    blame.follow(pump, reading)
  }

  // Earlier readings may have been shared, or be out of date. So the margin has to reach the worst
  // clog that this one allows, which an all-clear then keeps under 25%.
  worst = reading.share(pump, reading.shortfall + reading.noise)
  blame.widen(pump, worst - blame.clog(pump), among: [pump])
}

// The outflow gives the pressure in the pipe, and that gives what each pump should have moved.
fn Window.reading(self, curves: [Curve], area: Area) -> Reading {
  flow = @outflow / @seconds
  lift = @lift_sum / @seconds

  // The level is read to a millimeter, flows are rounded, and the lift doesn't hold still.
  flow_error = area.ceil_div(@seconds) + 2
  lift_error = (@highest_lift - @lowest_lift) / 4 + 1
  most = @clean_flows(curves, max(flow - flow_error, 0), max(lift - lift_error, 0)).sum()
  least = @clean_flows(curves, flow + flow_error, lift + lift_error).sum()
  clean_flows = @clean_flows(curves, flow, lift)

  Reading {
    clean_flows,
    shortfall: clean_flows.sum() - F64(flow),
    noise: F64(flow_error) + (most - least) / 2.0 + @shutoff_noise(curves, flow, flow_error),
  }
}

// Near its shutoff a curve bends sharply, so the average lift doesn't give a pump's average flow.
// Returns how far the flows of such pumps may have ranged.
fn Window.shutoff_noise(self, curves: [Curve], flow: Int, flow_error: Int) -> F64 {
  highest = @clean_flows(curves, max(flow - flow_error, 0), @lowest_lift)
  var noise = 0.0
  for pump, lowest in @clean_flows(curves, flow + flow_error, @highest_lift) {
    if highest[pump] > 1.5 * lowest { noise += highest[pump] - lowest }
  }

  noise
}

fn Window.clean_flows(self, curves: [Curve], flow: Int, lift: Size) -> List<F64> {
  head = pipe_head(lift, flow)
  List.filled_by(curves.size, pump => {
    if @running[pump] {
      F64(Impeller { curve: curves[pump] }.delivery(head)) / 1_000.0
    } else {
      0.0
    }
  })
}

fn Detector.update_alarms(edit self, window: Window) -> List<Event> {
  claim @clogged.size == old @clogged.size and every pump, is_clogged in @clogged {
    is_clogged == is_reported(
      (old @clogged)[pump],
      window.is_run_alone(pump, @curves),
      @blame.clog(pump),
      @blame.margin(pump),
    )
  }

  var events = List<Event>()
  for pump, edit is_clogged in @clogged {
    clog = @blame.clog(pump)
    was_clogged = is_clogged
    is_clogged =
      is_reported(was_clogged, window.is_run_alone(pump, @curves), clog, @blame.margin(pump))
    if is_clogged and not was_clogged {
      events.push(:clog_found(pump, nearest_percent(clog)))
    } else if was_clogged and not is_clogged {
      events.push(:clog_cleared(pump, nearest_percent(clog)))
    }
  }

  events
}

fn is_reported(was_reported: Bool, ran_alone: Bool, clog: F64, margin: F64) -> Bool {
  // **Alarms.** One is raised exactly when the loss is surely 15%, and cleared exactly when a run
  // alone leaves an estimate under 10% and a margin of at most 15.
  claim if not was_reported { result == (clog - margin >= 0.15) }
  claim if was_reported { result != (ran_alone and clog < 0.10 and margin <= 0.15) }

  if was_reported {
    not (ran_alone and clog < all_clear_share and margin <= all_clear_margin)
  } else {
    clog - margin >= alarm_share
  }
}
