// Spots a clog from how slowly the water falls. It knows the pumps' curves, and reads only what a
// real station's gauges would show, so it never sees a pump's real clog or the real discharge.
import ./alarms { Alarms, all_clear_share, is_reported }
import ./blame { Blame, nearest_percent }
import ./events { Event }
import ./hydraulics { Curve, Percent }
import ./pit { Area }
import ./reading { Reading }
import ./stretch { Stretch }
import ./window { Gauges, Window }

pub data Estimate { clog: Percent, margin: Percent, is_reported: Bool }

pub type Detector {
  curves: List<Curve>,
  area: Area,
  blame: Blame,
  window: Window? = none,
  stretch: Stretch? = none,    // This is none unless the latest reading was of several pumps.
  last_flows: List<F64> = [],  // The clean flows of the latest reading.
  watched: List<Bool>,         // The pumps that have been read without a break until now.
  alarms: Alarms,
}

pub fn Detector.new(curves: List<Curve>, area: Area) -> Detector {
  nobody = List.filled(curves.size, false)
  Detector {
    curves,
    area,
    blame: Blame.new(curves.size),
    watched: nobody,
    alarms: Alarms.new(curves.size),
  }
}

pub fn Detector.estimates(self) -> List<Estimate> {
  List.filled_by(@curves.size, pump => Estimate {
    clog: nearest_percent(@blame.clog(pump)),
    margin: nearest_percent(@blame.margin(pump)),
    is_reported: @alarms.reported[pump],
  })
}

// Takes in one second, and returns the clogs that have just been found or cleared.
pub fn Detector.observe(edit self, gauges: Gauges) -> List<Event> {
  // **All-clears.** No alarm is cleared, or said to be, except by a reading of that pump alone.
  claim @alarms.reported.size == old @alarms.reported.size
    and every pump, was_reported in old @alarms.reported {
      if was_reported and not @alarms.reported[pump] { (old self).has_run_alone(pump) }
    }

  claim every event in result {
    if event is :clog_cleared(pump, _) { (old self).has_run_alone(pump) }
  }

  var events = List<Event>()
  if @window is some(window) and window.ends_before(gauges) {
    if window.is_readable() { events = @read(window) }
    @window = none
  }

  if gauges.is_spilling {
    // The level is stuck at the weir, so it says nothing about the pumps.
    @stretch = none
    for pump, is_running in gauges.running {
      @watched[pump] = false
      if is_running { @blame.doubt(pump) }
    }
  } else {
    var window = @window.take() else Window.new(gauges)
    window.add(gauges, @area)
    @window = window
  }

  events
}

// It has been the only one running for long enough to be read, against a lift that it can overcome.
spec fn Detector.has_run_alone(self, pump: Int) -> Bool {
  @window is some(window)
    and window.seconds >= 10
    and @curves.get(pump) is some(curve)
    and window.lowest_lift < curve.shutoff
    and window.running.get(pump) == true
    and every other, is_running in window.running { other == pump or not is_running }
}

fn Detector.read(edit self, window: Window) -> List<Event> {
  // The alarms are judged by this window, and by the estimates that it leaves.
  claim @alarms.reported.size == old @alarms.reported.size
    and every pump, reported in @alarms.reported {
      reported == is_reported(
        (old @alarms.reported)[pump],
        window.lone_pump(@curves) == pump,
        @blame.clog(pump),
        @blame.margin(pump),
      )
    }

  // Anything may have happened to a pump while it wasn't being watched.
  for pump, is_running in window.running {
    if is_running and not @watched[pump] { @blame.doubt(pump) }
  }

  reading = window.reading(@curves, @area)
  if window.running != @watched { @stretch = none }
  if edit @stretch is some(stretch) {
    @blame = stretch.learn(reading)
  } else if window.running.count(is_running => is_running) > 1 {
    @begin_stretch(reading)
  } else {
    @blame.learn(reading)
  }

  lone_pump = window.lone_pump(@curves)
  if lone_pump is some(pump) and @alarms.reported[pump] { recheck(edit @blame, pump, reading) }

  @watched = window.running
  @last_flows = reading.clean_flows
  @alarms.judge(@blame, lone_pump)
}

fn Detector.begin_stretch(edit self, reading: Reading) {
  if reading.open_pumps().any(pump => @watched[pump]) {
    // Some ran on through a start or a stop, so this one reading tells them apart from the rest.
    @blame.allow_new_loss(@last_flows, reading)
    @blame.learn(reading)
    @stretch = Stretch.new(@blame)
  } else {
    var stretch = Stretch.new(@blame, unknown: reading.open_pumps())
    @blame = stretch.learn(reading)
    @stretch = stretch
  }
}

// Takes a closer look at a reported pump that has run alone, since it may be due its all-clear.
fn recheck(edit blame: Blame, pump: Size, reading: Reading) {
  // Readings that are within their noise usually move no estimate, so that of a cleaned pump could
  // stall just short of the all-clear.
  if blame.clog(pump) - reading.share(pump, reading.noise) < all_clear_share {
    blame.follow(pump, reading)
  }

  // Earlier readings may have been shared, or be out of date. So the margin has to reach the worst
  // clog that this one allows, which an all-clear then keeps under 25%.
  worst = reading.share(pump, reading.shortfall + reading.noise)
  blame.widen(pump, worst - blame.clog(pump), among: [pump])
}
