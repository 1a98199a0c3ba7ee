// Spots a clog from how slowly the water falls. It knows the pumps' curves, and reads only what a
// real station's gauges would show, so it never sees a pump's real clog or the real discharge.
//
// Each reading passes through three modules. window.stet gathers it from the gauges, estimator.stet
// learns from it, and alarms.stet judges the estimates that it leaves.
import ./alarms { Alarms, is_reported }
import ./blame { nearest_percent }
import ./estimator { Estimator }
import ./events { Event }
import ./hydraulics { Curve, Percent }
import ./pit { Area }
import ./window { Gauges, Window }

pub data Estimate { clog: Percent, margin: Percent, is_reported: Bool }

pub type Detector {
  curves: List<Curve>,
  area: Area,
  window: Window? = none,
  estimator: Estimator,
  alarms: Alarms,
}

pub fn Detector.new(curves: List<Curve>, area: Area) -> Detector {
  Detector { curves, area, estimator: Estimator.new(curves.size), alarms: Alarms.new(curves.size) }
}

pub fn Detector.estimates(self) -> List<Estimate> {
  List.filled_by(@curves.size, pump => Estimate {
    clog: nearest_percent(@estimator.blame.clog(pump)),
    margin: nearest_percent(@estimator.blame.margin(pump)),
    is_reported: @alarms.reported[pump],
  })
}

// Takes in one second, and returns any alarms and all-clears.
pub fn Detector.observe(edit self, gauges: Gauges) -> List<Event> {
  // **All-clears.** No alarm is cleared, or said to be, except by a reading of that pump alone.
  claim @alarms.reported.size == old @alarms.reported.size
    and every pump, was_reported in old @alarms.reported {
      if was_reported and not @alarms.reported[pump] { (old self).has_run_alone(pump) }
    }

  claim every event in result {
    if event is :clog_cleared(pump, _) { (old self).has_run_alone(pump) }
  }

  var events = List<Event>()
  if @window is some(window) and window.ends_before(gauges) {
    if window.is_readable() { events = @read(window) }
    @window = none
  }

  if gauges.is_spilling {
    @estimator.lose_sight(gauges.running)
  } else {
    var window = @window.take() else Window.new(gauges)
    window.add(gauges, @area)
    @window = window
  }

  events
}

// It has been the only one running for long enough to be read, against a lift that it can overcome.
spec fn Detector.has_run_alone(self, pump: Int) -> Bool {
  @window is some(window)
    and window.seconds >= 10
    and @curves.get(pump) is some(curve)
    and window.lowest_lift < curve.shutoff
    and window.running.get(pump) == true
    and every other, is_running in window.running { other == pump or not is_running }
}

fn Detector.read(edit self, window: Window) -> List<Event> {
  // The alarms are judged by this window, and by the estimates that it leaves.
  claim @alarms.reported.size == old @alarms.reported.size
    and every pump, reported in @alarms.reported {
      reported == is_reported(
        (old @alarms.reported)[pump],
        window.lone_pump(@curves) == pump,
        @estimator.blame.clog(pump),
        @estimator.blame.margin(pump),
      )
    }

  reading = window.reading(@curves, @area)
  lone_pump = reading.lone_pump
  @estimator.learn(reading, @alarms.reported)
  @alarms.judge(@estimator.blame, lone_pump)
}
