// Worked examples. Each plays a whole station, and the detector sees it only through its gauges.
// Generated runs are in clog_runs.tests, and clog_model.tests checks a run second by second.
import ./rig { by_hand, design, Rig, still_sea }
import ./station { usual_designs }
import ./weather { Storm, Tide }

// ## Finding a clog

test "nothing is known of a pump that hasn't run" {
  expect Rig.new(usual_designs).estimates()
    == List.filled(4, Estimate { clog: 0, margin: 100, is_reported: false })
}

test "the clogged pump is found and measured, in rain that takes one, two or three pumps" {
  (clogged, clog, rate) = (each(0..4), each(25, 60, 100), each(60, 160, 250))
  var rig = Rig.new(usual_designs)
  rig.play([:set_clog(u8(clogged), clog), :set_rain(:steady(rate))], hours: 2)
  rig.play([:set_rain(:steady(60))], hours: 6)

  expect rig.accused() == Set.of([Size(clogged)])
  for pump, estimate in rig.estimates() {
    expect (estimate.clog - if pump == clogged { clog } else { 0 }).abs() <= 3
  }
}

test "a clog is measured by the pit's own area, and a wider pit gives a wider margin" {
  margins = [50, 200, 1_000].map(area => {
    var rig = Rig.new(usual_designs[..1], area: area)
    rig.play([:set_clog(0, 40), :set_mode(0, :on), :set_rain(:steady(80))], hours: 2)
    estimate = rig.estimates()[0]
    expect estimate.is_reported and (estimate.clog - 40).abs() <= estimate.margin <= 5
    estimate.margin
  })

  expect margins.is_sorted() and margins[0] < margins[2]
}

// With one pump left on, the estimate's margin is between 1% and 2%.
test "a clog that grows is reported just past 15%, and cleared as it shrinks just under 10%" {
  var rig = Rig.new(usual_designs[..1])
  rig.play([:set_mode(0, :on), :set_rain(:steady(110))], hours: 1)

  var changes = List<Int>()
  for step in -20..=20 {
    clog = 20 - step.abs()
    before = rig.reported()
    rig.play([:set_clog(0, clog), :advance(600)])
    if rig.reported() != before { changes.push(clog) }
  }

  expect changes == [17, 9]
}

test "a clog that comes while all the pumps run is pinned on nobody until they stop" {
  var rig = Rig.new(usual_designs)
  rig.play([:set_tide(Tide { low: 7_000, high: 7_000, seconds_to_high: 0 })])
  rig.play([:set_rain(:steady(320))], hours: 2)
  expect rig.station().pumps.all(each => each.is_running)

  rig.play([:set_clog(2, 40)], hours: 1)
  expect not rig.is_spilling() and rig.accused().is_empty()
  expect rig.estimates().all(each => each.clog > 5 and each.margin > 50)

  rig.play([:set_rain(:steady(0))], hours: 1)
  expect rig.accused() == Set.of([Size(2)])
}

test "two clogs are both found, and one that's removed is cleared" {
  var rig = Rig.new(usual_designs)
  rig.play([:set_clog(0, 30), :set_clog(3, 50), :set_rain(:steady(50))], hours: 4)
  expect rig.reported() == [true, false, false, true]

  // It ran so long while it was clogged that its turn doesn't come, so it needs a trial by hand.
  rig.play([:set_clog(3, 0)], hours: 4)
  expect rig.reported() == [true, false, false, true]

  rig.play([:set_mode(3, :on)], hours: 1)
  expect rig.reported() == [true, false, false, false]
}

test "a clog that comes just as another pump starts is blamed on it, until they've run apart" {
  var rig = Rig.new(usual_designs)
  rig.play([:set_rain(:steady(160)), :set_mode(0, :on), :advance(1_200)])
  rig.play([:set_clog(0, 50), :set_mode(1, :on), :advance(120)])
  expect rig.reported() == [false, true, false, false]

  rig.play([:set_mode(0, :auto), :set_mode(1, :auto), :set_rain(:steady(40))], hours: 12)
  expect rig.reported() == [true, false, false, false]
}

// ## Flow that's lost while the same pumps run

test "a large pump isn't reported for a loss that three small ones could account for" {
  designs = [design(12_000, 800)] + List.filled(3, design(12_000, 200))
  var rig = by_hand(0, sea: 7_000, rate: 150, designs: designs)
  rig.apply(:advance(1_200))
  pause = each(0, 61)
  for pump in 0..4 { rig.play([:set_mode(u8(pump), :on), :advance(pause)]) }

  rig.apply(:advance(120))
  for pump in 1..4 { rig.apply(:set_clog(u8(pump), 100)) }
  expect rig.run_steadily(300) and not rig.is_spilling()
  expect rig.accused().is_empty()
  expect rig.estimates()[1..].all(each => each.clog + each.margin >= 100)
}

test "a clog just after a stop isn't put down to a pump that had started with the one that stopped" {
  var rig = by_hand(1, sea: 7_000, rate: 220)
  rig.play([:advance(1_500), :set_mode(1, :on), :set_mode(2, :on), :advance(130)])
  rig.play([:set_mode(2, :off), :advance(1), :set_clog(0, 40)])
  expect rig.run_steadily(300) and not rig.is_spilling()
  expect rig.accused().is_empty()
}

// ## All-clears

// Pump 0 is stopped, and rightly reported. But it seems clean, since pump 1 was cleaned just as it
// joined in.
fn with_hidden_clog(clog: Percent, area: Area) -> Rig {
  var rig = Rig.new(usual_designs[..2], area: area)
  rig.play([still_sea(5_000), :set_rain(:steady(100))])
  for pump in 0..2 {
    rig.play([:set_clog(u8(pump), clog), :set_mode(u8(pump), :off)])
  }

  while rig.level() < 4_000 { rig.apply(:advance(10)) }

  rig.play([:set_mode(0, :on), :advance(120), :set_mode(0, :off)])
  rig.play([:set_mode(1, :on), :advance(120), :set_clog(1, 0), :set_mode(0, :on)])
  rig.play([:advance(120), :set_mode(0, :off), :set_mode(1, :off), :advance(1)])
  shown = rig.estimates()[0]
  expect shown.is_reported and shown.clog < 10 and shown.margin < 15
  rig
}

test "a run alone that's too short or too weak to show a clog doesn't clear it" {
  var hidden = with_hidden_clog(each(25, 40), area: each(100, 200, 1_000))
  hidden.apply(:advance(each(0, 10)))

  // The pump is shut at a lift of 12,000 mm.
  for lift in 9_000..12_200 by 50 {
    for seconds in [10, 11, 15, 30, 60, 130] {
      var rig = copy hidden
      rig.play([still_sea(rig.level() + lift), :set_mode(0, :on)])
      rig.play([:advance(seconds), :set_mode(0, :off), :advance(1)])
      expect not rig.log().any(entry => entry.event is :clog_cleared(0, _))
    }
  }
}

// ## The limits that NOTES.md gives for a false alarm

// Starts the next pump at that time, and clogs pump 0 `offset` seconds later. Returns the clean
// pumps that are blamed.
fn misblamed(take rig: Rig, start: Int, offset: Int, clog: Percent) -> Set<Size> {
  newcomer = rig.station().pumps.count(each => each.mode is :on)
  while rig.station().now < start + 1_200 {
    if rig.station().now == start + offset { rig.apply(:set_clog(0, clog)) }
    if rig.station().now == start { rig.apply(:set_mode(u8(newcomer), :on)) }
    rig.apply(:advance(1))
  }

  // Low water mustn't have put the start off, or caused another.
  starts = rig.log().filter(entry => entry.event is :started(_) and entry.time > start - 300)
  expect starts.map(entry => entry.time) == [start]
  rig.accused().difference(Set.of([Size(0)]))
}

test "a clog from a minute before a start to a minute after can be blamed on a clean pump" {
  expect misblamed(by_hand(1, sea: 6_861, rate: 242), start: 1_627, offset: -57, clog: 100).keys()
    == [1]
  expect misblamed(by_hand(3, sea: 7_784, rate: 394), start: 1_091, offset: 40, clog: 100).keys()
    == [3]
}

test "a clog that comes over a minute after a start isn't blamed on a clean pump" {
  expect misblamed(by_hand(3, sea: 7_784, rate: 394), start: 1_091, offset: 84, clog: 33).is_empty()
  expect misblamed(by_hand(3, sea: 13_725, rate: 140), start: 1_362, offset: 223, clog: 60)
    .is_empty()
  expect misblamed(by_hand(3, sea: 7_702, rate: 373), start: 1_094, offset: 85, clog: 39).is_empty()
  expect misblamed(by_hand(3, sea: 13_441, rate: 74), start: 1_686, offset: 214, clog: 100)
    .is_empty()
}

// The start is tried all through the minute that a reading takes.
test "in the usual station, a clog 70 seconds before a start or 60 after isn't misplaced" {
  (running, sea, clog) = (each(1..=3), each(5_000, 8_000), each(30, 100))
  var rig = by_hand(running, sea, rate: [260, 340, 400][running - 1])
  rig.apply(:advance(1_200))
  for start in 1_300..1_360 by 5 {
    for offset in [-70, 60, 120] { expect misblamed(rig, start, offset, clog).is_empty() }
  }
}

test "a false alarm stands until the clean pump is read alone, whatever its estimate shows" {
  var rig = by_hand(1, sea: 7_000, rate: 180)
  rig.play([:advance(1_200), :set_clog(0, 50), :set_mode(1, :on)], hours: 12)
  expect rig.reported() == [false, true, false, false]

  rig.play([:set_mode(1, :off), :advance(300)])
  expect rig.reported() == [true, true, false, false]

  rig.play([:set_mode(1, :on), :advance(61)])
  shown = rig.estimates()[1]
  expect shown.is_reported and shown.clog + shown.margin < 10

  rig.play([:set_mode(0, :off), :advance(61)])
  expect rig.reported() == [true, false, false, false]
}

test "a minute's run by itself clears a pump that was wrongly reported" {
  var rig = by_hand(1, sea: 7_000, rate: 180)
  rig.play([:advance(1_200), :set_clog(0, 50), :set_mode(1, :on)], hours: 1)
  expect rig.reported()[1]

  rig.play([:set_mode(0, :off), :advance(61)])
  expect not rig.reported()[1]
}

test "a clog is misplaced however early it came, if the sea hid it until the start" {
  var rig = by_hand(1, sea: 7_000, rate: 160)
  rig.play([:advance(1_200), :set_rain(:steady(0)), still_sea(20_000), :advance(600)])
  rig.play([:set_clog(0, 50)], hours: 2)
  rig.play([still_sea(7_000), :set_mode(1, :on), :advance(120)])
  expect rig.accused() == Set.of([Size(1)])
}

test "a shared loss that's cleaned as a pump stops is put down to that pump" {
  var rig = by_hand(2, sea: 7_000, rate: 240)
  rig.play([:advance(1_500), :set_clog(0, 50), :advance(300)])
  expect rig.accused().is_empty()

  rig.play([:set_clog(0, 0), :set_mode(1, :off), :advance(120)])
  expect rig.accused() == Set.of([Size(1)])
}

test "a weak pump that only opens when a strong one clogs isn't blamed, with no start near" {
  var rig =
    by_hand(2, sea: 10_000, rate: 270, designs: [design(20_000, 2_000), design(9_000, 1_000)])
  rig.play(hours: 2)
  rig.play([:set_clog(0, 60), :advance(300)])
  expect rig.accused() == Set.of([Size(0)])
}

test "a weak pump can be blamed if it opens at a stop just as a strong one clogs" {
  designs = [design(20_000, 2_000), design(11_000, 1_000), design(20_000, 200)]
  var rig = by_hand(3, sea: 10_000, rate: 290, designs: designs)
  rig.play(hours: 2)
  expect rig.moving_water() == [true, false, true]

  rig.play([:set_clog(0, 25), :set_mode(2, :off), :advance(120)])
  expect rig.accused().has(1)
}

// ## When nothing is learned

test "a run of ten seconds is read, and one of nine isn't" {
  seconds = each(9, 10)
  var rig = by_hand(0, sea: 7_000, rate: 100)
  rig.play([:set_clog(0, 50), :advance(1_200), :set_mode(0, :on), :advance(seconds)])
  rig.play([:set_mode(0, :off), :advance(1)])
  expect rig.reported()[0] == (seconds == 10)
  expect (rig.estimates()[0].margin == 100) == (seconds == 9)
}

test "a stopped pump keeps its estimate, though it has been cleaned" {
  var rig = by_hand(1, sea: 7_000, rate: 100)
  rig.play([:set_clog(0, 30), :advance(1_800), :set_mode(0, :off), :advance(1)])
  before = rig.estimates()[0]
  rig.play([:set_clog(0, 0), :set_mode(1, :on)], hours: 1)
  expect before.is_reported and rig.estimates()[0] == before
}

test "a clog that comes during a spill isn't seen, or blamed afterward on a pump that joined in" {
  var rig = by_hand(1, sea: 7_000, rate: 300)
  while not rig.is_spilling() { rig.apply(:advance(1)) }
  before = rig.estimates()
  rig.play([:set_clog(0, 50), :advance(600), :set_mode(1, :on), :advance(600)])
  expect rig.station().pit.spill_count == 1 and rig.estimates() == before

  rig.play([:set_rain(:steady(150))], hours: 1)
  expect not rig.is_spilling() and rig.accused().is_empty()
  expect rig.estimates()[..2].all(each => each.clog > 15 and each.margin > 50)
}

test "pumps that stop during a spill are still in doubt after it" {
  var rig = by_hand(1, sea: 7_000, rate: 400)
  rig.play([:advance(900), :set_mode(1, :on)])
  while not rig.is_spilling() { rig.apply(:advance(1)) }
  rig.play([:set_mode(0, :off), :set_mode(1, :off), :set_rain(:steady(0))], hours: 3)
  expect not rig.is_spilling()
  expect rig.estimates().all(each => each.margin == 100)
}

test "the seconds just before a spill are read as it begins" {
  var rig = by_hand(0, sea: 7_000, rate: 100)
  while rig.level() < 4_970 { rig.apply(:advance(1)) }
  rig.play([:set_clog(0, 60), :set_mode(0, :on), :advance(50)])
  expect rig.is_spilling() and rig.reported()[0]
}

test "the seconds just before a spill can clear an alarm" {
  var rig = by_hand(1, sea: 7_000, rate: 170)
  rig.play([:set_clog(0, 60), :advance(1_200), :set_mode(0, :off), :set_clog(0, 0)])
  while rig.level() < 4_990 { rig.apply(:advance(1)) }
  expect rig.reported()[0]

  rig.play([:set_mode(0, :on), :advance(50)])
  expect rig.is_spilling()
  expect rig.estimates()[0] is Estimate { margin: 100, is_reported: false, .. }
}

// ## Clean pumps

test "neither a spill nor a sea that stops the pumps is taken for a clog" {
  var rig = Rig.new(usual_designs)
  tide = Tide { low: 5_000, high: each(8_000, 16_000, 20_000), seconds_to_high: 7_200 }
  rig.play([:set_tide(tide), :set_rain(:storm(Storm { peak: 900, seconds: 14_400 }))], hours: 8)
  expect rig.station().pit.spill_count > 0 and rig.accused().is_empty()
}

test "a weak pump that comes to life as the sea drops isn't taken for clogged" {
  var rig = Rig.new([design(1_719, 314), design(20_076, 7), design(49_973, 31)])
  ebb = Tide { low: 0, high: 0, seconds_to_high: 0 }
  rig.play([:set_rain(:steady(200)), :advance(1_200), :set_tide(ebb)], hours: 1)
  expect rig.accused().is_empty()
}

test "rounding isn't taken for a clog in a tiny pump, however long it runs" {
  var rig = Rig.new([design(12_000, each(1..=8))])
  rig.play([:set_mode(0, :on), :set_rain(:steady(2))], hours: 24)
  expect rig.accused().is_empty()
}

test "rounding isn't taken for a clog in the weaker of two pumps that run together for a day" {
  var rig = Rig.new([design(18_859, 1_265), design(7_977, 1_247)])
  tide = Tide { low: 6_634, high: 9_634, seconds_to_high: 34_681 }
  rig.play([:set_tide(tide), :set_rain(:steady(248))], hours: 24)
  expect rig.accused().is_empty()
  expect rig.estimates().all(each => each.clog == 0)
}

test "rounding doesn't move a real clog's alarm to a clean pump" {
  var rig = Rig.new([design(9_207, 1_303), design(14_376, 1_783)])
  tide = Tide { low: 7_695, high: 13_695, seconds_to_high: 37_388 }
  rig.play([:set_tide(tide), :set_rain(:steady(275)), :set_clog(1, 20)], hours: 36)
  expect rig.reported() == [false, true]
}
