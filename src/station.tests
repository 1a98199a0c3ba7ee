const sea = 6_000

fn Station.run(edit self, seconds: Int, inflow: Liters) {
  for _ in 0..seconds { @tick(inflow, sea) }
}

fn Station.running(self) -> List<Int> {
  List.filled_by(@pumps.size, index => index).filter(index => @pumps[index].is_running)
}

fn filled_to(level: pit.Level, designs: Designs = usual_designs, area: Area = 200) -> Station {
  var station = Station.new(designs, area)
  station.tick(level * area, sea)
  station
}

// ## Manual control

test "a pump that's left on cuts out at low water, and starts again once the pit has refilled" {
  var station = filled_to(1_000)
  station.set_mode(2, :on)
  station.run(1, 0)
  expect station.running() == [2] and station.discharge == 613

  station.run(600, 0)
  expect station.running().is_empty() and 696 <= station.pit.level() < 700

  station.run(1, 900 * 200 - station.pit.stored - 1)
  station.run(1, 1)
  expect station.running().is_empty()

  station.run(1, 0)
  expect station.running() == [2]
}

test "a seventh start in an hour is put off until the first is an hour old" {
  var station = filled_to(1_400)
  for _ in 0..6 {
    station.set_mode(0, :on)
    station.run(1, 0)
    expect station.running() == [0]

    station.set_mode(0, :off)
    station.run(1, 0)
  }

  station.set_mode(0, :on)
  station.run(3_601 - station.now, 0)
  expect station.pumps[0].running_seconds == 6

  station.run(1, 0)
  expect station.running() == [0]
}

// ## Automatic control

// Runs the station, and returns the pumps that start, in order.
fn Station.starts_during(edit self, seconds: Int, inflow: Liters) -> List<Int> {
  var started = List<Int>()
  for _ in 0..seconds {
    before = @running()
    @tick(inflow, sea)
    started += @running().filter(index => not before.has(index))
  }

  started
}

test "a pump starts at its stage's start level, and runs down to the stop level" {
  var station = filled_to(1_999)
  expect station.starts_during(201, 1) == [0]

  station.run(1_000, 0)
  expect station.running().is_empty() and 997 <= station.pit.level() <= 1_000
}

test "duty rotates in light rain, and passes over a pump that's off" {
  var station = filled_to(1_000)
  expect station.starts_during(6_000, 300) == [0, 1, 2, 3, 0]

  station = filled_to(1_000)
  station.set_mode(1, :off)
  expect station.starts_during(4_500, 300) == [0, 2, 3, 0]
}

test "hours run by hand put a pump at the back of the line" {
  var station = filled_to(1_000)
  station.set_mode(0, :on)
  station.run(1_000, 620)
  station.set_mode(0, :off)
  station.run(1, 0)
  station.set_mode(0, :auto)
  expect station.starts_during(4_000, 300) == [1, 2, 3]
  expect station.pumps.map(each => each.running_seconds) == [1_000, 600, 599, 600]
  expect station.starts_during(2_000, 300) == [2, 1]
}

test "a pump that's on by hand fills a stage" {
  var station = filled_to(2_300)
  station.set_mode(3, :on)
  expect station.starts_during(2_000, 0) == [3]
}

test "as the water falls, the pump with the most hours stops first" {
  var station = filled_to(1_000)
  expect station.starts_during(1_000, 1_000) == [0, 1]

  while station.running().size == 2 { station.tick(0, sea) }
  expect station.running() == [1]
}

test "each stage starts and stops at its own level, to the millimeter" {
  // The sea is too high for these pumps, so the water rises by a millimeter a second.
  var station = Station.new(usual_designs), start_levels = List<Int>(), stop_levels = List<Int>()
  while station.running().size < 4 {
    (level, count) = (station.pit.level(), station.running().size)
    station.tick(200, 20_000)
    if station.running().size > count { start_levels.push(level) }
  }

  // The pumps are held back, so that the water falls by less than a millimeter a second.
  for index in 0..4 { station.set_clog(index, 95) }
  while not station.running().is_empty() {
    (level, count) = (station.pit.level(), station.running().size)
    station.tick(0, sea)
    if station.running().size < count { stop_levels.push(level) }
  }

  expect start_levels == [2_000, 2_400, 2_800, 3_200]
  expect stop_levels == [1_900, 1_600, 1_300, 1_000]
}

test "an automatic pump stops at its level, though one that's on by hand has more hours" {
  var station = filled_to(1_000)
  station.set_mode(3, :on)
  expect station.starts_during(1_000, 1_000) == [3, 0]

  while station.pit.level() > 1_300 { station.tick(0, sea) }
  expect station.running() == [0, 3]

  station.run(1, 0)
  expect station.running() == [3]
}

test "levels that are too close use up every pump's starts, and then the pit overflows" {
  var station = filled_to(1_000)
  station.set_stages(List.filled(4, duty.Stage { start: 1_010, stop: 1_000 }))
  expect station.starts_during(3_600, 400).size == 24
  expect station.pit.is_spilling
  expect station.starts_during(600, 400).size > 0 and not station.pit.is_spilling
}

// ## Trips

test "a pump that trips is replaced just as one that's switched off is" {
  // One pump runs, and the water is now above its start level, or below.
  inflow = each(700, 300)
  var tripped = filled_to(2_000)
  tripped.run(60, inflow)
  var switched_off = copy tripped
  tripped.stage_trip(0, wait: 0)
  switched_off.set_mode(0, :off)

  for second in 0..3_600 {
    tripped.run(1, inflow)
    switched_off.run(1, inflow)
    expect tripped.running() == switched_off.running()
    if second == 0 {
      expect tripped.running() == if inflow == 700 { [1] } else { [] }
    }
  }
}

test "a pump that's tripping doesn't take the turn of one that the level should stop" {
  var station = filled_to(3_000)
  expect station.starts_during(3, 0) == [0, 1, 2]

  station.set_stages(List.filled(4, duty.Stage { start: 4_000, stop: 3_500 }))
  station.stage_trip(0, wait: 0)
  station.run(1, 0)
  expect station.running() == [2]
}

// ## The generator

fn Station.go_on_generator(edit self, capacity: power.Capacity) {
  @stage_cut(Cut { wait: 0, seconds: 9_999, capacity, delay: 1 })
  @run(1, 0)
}

test "the generator's ten seconds count from a start on the mains too" {
  var station = filled_to(2_100)
  expect station.starts_during(1, 0) == [0]

  station.go_on_generator(4)
  expect station.starts_during(8, 0).is_empty() and station.starts_during(1, 0) == [1]
}

test "a pump that's waiting by hand doesn't fill a stage, so the automatic one runs on" {
  var station = filled_to(2_000)
  station.go_on_generator(1)
  expect station.starts_during(1, 0) == [0]

  station.set_mode(3, :on)
  expect station.starts_during(1_000, 400).size == 1
  expect station.pumps[0].running_seconds > 800 and station.running() == [3]
}

test "a pump that's on by hand but can't start doesn't keep the others from the generator" {
  var station = filled_to(2_100, List.filled(4, Design { ..usual_designs[0], starts_per_hour: 1 }))
  station.set_mode(0, :on)
  expect station.starts_during(10, 0) == [0]

  station.go_on_generator(1)
  station.set_mode(1, :on)
  station.stage_trip(1, wait: 0)
  expect station.starts_during(1, 0) == [2]
}

// ## Small pits

fn Station.holds(self) -> List<Hold?> { List.filled_by(@pumps.size, index => @hold(index, sea)) }

// The largest pump draws about 1,700 mm a second from a pit of 2 square meters.
const largest = Design { curve: Curve { shutoff: 50_000, free_flow: 5_000 }, starts_per_hour: 6 }
const tiny = Design { curve: Curve { shutoff: 50_000, free_flow: 10 }, starts_per_hour: 6 }

test "a pump runs down to its intake, and is held back if it would draw one liter more" {
  // At 800 mm it draws 604 liters, and the intake needs 1,000.
  (stored, should_run) = each((1_604, true), (1_603, false))
  var station = filled_to(1_000, area: 2)
  station.set_mode(0, :on)
  station.run(1, stored - 2_000 + 613)
  expect station.running() == [0] and station.pit.stored == stored

  station.run(1, 0)
  expect station.pumps[0].is_running == should_run
  expect station.pit.stored == if should_run { 1_000 } else { stored }
}

test "a start that would uncover the intakes is put off, uses no start and stops no other pump" {
  var station = filled_to(1_000, area: 2)
  station.set_mode(2, :on)
  station.run(1, 613)
  station.set_mode(0, :on)
  station.run(100, 613)
  expect station.running() == [2] and station.pumps[2].running_seconds == 101
  expect station.pumps[0].starts.left(station.now) == 6
  expect station.holds() == [:low_water, :low_water, none, :low_water]

  station.run(1, 800)
  expect station.holds() == [none, none, none, none]

  station.run(1, 0)
  expect station.running() == [0, 2]
}

test "only the pumps that the water can't spare are cut out, and the lowest numbers run on" {
  var station = filled_to(1_500, area: 2)
  for index in 0..4 { station.set_mode(index, :on) }
  station.run(1, 1_000)
  expect station.running() == [0, 1, 2, 3]

  // There are 1,429 liters to spare, and three pumps draw 1,369.
  station.run(1, 0)
  expect station.running() == [0, 1, 2]
}

test "a pump that's too big for the water doesn't keep a small one that's on from running" {
  var station = filled_to(1_000, [largest, tiny], area: 2)
  for index in 0..2 { station.set_mode(index, :on) }
  expect station.starts_during(10, 0) == [1]
}

test "a pump that's held back keeps its turn, and starts before the water is at 3,000 mm" {
  var station = filled_to(2_000, [largest, tiny], area: 2)
  expect station.starts_during(100, 2).is_empty() and station.pumps[0].is_held_back

  while station.running().is_empty() and station.pit.level() < 3_000 { station.tick(2, sea) }
  expect station.running() == [0] and station.pit.level() >= 500
}

test "one that's on by hand keeps its stage, and its place on the generator" {
  var station = filled_to(2_000, [largest, tiny], area: 2)
  station.set_mode(0, :on)
  expect station.starts_during(10, 0).is_empty()

  station.go_on_generator(2)
  station.set_stages(List.filled(2, duty.Stage { start: 2_000, stop: 1_000 }))
  expect station.starts_during(100, 0).is_empty()
  expect station.starts_during(100, 5) == [0]
}
