const sea = 6_000

fn Station.run(edit self, seconds: Int, inflow: Liters) {
  for _ in 0..seconds { @tick(inflow, sea) }
}

fn Station.running(self) -> List<Int> {
  List.filled_by(@pumps.size, index => index).filter(index => @pumps[index].is_running)
}

fn filled_to(level: pit.Level, designs: Designs = usual_designs) -> Station {
  var station = Station.new(designs)
  station.tick(level * 200, sea)
  station
}

// ## Manual control

test "a pump that's left on cuts out at low water, and starts again once the pit has refilled" {
  var station = filled_to(1_000)
  station.set_mode(2, :on)
  station.run(1, 0)
  expect station.running() == [2] and station.discharge == 613

  station.run(600, 0)
  expect station.running().is_empty() and 696 <= station.pit.level() < 700

  station.run(1, 900 * 200 - station.pit.stored - 1)
  station.run(1, 1)
  expect station.running().is_empty()

  station.run(1, 0)
  expect station.running() == [2]
}

test "a seventh start in an hour is put off until the first is an hour old" {
  var station = filled_to(1_400)
  for _ in 0..6 {
    station.set_mode(0, :on)
    station.run(1, 0)
    expect station.running() == [0]

    station.set_mode(0, :off)
    station.run(1, 0)
  }

  station.set_mode(0, :on)
  station.run(3_601 - station.now, 0)
  expect station.pumps[0].running_seconds == 6

  station.run(1, 0)
  expect station.running() == [0]
}

// ## Automatic control

// Runs the station, and returns the pumps that start, in order.
fn Station.starts_during(edit self, seconds: Int, inflow: Liters) -> List<Int> {
  var started = List<Int>()
  for _ in 0..seconds {
    before = @running()
    @tick(inflow, sea)
    started += @running().filter(index => not before.has(index))
  }

  started
}

test "a pump starts at its stage's start level, and runs down to the stop level" {
  var station = filled_to(1_999)
  expect station.starts_during(201, 1) == [0]

  station.run(1_000, 0)
  expect station.running().is_empty() and 997 <= station.pit.level() <= 1_000
}

test "duty rotates in light rain, and passes over a pump that's off" {
  var station = filled_to(1_000)
  expect station.starts_during(6_000, 300) == [0, 1, 2, 3, 0]

  station = filled_to(1_000)
  station.set_mode(1, :off)
  expect station.starts_during(4_500, 300) == [0, 2, 3, 0]
}

test "hours run by hand put a pump at the back of the line" {
  var station = filled_to(1_000)
  station.set_mode(0, :on)
  station.run(1_000, 620)
  station.set_mode(0, :off)
  station.run(1, 0)
  station.set_mode(0, :auto)
  expect station.starts_during(4_000, 300) == [1, 2, 3]
  expect station.pumps.map(each => each.running_seconds) == [1_000, 600, 599, 600]
  expect station.starts_during(2_000, 300) == [2, 1]
}

test "a pump that's on by hand fills a stage" {
  var station = filled_to(2_300)
  station.set_mode(3, :on)
  expect station.starts_during(2_000, 0) == [3]
}

test "as the water falls, the pump with the most hours stops first" {
  var station = filled_to(1_000)
  expect station.starts_during(1_000, 1_000) == [0, 1]

  while station.running().size == 2 { station.tick(0, sea) }
  expect station.running() == [1]
}

test "each stage starts and stops at its own level, to the millimeter" {
  // The sea is too high for these pumps, so the water rises by a millimeter a second.
  var station = Station.new(usual_designs), start_levels = List<Int>(), stop_levels = List<Int>()
  while station.running().size < 4 {
    (level, count) = (station.pit.level(), station.running().size)
    station.tick(200, 20_000)
    if station.running().size > count { start_levels.push(level) }
  }

  // The pumps are held back, so that the water falls by less than a millimeter a second.
  for index in 0..4 { station.set_clog(index, 95) }
  while not station.running().is_empty() {
    (level, count) = (station.pit.level(), station.running().size)
    station.tick(0, sea)
    if station.running().size < count { stop_levels.push(level) }
  }

  expect start_levels == [2_000, 2_400, 2_800, 3_200]
  expect stop_levels == [1_900, 1_600, 1_300, 1_000]
}

test "an automatic pump stops at its level, though one that's on by hand has more hours" {
  var station = filled_to(1_000)
  station.set_mode(3, :on)
  expect station.starts_during(1_000, 1_000) == [3, 0]

  while station.pit.level() > 1_300 { station.tick(0, sea) }
  expect station.running() == [0, 3]

  station.run(1, 0)
  expect station.running() == [3]
}

test "levels that are too close use up every pump's starts, and then the pit overflows" {
  var station = filled_to(1_000)
  station.set_stages(List.filled(4, duty.Stage { start: 1_010, stop: 1_000 }))
  expect station.starts_during(3_600, 400).size == 24
  expect station.pit.is_spilling
  expect station.starts_during(600, 400).size > 0 and not station.pit.is_spilling
}

// ## Trips

test "a pump that trips is replaced just as one that's switched off is" {
  // One pump runs, and the water is now above its start level, or below.
  inflow = each(700, 300)
  var tripped = filled_to(2_000)
  tripped.run(60, inflow)
  var switched_off = copy tripped
  tripped.stage_trip(0, wait: 0)
  switched_off.set_mode(0, :off)

  for second in 0..3_600 {
    tripped.run(1, inflow)
    switched_off.run(1, inflow)
    expect tripped.running() == switched_off.running()
    if second == 0 {
      expect tripped.running() == if inflow == 700 { [1] } else { [] }
    }
  }
}

test "a pump that's tripping doesn't take the turn of one that the level should stop" {
  var station = filled_to(3_000)
  expect station.starts_during(3, 0) == [0, 1, 2]

  station.set_stages(List.filled(4, duty.Stage { start: 4_000, stop: 3_500 }))
  station.stage_trip(0, wait: 0)
  station.run(1, 0)
  expect station.running() == [2]
}

// ## The generator

fn Station.go_on_generator(edit self, capacity: power.Capacity) {
  @stage_cut(Cut { wait: 0, seconds: 9_999, capacity, delay: 1 })
  @run(1, 0)
}

test "the generator's ten seconds count from a start on the mains too" {
  var station = filled_to(2_100)
  expect station.starts_during(1, 0) == [0]

  station.go_on_generator(4)
  expect station.starts_during(8, 0).is_empty() and station.starts_during(1, 0) == [1]
}

test "a pump that's waiting by hand doesn't fill a stage, so the automatic one runs on" {
  var station = filled_to(2_000)
  station.go_on_generator(1)
  expect station.starts_during(1, 0) == [0]

  station.set_mode(3, :on)
  expect station.starts_during(1_000, 400).size == 1
  expect station.pumps[0].running_seconds > 800 and station.running() == [3]
}

test "a pump that's on by hand but can't start doesn't keep the others from the generator" {
  var station = filled_to(2_100, List.filled(4, Design { ..usual_designs[0], starts_per_hour: 1 }))
  station.set_mode(0, :on)
  expect station.starts_during(10, 0) == [0]

  station.go_on_generator(1)
  station.set_mode(1, :on)
  station.stage_trip(1, wait: 0)
  expect station.starts_during(1, 0) == [2]
}
