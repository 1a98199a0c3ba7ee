const sea = 6_000

fn Station.run(edit self, seconds: Int, inflow: Liters) {
  for _ in 0..seconds { @tick(inflow, sea) }
}

fn Station.running(self) -> List<Int> {
  List.filled_by(@pumps.size, index => index).filter(index => @pumps[index].is_running)
}

fn filled_to(level: pit.Level, designs: Designs = usual_designs) -> Station {
  var station = Station.new(designs)
  station.tick(level * 200, sea)
  station
}

// ## Manual control

test "a pump that's left on cuts out at low water, and starts again once the pit has refilled" {
  var station = filled_to(1_000)
  station.set_mode(2, :on)
  station.run(1, 0)
  expect station.running() == [2] and station.discharge == 613

  station.run(600, 0)
  expect station.running().is_empty() and 696 <= station.pit.level() < 700

  station.run(1, 900 * 200 - station.pit.stored - 1)
  station.run(1, 1)
  expect station.running().is_empty()

  station.run(1, 0)
  expect station.running() == [2]
}

test "a seventh start in an hour is put off until the first is an hour old" {
  var station = filled_to(1_400)
  for _ in 0..6 {
    station.set_mode(0, :on)
    station.run(1, 0)
    expect station.running() == [0]

    station.set_mode(0, :off)
    station.run(1, 0)
  }

  station.set_mode(0, :on)
  station.run(3_601 - station.now, 0)
  expect station.pumps[0].running_seconds == 6

  station.run(1, 0)
  expect station.running() == [0]
}
