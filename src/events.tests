import ./station { usual_designs }

fn Station.events_during(edit self, seconds: Int, inflow: Int) -> List<Event> {
  var events = List<Event>()
  for _ in 0..seconds {
    before = copy self
    @tick(inflow, 6_000)
    events += between(before, self)
  }

  events
}

test "a pump stops at its stop level, but is cut out at low water" {
  var station = Station.new(usual_designs)
  expect station.events_during(1, 400_000).is_empty()
  expect station.events_during(600, 0) == [:started(0), :stopped(0)]

  station.set_mode(1, :on)
  expect station.events_during(600, 0) == [:started(1), :cut_out(1)]
}

test "in a small pit, a pump that would uncover its intake is cut out above 700 mm" {
  var station = Station.new(usual_designs, area: 2)
  station.set_mode(1, :on)
  expect station.events_during(1, 2_100).is_empty()
  expect station.events_during(600, 0) == [:started(1), :cut_out(1)]
  expect station.pit.level() > 700
}

test "a pump's last start for the hour is announced" {
  var station = Station.new([pump.Design { ..usual_designs[0], starts_per_hour: 2 }])
  expect station.events_during(1, 400_000).is_empty()
  expect station.events_during(1_500, 300)
    == [:started(0), :stopped(0), :started(0), :starts_used_up(0)]
}

test "it's still announced if an earlier start is just about to be an hour old" {
  var station = Station.new([pump.Design { ..usual_designs[0], starts_per_hour: 2 }])
  _ = station.events_during(1, 300_000)
  station.set_mode(0, :on)
  expect station.events_during(1, 0) == [:started(0)]

  gap = each(3_599, 3_600)
  station.set_mode(0, :off)
  expect station.events_during(gap - 1, 0) == [:stopped(0)]

  station.set_mode(0, :on)
  expect station.events_during(1, 0).has(:starts_used_up(0)) == (gap < 3_600)
}

test "a log drops its oldest entries, and keeps their numbers" {
  var log = EventLog.new()
  expect log.after(0, 3).is_empty()

  for time in 0..max_kept + 5 { log.add(time, :levels_set) }

  expect log.after(each(0, 5), 3).map(entry => entry.number) == [6, 7, 8]
  expect log.after(100_003, 3).map(entry => (entry.number, entry.time))
    == [(100_004, 100_003), (100_005, 100_004)]
  expect log.after(100_005, 3).is_empty() and log.after(u64.max_value(), 3).is_empty()
}
