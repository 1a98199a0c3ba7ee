fn reading_of(clean_flows: List<F64>, shortfall: F64) -> Reading {
  running = clean_flows.map(flow => flow > 0.0)
  Reading { running, lone_pump: none, clean_flows, shortfall, noise: 5.0 }
}

fn Blame.see(edit self, clean_flows: List<F64>, shortfall: F64) {
  @learn(reading_of(clean_flows, shortfall))
}

fn Blame.is_sure_of(self, pump: Size, clog: F64) -> Bool {
  (@clog(pump) - clog).abs() < 0.01 and @margin(pump) < 0.05
}

test "a pump that runs alone takes all the blame, and says nothing of the others" {
  var blame = Blame.new(2)
  blame.see([600.0, 0.0], 240.0)
  expect blame.is_sure_of(0, 0.4)
  expect (blame.clog(1), blame.margin(1)) == (0.0, 1.0)
}

test "two pumps share the blame, until one of them runs alone" {
  var blame = Blame.new(2)
  blame.see([500.0, 500.0], 200.0)
  expect blame.clog(0) == blame.clog(1) and blame.margin(0) > 0.5

  blame.see([600.0, 0.0], 0.0)
  expect blame.is_sure_of(0, 0.0) and blame.is_sure_of(1, 0.4)
}

test "a sudden shortfall puts the running pumps back in doubt, and only those" {
  var blame = Blame.new(3)
  for pump in 0..3 {
    blame.see(List.filled_by(3, index => if index == pump { 600.0 } else { 0.0 }), 0.0)
  }

  blame.see([500.0, 500.0, 0.0], 200.0)
  expect blame.margin(0) > 0.5 and blame.margin(1) > 0.5 and blame.is_sure_of(2, 0.0)
}

test "a reading is as expected within its noise, and a surprise far beyond it, either way" {
  var blame = Blame.new(1)
  blame.see([600.0], 0.0)
  sign = each(1.0, -1.0)
  fits = [5.0, 5.1, 21.0, 22.0].map(gap => { blame.fit(reading_of([600.0], sign * gap)) })

  expect fits == [:as_expected, :a_little_off, :a_little_off, :surprise]
}
