test "fractions of a second add up" {
  var pace = Pace.new(3)
  expect List.filled_by(10, _ => pace.seconds_due(100ms)) == [0, 0, 0, 1, 0, 0, 1, 0, 0, 1]
}

test "a long stall counts as one second" {
  var pace = Pace.new(60)
  expect pace.seconds_due(8h) == 60
}
