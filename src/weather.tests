test "a storm peaks a third of the way through, and then ends" {
  rain = Rain.storm(Storm { peak: 600, seconds: 900 })
  expect [0, 150, 300, 600, 900, 9_000].map(elapsed => rain.rate(elapsed))
    == [0, 300, 600, 300, 0, 0]
}

test "a storm never passes its peak" (storm: Storm, elapsed: Second) {
  expect storm.rate(elapsed) <= storm.peak
}

test "showers differ from each other and by seed, with dry spells between them" {
  expect shower(1, 0) != shower(1, 1) and shower(1, 0) != shower(2, 0)
  expect Rain.showers(1).rate(each(0..9) * 6 * hour + hour / 2) > 0
  expect Rain.showers(1).rate(each(0..9) * 6 * hour + 5 * hour) == 0
}

test "a shower lasts one to five hours, and peaks at up to 60 mm an hour" (seed: u32) {
  for index in 0..100 {
    storm = shower(seed, index)
    expect 3_600 <= storm.seconds <= 18_000 and 0 < storm.peak <= 600
    expect Rain.showers(seed).rate(index * 21_600 + 1_000) == storm.rate(1_000)
  }
}

test "the tide is high when it was asked to be, and low half a period later" {
  tide = Tide { low: 4_000, high: 9_000, seconds_to_high: 100 }
  expect [0, 1, 2, 4].map(quarter => tide.level(100 + quarter * 11_178))
    == [9_000, 6_500, 4_000, 9_000]
}

test "the tide stays between its marks" (tide: Tide, elapsed: Second) {
  expect tide.low <= tide.level(elapsed) <= tide.high
}

test "all the rain reaches the pit, after a delay" {
  var weather = Weather.new(), inflow = 0
  weather.set_rain(:steady(100))
  for _ in 0..600 { inflow += weather.tick() }
  expect inflow < 600 * 500 / 2

  weather.set_rain(:steady(0))
  for _ in 0..2 * hour { inflow += weather.tick() }
  expect inflow == 600 * 500
}
