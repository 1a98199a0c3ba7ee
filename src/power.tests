// Stages a cut, and returns a letter for the supply in each of the next seconds.
fn Power.play(edit self, cut: Cut, seconds: Size) -> Text {
  @stage(cut)
  var letters = ""
  for _ in 0..seconds {
    @tick()
    letters.push(match @supply.source {
      :mains => 'M'
      :nothing => '-'
      :generator => 'G'
    })
  }

  letters
}

test "the generator takes over after its delay, if there is one and the mains aren't back" {
  (capacity, delay, expected) = each(
    (1, 1, "MM-GGGM"),
    (8, 3, "MM---GM"),
    (8, 4, "MM----M"),
    (8, 5, "MM----M"),
    (0, 1, "MM----M"),
  )
  var power = Power.new()
  expect power.play(Cut { wait: 2, seconds: 4, capacity, delay }, 7) == expected
}

test "the supply follows the latest cut alone" {
  long = Cut { wait: 0, seconds: 99, capacity: 2, delay: 2 }
  var power = Power.new()
  expect power.play(Cut { ..long, wait: 3 }, 2) == "MM"
  expect power.play(Cut { ..long, seconds: 0 }, 3) == "MMM"
  expect power.play(long, 1) == "-"
  expect power.play(long, 3) == "--G"
  expect power.play(long, 3) == "--G"
  expect power.play(Cut { ..long, wait: 1, seconds: 3 }, 6) == "M--GMM"
}
