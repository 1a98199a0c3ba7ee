const usual = Impeller { curve: Curve { shutoff: 12_000, free_flow: 850 } }

type Few = List<Impeller> where it.size < max_pumps

// For n equal pumps, flow = n * 850 * sqrt(1 - (3,000 + 0.002 * flow^2) / 12,000).
test "each extra pump adds less than the one before" {
  expect [0, 1, 2, 3, 4, 8].map(count => combined_flow(List.filled(count, usual), 3_000))
    == [0, 695, 1_209, 1_529, 1_721, 1_995]
}

test "a higher tide slows the pumps, until it stops them" {
  expect [5_000, 9_000, 13_000].map(sea => combined_flow([usual], lift(1_000, sea)))
    == [655, 463, 0]
}

test "a tide below the outlet makes no difference" { expect lift(1_000, 0) == lift(1_000, 5_000) }

test "a pump that's too weak for the pressure of the others adds nothing" {
  weak = Impeller { curve: Curve { shutoff: 5_000, free_flow: 850 } }
  expect combined_flow([weak], 3_000) > 400
  expect combined_flow([usual, usual, weak], 3_000) == combined_flow([usual, usual], 3_000)
}

test "a clog takes its share of the flow" {
  expect [50, 100].map(clog => combined_flow([Impeller { ..usual, clog }], 3_000)) == [362, 0]
}

test "an extra pump never lowers the flow, or adds more than it would alone" (
  others: Few,
  extra: Impeller,
  lift: Lift,
) {
  added = combined_flow(others + [extra], lift) - combined_flow(others, lift)
  expect 0 <= added <= combined_flow([extra], lift) + 1  // Each flow is rounded down.
}

// Works in meters and floats, and searches by head where the code searches by flow.
fn plain_flow(running: [Impeller], lift_meters: F64) -> F64 {
  var low = lift_meters, high = 50.0
  for _ in 0..60 {
    head = (low + high) / 2.0
    var flow = 0.0
    for pump in running {
      spare = max(1.0 - head * 1_000.0 / F64(pump.curve.shutoff), 0.0)
      flow += F64(pump.curve.free_flow) / 1_000.0 * spare.sqrt() * F64(100 - pump.clog) / 100.0
    }

    if lift_meters + 2.0 * flow * flow > head { low = head } else { high = head }
  }

  ((low - lift_meters) / 2.0).sqrt() * 1_000.0
}

test "the flow is that of a plain model, rounded down" (others: Few, last: Impeller, lift: Lift) {
  running = others + [last]
  rounded_off = plain_flow(running, F64(lift) / 1_000.0) - F64(combined_flow(running, lift))

  // Each of eight pumps' own flows is rounded down too, by up to 0.05 liters.
  expect -0.001 < rounded_off < 1.41
}
