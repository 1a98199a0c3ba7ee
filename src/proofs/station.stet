// Lemmas for the claims of Station.tick.
part of station

// The flows that the intakes were judged by are those of the pumps as they then ran.
proof fn same_impellers(before: [Pump], after: [Pump], called: Choice, admitted: Choice) {
  require before.size == after.size <= max_pumps
  require every i, each in after {
    each.impeller == before[i].impeller
      and each.is_running == admitted[i]
      and was_called(each) == called[i]
  }

  claim intake.chosen_impellers(before, admitted)
    == after.filter(each => each.is_running).map(each => each.impeller)
  claim intake.chosen_impellers(before, called)
    == after.filter(each => each.is_running or each.is_held_back).map(each => each.impeller)

  if after.size > 0 {
    same_impellers(before[..after.size - 1], after[..after.size - 1], called, admitted)
  }
}

// If no two pumps start together, the count rises by one at most, and only if one does start.
proof fn at_most_one_more(before: [Pump], after: [Pump]) {
  require before.size == after.size
  claim if every i in 0..after.size { before[i].is_running or not after[i].is_running } {
    rules.running_count(after) <= rules.running_count(before)
  }

  claim if every i in 0..after.size {
    before[i].is_running
      or not after[i].is_running
      or every j in 0..i { before[j].is_running or not after[j].is_running }
  } {
    rules.running_count(after) <= rules.running_count(before) + 1
  }

  if after.size > 0 {
    at_most_one_more(before[..after.size - 1], after[..after.size - 1])
  }
}
