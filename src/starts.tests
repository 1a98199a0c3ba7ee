test "a start counts for exactly an hour" {
  var log = StartLog.new(2)
  log.record(100)
  expect log.left(100) == 1 and log.has_room(100)

  log.record(3_000)
  expect not log.has_room(3_699) and log.has_room(3_700)
  expect [3_699, 3_700, 6_599, 6_600].map(now => log.left(now)) == [0, 1, 1, 2]
}

type FewStarts = Int where 1 <= it <= 4
type Wait = Int where 0 <= it <= 12

test "a start is allowed exactly when the past hour has room" (allowed: FewStarts, waits: [Wait]) {
  var log = StartLog.new(allowed), all_starts = List<Int>(), now = 0
  for wait in waits {
    now += wait * 300
    room = allowed - all_starts.count(start => start > now - 3_600)
    expect log.left(now) == room
    expect log.has_room(now) == (room > 0)

    if room > 0 {
      log.record(now)
      all_starts.push(now)
    }
  }
}
