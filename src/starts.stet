// A pump's allowance of starts. Each start heats the motor, and counts against it for an hour.
import ./weather { Second }

const hour = 3_600

pub type StartsPerHour = Int where 1 <= it <= 255

pub type StartLog {
  pub readonly allowed: StartsPerHour,
  recent: List<Second> = [],  // The latest `allowed` starts, oldest first.
  pub readonly history: ProofOnly<List<Second>> = proof_only([]),  // Every start there has been.
}
  // **Starts.** No hour has more starts than are allowed, whichever second it begins at.
  claim every from: Int { starts_in_hour(@history, from) <= @allowed }
  claim @recent.size == min(@history.size, @allowed)
  claim @recent == @history[@history.size - @recent.size..]
  claim every i in 0..@history.size {
    every j in 0..i { @history[j] <= @history[i] }
  }

pub spec fn starts_in_hour(history: [Second], from: Int) -> Int {
  history.count(start => from <= start < from + 3_600)
}

pub fn StartLog.new(allowed: StartsPerHour) -> StartLog {
  claim result.history.size == 0 and result.allowed == allowed

  StartLog { allowed }
}

pub fn StartLog.has_room(self, now: Second) -> Bool {
  // A start is only held back if the past hour is full.
  claim if every start in @history { start <= now } {
    result == (starts_in_hour(@history, now - 3_599) < @allowed)
  } by {
    if @recent.size == @allowed {
      oldest = @history.size - @allowed
      if now - @recent[0] >= hour { at_most_the_rest(@history, oldest + 1, now - 3_599) }
    }
  }

  @recent.size < @allowed or now - @recent[0] >= hour
}

pub fn StartLog.left(self, now: Second) -> Int {
  claim if every start in @history { start <= now } {
    result == @allowed - starts_in_hour(@history, now - 3_599)
  }

  @allowed - @recent.count(start => now - start < hour)
}

pub fn StartLog.has_start_after(self, time: Int) -> Bool {
  claim result == any start in @history { start > time }

  @recent.last() is some(latest) and latest > time
}

pub fn StartLog.record(edit self, now: Second) {
  proved require @has_room(now)
  proved require every start in @history { start <= now }
  claim @history == old @history + [now] and @allowed == old @allowed

  if @recent.size == @allowed { @recent.remove(0) }
  @recent.push(now)
  @history = proof_only(@history + [now])
}

// An hour that begins after the first `expired` starts can hold only the rest.
proof fn at_most_the_rest(history: [Second], expired: Int, from: Int) {
  require 0 <= expired <= history.size
  require every start in history[..expired] { start < from }
  claim starts_in_hour(history, from) <= history.size - expired
}
