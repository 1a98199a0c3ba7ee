// Chooses how to learn from each reading. That depends on which pumps ran in it, and which ran in
// the one before.
import ./alarms { all_clear_share }
import ./blame { Blame }
import ./reading { Reading }
import ./stretch { Stretch }

pub type Estimator {
  pub readonly blame: Blame,
  previous: Previous? = none,  // This is none at first, and after a spill.
}

// The latest reading, and its stretch if it was of several pumps.
type Previous { reading: Reading, stretch: Stretch? }

// A group is two or more pumps that run together.
type Situation =
  | one_or_none
  | reported_alone(pump: Size)  // It may be due its all-clear.
  | same_group(Stretch)
  | changed_group(earlier: Reading)  // Some of them ran on through a start or a stop.
  | new_group                        // None that's moving water was in the previous reading.

pub fn Estimator.new(pump_count: Size) -> Estimator { Estimator { blame: Blame.new(pump_count) } }

// In a spill the level is stuck at the weir, so it says nothing about the pumps.
pub fn Estimator.lose_sight(edit self, running: [Bool]) {
  @previous = none
  @doubt_unwatched(running)
}

pub fn Estimator.learn(edit self, take reading: Reading, reported: [Bool]) {
  @doubt_unwatched(reading.running)
  stretch: Stretch? = match situation(reading, @previous.take(), reported) {
    :one_or_none => {
      @blame.learn(reading)
      none
    }
    :reported_alone(pump) => {
      @learn_closely(pump, reading)
      none
    }
    :same_group(ongoing) => @learn_within(ongoing, reading)
    :changed_group(earlier) => {
      // This one reading tells those that ran on from the rest, so the stretch begins after it.
      @blame.allow_new_loss(earlier.clean_flows, reading)
      @blame.learn(reading)
      Stretch.new(@blame)
    }
    :new_group => @learn_within(Stretch.new(@blame, unknown: reading.open_pumps()), reading)
  }

  @previous = Previous { reading, stretch }
}

fn situation(reading: Reading, take previous: Previous?, reported: [Bool]) -> Situation {
  if reading.lone_pump is some(pump) and reported[pump] { return :reported_alone(pump) }
  if reading.running.count(is_running => is_running) <= 1 { return :one_or_none }

  Previous { reading: earlier, stretch } = take previous else return :new_group
  if earlier.running == reading.running {
    return :same_group(take stretch else panic("a group's reading has a stretch"))
  }

  if reading.open_pumps().any(pump => earlier.running[pump]) { return :changed_group(earlier) }
  :new_group
}

// Anything may have happened to a pump that has run since, but wasn't in the previous reading.
fn Estimator.doubt_unwatched(edit self, running: [Bool]) {
  for pump, is_running in running {
    was_watched = @previous is some(previous) and previous.reading.running[pump]
    if is_running and not was_watched { @blame.doubt(pump) }
  }
}

// Returns the stretch, with this reading in it.
fn Estimator.learn_within(edit self, take stretch: Stretch, reading: Reading) -> Stretch {
  @blame = stretch.learn(reading)
  stretch
}

fn Estimator.learn_closely(edit self, pump: Size, reading: Reading) {
  @blame.learn(reading)

  // Readings that are within their noise usually move no estimate, so that of a cleaned pump could
  // stall just short of the all-clear.
  if @blame.clog(pump) - reading.share(pump, reading.noise) < all_clear_share {
    @blame.follow(pump, reading)
  }

  // Earlier readings may have been shared, or be out of date. So the margin has to reach the worst
  // clog that this one allows, which an all-clear then keeps under 25%.
  worst = reading.share(pump, reading.shortfall + reading.noise)
  @blame.widen(pump, worst - @blame.clog(pump), among: [pump])
}
