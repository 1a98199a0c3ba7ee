// Tries the clog detector's promises in generated runs.
import random
import ./hydraulics { Percent }
import ./pit { Area }
import ./power { Cut }
import ./pump { Mode }
import ./random_rigs { idle_station, pick, rain_for, rainy_station, steady_station }
import ./rig { Rig }
import ./station { Designs }
import ./weather { Rain, Tide }

// ## Flow that's lost while the same pumps run

fn expect_fair_blame(seed: u32) {
  var rng = random.stream(seed, 0)
  var rig = steady_station(edit rng)
  expect rig.estimates().all(each => each.clog == 0)

  moving = rig.moving_water()
  culprit = pick(edit rng, List.filled_by(moving.size, pump => pump).filter(pump => moving[pump]))
  (step, seconds) = (pick(edit rng, [1, 3, 10, 40, 100]), pick(edit rng, [5, 60, 121, 300]))

  // It grows until the pump is all but blocked, and then shrinks again.
  peak = 100 / step
  for index in 1..=2 * peak {
    clog = step * (peak - (peak - index).abs())
    rig.apply(:set_clog(u8(culprit), clog))
    if not rig.run_steadily(if index == peak { 300 } else { seconds }) { return }
    expect rig.accused().all(pump => pump == culprit)

    // Any two minutes hold a whole reading.
    if seconds > 120 or index == peak {
      for pump, shown in rig.estimates() {
        truth = if pump == culprit { clog } else { 0 }
        expect not moving[pump] or (shown.clog - truth).abs() <= shown.margin + 1
      }
    }
  }
}

test "at any pace, a clog gets no other pump reported, and the margins admit the truth" (
  seed: u32,
) {
  set_time_limit(120s)
  expect_fair_blame(seed)
}

test "the margins admit a clog that goes on growing through a spill" {
  expect_fair_blame(seed: 3_600)
}

// ## All-clears

// Nothing is learned from a run of under ten seconds. Only one pump may have run.
fn Rig.last_run_was_too_short(self) -> Bool {
  log = @log()
  end = log.find_last_where(entry => entry.event is :cut_out(_)) else return false
  start = log[..end].last_where(entry => entry.event is :started(_)) else panic("it had started")
  log[end].time - start.time < 10
}

fn expect_all_clear_after_cleaning(seed: u32) {
  var rng = random.stream(seed, 0)
  var rig = idle_station(edit rng)
  rig.play([:set_clog(0, rng.between(25, 70)), :set_mode(0, :on)])
  rig.apply(rain_for(rig, rig.station().pumps[..1]))
  while not rig.running()[0] { rig.apply(:advance(60)) }

  rig.play([:advance(rng.between(600, 3_600)), :set_clog(0, 0)], hours: 2)
  shown = rig.estimates()[0]
  expect not shown.is_reported or shown.margin >= 15 or rig.last_run_was_too_short()
}

test "a cleaned pump that runs alone is cleared, unless it can't be read closely" (seed: u32) {
  set_time_limit(120s)
  expect_all_clear_after_cleaning(seed)
}

test "a cleaned pump's estimate doesn't stall just over 10%, where the gauges resolve only 13%" {
  expect_all_clear_after_cleaning(seed: 480_371_665)
}

// ## Clean pumps

type Pause = Int where 0 <= it <= 600
type Step = rain(Rain) | tide(Tide) | mode(u8, Mode) | pass(Pause)
type Steps = List<Step> where it.size <= 24

test "a clean pump is never reported, whatever the pumps, the weather and the callers" (
  designs: Designs,
  clog: Percent,
  steps: Steps,
  area: Area,
) {
  var rig = Rig.new(designs, area: each(200, area))
  rig.play([:set_clog(0, clog), :set_rain(:steady(200)), :advance(1_200)])
  for step in steps {
    rig.apply(match step {
      :rain(rain) => :set_rain(rain)
      :tide(tide) => :set_tide(tide)
      :mode(pump, mode) => :set_mode(pump % u8(designs.size), mode)
      :pass(seconds) => :advance(seconds)
    })
  }

  expect rig.accused().all(pump => pump == 0 and clog >= 15)
}

test "however long pumps run, no loss is made up, and none moves to a clean pump" (seed: u32) {
  set_time_limit(120s)
  var rng = random.stream(seed, 0)
  var clean = rainy_station(edit rng)
  var clogged = copy clean
  clogged.apply(:set_clog(0, rng.between(20, 100)))

  clean.play(hours: 36)
  expect clean.accused().is_empty() and clean.estimates().all(each => each.clog == 0)

  clogged.play(hours: 36)
  expect clogged.accused().all(pump => pump == 0)
  expect clogged.reported()[0] == clogged.accused().has(0)
}

test "neither a cut nor a trip is taken for a clog, with clean pumps or beside a real one" (
  seed: u32,
) {
  set_time_limit(120s)
  var rng = random.stream(seed, 0)
  var rig = rainy_station(edit rng)
  clog = pick(edit rng, [0, 40])
  rig.apply(:set_clog(0, clog))

  // These lengths fall on each side of the shortest and the longest time that's read.
  lengths: List<u32> = [1, 9, 10, 11, 59, 60, 61, 300, 900]
  for _ in 0..300 {
    pump = u8(rng.below(rig.station().pumps.size))
    seconds = pick(edit rng, lengths)
    rig.apply(match rng.below(4) {
      0 => :power_cut(Cut { wait: 0, seconds, capacity: rng.below(4), delay: rng.between(1, 15) })
      1 => :trip(pump, seconds)
      else => :reset(pump)
    })

    rig.apply(:advance(pick(edit rng, lengths)))
  }

  expect rig.accused().all(pump => pump == 0 and clog > 0)
  expect clog > 0 or rig.estimates().all(each => each.clog == 0)
}
