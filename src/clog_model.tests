// Checks what the clog detector shows in every second, against a plain model of its rules. The
// model shares no code or constant with the detector.
import random
import ./clogs { Estimate }
import ./hydraulics { Percent }
import ./pump { Design }
import ./random_rigs { hectic_commands, idle_station, pick, rain_for, rainy_station }
import ./rig { design, Rig, still_sea }
import ./station { usual_designs }

// ## Alarms and the numbers that callers are shown

// Plays each pause and then its clog, a second at a time. An alarm or an all-clear has to be borne
// out by the estimate that's shown then, to within the 1% that rounding two numbers can cost.
fn expect_alarms_match_estimates(take rig: Rig, clogs: [(Int, u8, Percent)]) {
  for (seconds, target, clog) in clogs {
    for _ in 0..seconds {
      before = rig.reported()
      rig.apply(:advance(1))
      for pump, shown in rig.estimates() {
        if shown.is_reported == before[pump] { continue }

        // A spill that has just begun hides the margin that the reading left.
        margin = if rig.is_spilling() and rig.running()[pump] { 0 } else { shown.margin }

        expect if shown.is_reported {
          shown.clog - margin >= 14
        } else {
          shown.clog <= 10 and margin <= 15
        }
      }
    }

    rig.apply(:set_clog(target, clog))
  }
}

test "no alarm is raised for an estimate of 100% give or take 87" {
  var rig = Rig.new(usual_designs)
  rig.play([still_sea(8_431), :set_rain(:steady(188))])
  clogs: List<(Int, u8, Percent)> = [
    (1_299, 0, 100),
    (716, 3, 100),
    (620, 2, 100),
    (552, 1, 100),
    (860, 0, 30),
  ]
  expect_alarms_match_estimates(rig, clogs)
}

test "no all-clear is given for an estimate of 0% give or take 27" {
  var rig = Rig.new([
    Design { ..design(13_840, 454), starts_per_hour: 4 },
    Design { ..design(15_212, 1_558), starts_per_hour: 5 },
  ])

  rig.play([still_sea(5_836), :set_rain(:steady(97))])
  clogs: List<(Int, u8, Percent)> = [
    (1_287, 0, 100),
    (712, 1, 60),
    (363, 1, 100),
    (412, 1, 0),
    (223, 0, 0),
    (527, 0, 30),
  ]
  expect_alarms_match_estimates(rig, clogs)
}

test "alarms match the estimates that are shown, as clogs come and go" (seed: u32) {
  set_time_limit(120s)
  var rng = random.stream(seed, 0)
  rig = rainy_station(edit rng)
  clogs: List<(Int, u8, Percent)> = List.filled_by(
    100,
    _ => (
      rng.between(60, 900),
      u8(rng.below(rig.station().pumps.size)),
      pick(edit rng, [0, 0, 30, 60, 100]),
    ),
  )
  expect_alarms_match_estimates(rig, clogs)
}

// ## What each second may change

// Seconds in a row in which the same pumps ran, and nothing spilled.
type Run {
  running: List<Bool>,
  seconds: Int = 0,
  least_clog: Int = 100,  // Of any of them, in any of those seconds.
  could_move_water: Bool = false,
}

// Works out from NOTES.md when pumps are read, and checks every second against that.
type Watcher { run: Run, unread_since_spill: List<Bool> }

fn Watcher.play_second(edit self, edit rig: Rig) {
  before = rig.estimates()
  lift = hydraulics.lift(rig.level(), rig.sea())
  rig.apply(:advance(1))
  (running, is_spilling) = (rig.running(), rig.is_spilling())
  has_ended = @run.seconds == 60 or @run.running != running or is_spilling
  is_read = has_ended and @run.seconds >= 10

  for pump, shown in rig.estimates() {
    if is_read and @run.running[pump] { @unread_since_spill[pump] = false }
    if is_spilling and running[pump] { @unread_since_spill[pump] = true }

    if @unread_since_spill[pump] {
      expect shown.margin == 100
      expect is_read or shown == Estimate { ..before[pump], margin: 100 }
    } else {
      expect is_read or shown == before[pump]
    }

    // The numbers that are shown are rounded, so 10 and 15 can go either way.
    is_read_alone = is_read and @run.running[pump] and @run.running.count(each => each) == 1
    if before[pump].is_reported and not shown.is_reported {
      expect is_read_alone and @run.could_move_water
      expect @run.least_clog < 25
      expect shown.clog <= 10 and (shown.margin <= 15 or @unread_since_spill[pump])
    } else if shown.is_reported and is_read_alone and @run.could_move_water {
      expect shown.clog >= 10 or shown.margin >= 15
    }
  }

  if has_ended { @run = Run { running } }
  if is_spilling { return }

  @run.seconds += 1
  for each in rig.station().pumps {
    if not each.is_running { continue }
    @run.least_clog = min(@run.least_clog, each.impeller.clog)
    if lift < each.impeller.curve.shutoff { @run.could_move_water = true }
  }
}

test "in a hectic run, spills and all-clears keep to their rules" (seed: u32) {
  set_time_limit(120s)
  var rng = random.stream(seed, 0)
  var rig = idle_station(edit rng)
  rig.apply(rain_for(rig, rig.station().pumps))
  while rig.level() < 2_500 { rig.apply(:advance(60)) }

  nobody = rig.running()
  var watcher = Watcher { run: Run { running: nobody }, unread_since_spill: nobody }
  for _ in 0..300 {
    rig.play(hectic_commands(edit rng, rig))
    for _ in 0..pick(edit rng, [0, 0, 9, 10, 61, 130, 300]) { watcher.play_second(edit rig) }
  }
}
