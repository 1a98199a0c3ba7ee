// Draws stations and commands for the clog detector's tests. Some tests keep a seed that once found
// a bug, so the order of the draws matters.
import random { Rng }
import ./hydraulics
import ./protocol { Command }
import ./pump { Design, Mode, Pump }
import ./rig { design, Rig, still_sea }
import ./station { Designs }
import ./weather { Tide }

pub fn pick<T: Copy>(edit rng: Rng, choices: [T]) -> T { choices[rng.below(choices.size)] }

// The rain that would keep the pit half full, with those pumps running.
pub fn rain_for(rig: Rig, pumps: [Pump]) -> Command {
  lift = hydraulics.lift(2_500, rig.sea())
  :set_rain(:steady(hydraulics.combined_flow(pumps.map(each => each.impeller), lift) / 5))
}

// ## Stations

type Kind =
  | varied  // Up to eight pumps, equal or very unequal, with plenty of starts, in any pit.
  | likely  // Up to five unequal pumps of a likely size, in the usual pit half of the time.

fn draw_designs(edit rng: Rng, kind: Kind) -> Designs {
  match kind {
    :varied => {
      are_equal = pick(edit rng, [true, false])
      List.filled_by(pick(edit rng, [2, 2, 3, 4, 5, 8]), _ => {
        shutoff = if are_equal { 12_000 } else { rng.between(9_000, 16_000) }
        free_flow = if are_equal { 850 } else { pick(edit rng, [60, 200, 400, 850, 2_000]) }
        Design { ..design(shutoff, free_flow), starts_per_hour: 255 }
      })
    }
    :likely => List.filled_by(
      rng.between(2, 5),
      _ => design(rng.between(6_000, 20_000), rng.between(200, 2_000)),
    )
  }
}

// Draws the pumps, the pit and the tide.
fn draw_station(edit rng: Rng, kind: Kind) -> Rig {
  designs = draw_designs(edit rng, kind)
  area = match kind {
    :varied => pick(edit rng, [200, 1_000, rng.between(2, 1_000), 2])
    :likely => pick(edit rng, [200, 200, 200, rng.between(2, 24), rng.between(25, 1_000), 1_000])
  }

  (low, rise) = match kind {
    :varied => (rng.between(5_000, 8_000), pick(edit rng, [0, 2_000]))
    :likely => (rng.between(5_000, 10_000), rng.between(0, 4_000))
  }

  var rig = Rig.new(designs, area)
  rig.apply(:set_tide(Tide { low, high: low + rise, seconds_to_high: u32(rng.below(44_712)) }))
  rig
}

// Every pump is switched off, for the test to work by hand.
pub fn idle_station(edit rng: Rng) -> Rig {
  var rig = draw_station(edit rng, :varied)
  rig.switch_all(:off)
  rig
}

// Steady rain keeps the same pumps running for hours, in automatic or all by hand.
pub fn rainy_station(edit rng: Rng) -> Rig {
  var rig = draw_station(edit rng, :likely)
  rig.apply(:set_rain(:steady(rng.between(100, 400))))
  if pick(edit rng, [true, false]) { rig.switch_all(:on) }
  rig
}

// Clean pumps, started together or apart, that have all been read. The last may have just stopped.
pub fn steady_station(edit rng: Rng) -> Rig {
  loop {
    var rig = idle_station(edit rng)
    count = rig.station().pumps.size
    kept = max(count - rng.below(2), 2)
    rig.apply(rain_for(rig, rig.station().pumps[..kept]))
    while rig.level() < 2_500 { rig.apply(:advance(60)) }
    for pump in 0..count {
      rig.play([:set_mode(u8(pump), :on), :advance(pick(edit rng, [0, 15, 200]))])
    }

    rig.apply(:advance(rng.between(0, 3_600)))
    if not rig.run_steadily(61) { continue }

    moving = rig.moving_water()
    if kept < count { rig.apply(:set_mode(u8(kept), :off)) }
    rig.apply(:advance(1))
    if moving[..kept].count(each => each) > 1 and rig.moving_water()[..kept] == moving[..kept] {
      return rig
    }
  }
}

// ## Commands

// Clogs come and go, often just as pumps start and stop, with spills and seas that stop the pumps.
pub fn hectic_commands(edit rng: Rng, rig: Rig) -> List<Command> {
  count = rig.station().pumps.size
  pump = rng.below(count)
  match rng.below(10) {
    0 => [rain_for(rig, rig.station().pumps[pump..])]
    1 => [still_sea(pick(edit rng, [5_000, 5_000, 8_000, rng.between(5_000, 20_000), 20_000]))]
    2 | 3 =>
      List.filled_by(count, each => :set_mode(u8(each), if each == pump { :on } else { :off }))
    4 | 5 | 6 => [:set_mode(u8(pump), pick(edit rng, [Mode.on, :on, :auto, :off]))]
    else => [:set_clog(u8(pump), pick(edit rng, [0, 0, 0, 10, 25, 25, 40, 100]))]
  }
}
