// Follows several pumps for as long as they run together.
//
// Their readings can't show which of them has changed. Learning from each in turn would share out a
// slow loss in small steps, and end up sure of those shares. So each reading is compared with what
// was known when the stretch began, and a loss looks the same however slowly it came.
import ./blame { Blame }
import ./reading { Reading }

pub type Stretch {
  opening: Blame,      // Its estimates never move.
  changes: List<F64>,  // The most that each pump's clog may have changed by since then.
}

pub fn Stretch.new(opening: Blame) -> Stretch {
  Stretch { opening, changes: List.filled(opening.pump_count(), 0.0) }
}

// For the rest of the stretch, those pumps may be in any state.
pub fn Stretch.doubt(edit self, pumps: [Size]) {
  for pump in pumps { @changes[pump] = 1.0 }
}

// Returns what's known after this reading.
pub fn Stretch.learn(edit self, reading: Reading) -> Blame {
  pumps = reading.open_pumps()
  unexplained = @opening.unexplained(reading)
  change = reading.beyond_noise(unexplained)

  // Doubt stays when the flow is back as it was, since one pump may have cleared as another
  // clogged.
  if @opening.is_surprise(reading) { @doubt(pumps) }
  for pump in pumps {
    @changes[pump] = max(@changes[pump], reading.share(pump, change.abs()))
  }

  var blame = @opening
  if @changes.any(share => share > 0.0) {
    for pump, share in @changes { blame.allow_change(pump, share) }
    blame.update(reading, change)
  } else {
    // Every reading has been as expected, which only narrows the margins.
    blame.learn(reading)
    @opening = blame
  }

  // Any pump may be the whole cause, even of a loss that the noise hides. Or it may have lost only
  // what the others couldn't account for.
  for pump in pumps {
    before = @opening.clog(pump)
    most = min(before + reading.share(pump, unexplained + reading.noise), 1.0)
    least = max(before - @opening.margin(pump), reading.least_clog(pump))
    blame.widen(pump, max(most - blame.clog(pump), blame.clog(pump) - least), among: pumps)
  }

  blame
}
