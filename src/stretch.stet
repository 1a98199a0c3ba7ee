// Follows several pumps for as long as they run together.
//
// Their readings can't show which of them has changed. Learning from each in turn would share out a
// slow loss in small steps, and end up sure of those shares. So each reading is compared with what
// was known when the stretch began, and a loss looks the same however slowly it came.
import ./blame { Blame }
import ./reading { Reading }

// How far a pump's clog may have moved since the stretch began. It never shrinks, even when the
// flow is back as it was, since one pump may have cleared as another clogged.
type Change = unchanged | up_to(share: F64) | unknown

fn Change.widened_to(self, share: F64) -> Change {
  match self {
    :unchanged => :up_to(share)
    :up_to(earlier) => :up_to(max(earlier, share))
    :unknown => :unknown
  }
}

pub type Stretch {
  opening: Blame,  // Its estimates never move.
  changes: List<Change>,
}

// The pumps in `unknown` may be in any state, for the whole of the stretch.
pub fn Stretch.new(opening: Blame, unknown: [Size] = []) -> Stretch {
  var changes = List.filled(opening.pump_count(), Change.unchanged)
  for pump in unknown { changes[pump] = :unknown }
  Stretch { opening, changes }
}

// Returns what's known after this reading.
pub fn Stretch.learn(edit self, reading: Reading) -> Blame {
  pumps = reading.open_pumps()
  @note_changes(pumps, reading)

  var blame = @opening
  if @changes.all(change => change is :unchanged) {
    // Every reading has been as expected, which only narrows the margins.
    blame.learn(reading)
    @opening = blame
  } else {
    @allow_changes(edit blame)
    blame.update(reading)
  }

  @widen_margins(edit blame, pumps, reading)
  blame
}

fn Stretch.note_changes(edit self, pumps: [Size], reading: Reading) {
  match @opening.fit(reading) {
    :as_expected => {}
    :a_little_off => {
      gap = @opening.unexplained(reading).abs()
      for pump in pumps {
        @changes[pump] = @changes[pump].widened_to(reading.share(pump, gap))
      }
    }
    :surprise => for pump in pumps { @changes[pump] = :unknown }
  }
}

fn Stretch.allow_changes(self, edit blame: Blame) {
  for pump, change in @changes {
    match change {
      :unchanged => {}
      :up_to(share) => blame.allow_change(pump, share)
      :unknown => blame.doubt(pump)
    }
  }
}

// Any pump may be the whole cause, even of a loss that the noise hides. Or it may have lost only
// what the others couldn't account for.
fn Stretch.widen_margins(self, edit blame: Blame, pumps: [Size], reading: Reading) {
  unexplained = @opening.unexplained(reading)
  for pump in pumps {
    before = @opening.clog(pump)
    most = min(before + reading.share(pump, unexplained + reading.noise), 1.0)
    least = max(before - @opening.margin(pump), reading.least_clog(pump))
    blame.widen(pump, max(most - blame.clog(pump), blame.clog(pump) - least), among: pumps)
  }
}
