// Decides which pumps are reported as clogged. A pump stays reported from its alarm until its
// all-clear, whatever its estimate shows in between.
import ./blame { Blame, nearest_percent }
import ./events { Event }

const alarm_share = 0.15  // A pump is reported once it has surely lost this share of its flow.

// It stays reported until a run alone leaves its estimate under this share, with a margin no wider
// than this.
pub const all_clear_share = 0.10
const all_clear_margin = 0.15

pub type Alarms { pub readonly reported: List<Bool> }

pub fn Alarms.new(pump_count: Size) -> Alarms {
  Alarms { reported: List.filled(pump_count, false) }
}

// Returns the alarms and all-clears that are due after a reading, in which `lone_pump` ran alone.
pub fn Alarms.judge(edit self, blame: Blame, lone_pump: Size?) -> List<Event> {
  claim @reported.size == old @reported.size and every pump, reported in @reported {
    reported
      == is_reported((old @reported)[pump], lone_pump == pump, blame.clog(pump), blame.margin(pump))
  }

  var events = List<Event>()
  for pump, edit reported in @reported {
    clog = blame.clog(pump)
    was_reported = reported
    reported = is_reported(was_reported, lone_pump == pump, clog, blame.margin(pump))
    if reported and not was_reported {
      events.push(:clog_found(pump, nearest_percent(clog)))
    } else if was_reported and not reported {
      events.push(:clog_cleared(pump, nearest_percent(clog)))
    }
  }

  events
}

pub fn is_reported(was_reported: Bool, ran_alone: Bool, clog: F64, margin: F64) -> Bool {
  // **Alarms.** One is raised exactly when the loss is surely 15%, and cleared exactly when a run
  // alone leaves an estimate under 10% and a margin of at most 15.
  claim if not was_reported { result == (clog - margin >= 0.15) }
  claim if was_reported { result != (ran_alone and clog < 0.10 and margin <= 0.15) }

  if was_reported {
    not (ran_alone and clog < all_clear_share and margin <= all_clear_margin)
  } else {
    clog - margin >= alarm_share
  }
}
