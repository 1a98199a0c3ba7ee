// What has happened at the station, in a numbered log that each caller reads at its own pace.
import shared_state { Queue, Visitor }
import ./hydraulics { Percent }
import ./power { Source }
import ./pump { Mode, Pump, is_low_water }
import ./station { Station }
import ./weather { Second }

pub const max_kept = 100_000

pub type Event =
  | started(pump: Size)
  | stopped(pump: Size)
  | cut_out(pump: Size)
  | starts_used_up(pump: Size)
  | spill_began(overflowed: Int)  // The total before this spill.
  | spill_ended(overflowed: Int)  // The total after it.
  | mode_set(pump: Size, mode: Mode)
  | levels_set
  | clog_found(pump: Size, estimate: Percent)
  | clog_cleared(pump: Size, estimate: Percent)
  | tripped(pump: Size)
  | reset(pump: Size)
  | supply_changed(Source)

// Returns what happened in one second, given the station on each side of it.
pub fn between(before: Station, after: Station) -> List<Event> {
  require before.pumps.size == after.pumps.size

  // Every start and stop is told, and none is made up. It's a cut-out exactly if the water was low,
  // or the pump was held back.
  claim every i in 0..after.pumps.size {
    result.has(:started(i)) == (after.pumps[i].is_running and not before.pumps[i].is_running)
      and result.has(:stopped(i))
        == (has_stopped(before, after, i) and not lacked_water(before, after.pumps[i]))
      and result.has(:cut_out(i))
        == (has_stopped(before, after, i) and lacked_water(before, after.pumps[i]))
  }

  var events = List<Event>()
  source = after.power.supply.source
  if source != before.power.supply.source { events.push(:supply_changed(source)) }

  for index, pump in after.pumps {
    if pump.is_tripped and not before.pumps[index].is_tripped { events.push(:tripped(index)) }
  }

  for index, pump in after.pumps {
    invariant every i in 0..after.pumps.size {
      events.has(:started(i))
          == (i < index and after.pumps[i].is_running and not before.pumps[i].is_running)
        and events.has(:stopped(i))
          == (i < index
            and has_stopped(before, after, i)
            and not lacked_water(before, after.pumps[i]))
        and events.has(:cut_out(i))
          == (i < index and has_stopped(before, after, i) and lacked_water(before, after.pumps[i]))
    }

    was_running = before.pumps[index].is_running
    if pump.is_running and not was_running {
      events.push(:started(index))
      if not pump.starts.has_room(before.now) { events.push(:starts_used_up(index)) }
    } else if was_running and not pump.is_running {
      is_cut_out = is_low_water(before.pit.level()) or pump.is_held_back
      events.push(if is_cut_out { :cut_out(index) } else { :stopped(index) })
    }
  }

  if after.pit.is_spilling and not before.pit.is_spilling {
    events.push(:spill_began(before.pit.overflowed))
  } else if before.pit.is_spilling and not after.pit.is_spilling {
    events.push(:spill_ended(after.pit.overflowed))
  }

  events
}

spec fn has_stopped(before: Station, after: Station, index: Int) -> Bool {
  before.pumps.get(index) is some(was)
    and was.is_running
    and after.pumps.get(index) is some(now)
    and not now.is_running
}

spec fn lacked_water(before: Station, pump: Pump) -> Bool {
  before.pit.level() < 700 or pump.is_held_back
}

// Entries are numbered from 1 with no gaps, so a caller can tell if it has missed some.
pub data Entry { number: Size, time: Second, event: Event }

pub type EventLog { entries: Queue<Entry> = Queue(), dropped: Size = 0 }

pub fn EventLog.new() -> EventLog { EventLog {} }

pub fn EventLog.visit(edit self, edit visitor: Visitor) { @entries.visit(edit visitor) }

pub fn EventLog.add(edit self, time: Second, event: Event) {
  @entries.push_back(Entry { number: @dropped + @entries.size() + 1, time, event })
  if @entries.size() > max_kept {
    @entries.pop_front()
    @dropped += 1
  }
}

// Returns the oldest entries that are still kept and have a higher number than `seen`.
pub fn EventLog.after(self, seen: u64, limit: Size) -> List<Entry> {
  if seen >= @dropped + @entries.size() { return [] }
  first = max(Int(seen) - @dropped, 0)
  count = min(@entries.size() - first, limit)
  List.filled_by(count, index => @entries.get(first + index) else panic("it's within the queue"))
}
