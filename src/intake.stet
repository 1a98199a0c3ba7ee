// Keeps the pumps' intakes covered. In a small pit, one second's flow can be more than all the
// water between the cutout and the intakes, so the level alone can't say whether it's safe to run.
import ./hydraulics { Impeller, max_pipe_flow, max_pumps }
import ./pit { Pit }
import ./pump { Pump }
import ./weather { SeaLevel }

const intake_level = 500

// Some of the pumps, by their numbers. It's not a List, since one is made in every second.
pub type Choice = [Bool; max_pumps]

pub const nobody: Choice = [false; max_pumps]

pub spec fn chosen_impellers(pumps: [Pump], chosen: Choice) -> [Impeller] {
  claim result.size <= pumps.size

  last = pumps.last() else return []
  earlier = chosen_impellers(pumps[..pumps.size - 1], chosen)
  if chosen.get(pumps.size - 1) == true { earlier + [last.impeller] } else { earlier }
}

// Whether the chosen pumps can run for a second, even if nothing flows in.
fn is_safe(pumps: [Pump], chosen: Choice, pit: Pit, sea: SeaLevel) -> Bool {
  require pumps.size <= max_pumps
  claim result
    == (pit.stored
        - hydraulics.combined_flow(chosen_impellers(pumps, chosen), max(sea, 5_000) - pit.level())
      >= 500 * pit.area)

  spare = pit.stored - intake_level * pit.area
  if spare >= max_pipe_flow { return true }
  spare >= hydraulics.combined_flow(impellers(pumps, chosen), hydraulics.lift(pit.level(), sea))
}

fn impellers(pumps: [Pump], chosen: Choice) -> List<Impeller> {
  claim result == chosen_impellers(pumps, chosen)

  var found = List<Impeller>()
  for index, pump in pumps {
    invariant found == chosen_impellers(pumps[..index], chosen)

    if chosen[index] { found.push(pump.impeller) }
  }

  found
}

// Whether one more pump could safely join those that are running.
pub fn allows_start(pumps: [Pump], starter: Size, pit: Pit, sea: SeaLevel) -> Bool {
  var chosen = nobody
  for index, pump in pumps { chosen[index] = pump.is_running or index == starter }
  is_safe(pumps, chosen, pit, sea)
}

// Returns which of the pumps that are called can run in the coming second.
pub fn admit(pumps: [Pump], called: Choice, pit: Pit, sea: SeaLevel) -> Choice {
  require pumps.size <= max_pumps
  claim every i in 0..max_pumps { called[i] or not result[i] }
  claim result == nobody or is_safe(pumps, result, pit, sea)
  claim result == called or not is_safe(pumps, called, pit, sea)

  if called == nobody or is_safe(pumps, called, pit, sea) { return called }

  // Running pumps go first, so that none is stopped to make room for a start.
  var admitted = nobody
  for is_running in [true, false] {
    for index, pump in pumps {
      if called[index] and pump.is_running == is_running {
        admitted[index] = true
        if not is_safe(pumps, admitted, pit, sea) { admitted[index] = false }
      }
    }
  }

  admitted
}
