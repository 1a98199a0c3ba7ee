// Keeps the pumps' intakes covered. In a small pit, one second's flow can be more than all the
// water between the cutout and the intakes, so the level alone can't say whether it's safe to run.
import ./hydraulics { Impeller, max_pipe_flow }
import ./pit { Pit }
import ./pump { Pump }
import ./weather { SeaLevel }

const intake_level = 500

// Whether the chosen pumps can run for a second, even if nothing flows in.
fn is_safe(pumps: [Pump], chosen: [Bool], pit: Pit, sea: SeaLevel) -> Bool {
  spare = pit.stored - intake_level * pit.area
  spare >= max_pipe_flow
    or spare
      >= hydraulics.combined_flow(impellers(pumps, chosen), hydraulics.lift(pit.level(), sea))
}

fn impellers(pumps: [Pump], chosen: [Bool]) -> List<Impeller> {
  var found = List<Impeller>()
  for index, pump in pumps {
    if chosen[index] { found.push(pump.impeller) }
  }

  found
}

// Whether the pump at this index could safely join those that are running.
pub fn allows_start(pumps: [Pump], index: Size, pit: Pit, sea: SeaLevel) -> Bool {
  is_safe(pumps, List.filled_by(pumps.size, i => i == index or pumps[i].is_running), pit, sea)
}

// Returns which of the pumps that are called can run in the coming second.
pub fn admit(pumps: [Pump], called: [Bool], pit: Pit, sea: SeaLevel) -> List<Bool> {
  require called.size == pumps.size

  if is_safe(pumps, called, pit, sea) { return copy called }

  // Running pumps go first, so that none is stopped to make room for a start.
  var admitted = List.filled(pumps.size, false)
  for is_running in [true, false] {
    for index, pump in pumps {
      if called[index] and pump.is_running == is_running {
        admitted[index] = true
        if not is_safe(pumps, admitted, pit, sea) { admitted[index] = false }
      }
    }
  }

  admitted
}
