// The requests that only read. Each returns the body of its reply.
import ./protocol { Query }
import ./state { State }

pub fn answer(state: State, query: Query) -> List<u8> {
  match query {
    :totals => totals(state)
  }
}

fn totals(state: State) -> List<u8> {
  pit = state.pit
  var body = List<u8>()
  for liters in [pit.inflow, pit.pumped, pit.stored, pit.overflowed] { body.put_be64(u64(liters)) }

  body.put_be64(u64(pit.spill_count))
  body.put_be64(u64(pit.spill_seconds))
  body
}
