// The requests that only read. Each returns the body of its reply.
import ./protocol { Query }
import ./state { State }

pub fn answer(state: State, query: Query) -> List<u8> {
  match query {
    :status => status(state)
    :totals => totals(state)
  }
}

fn status(state: State) -> List<u8> {
  var body = List<u8>()
  body.put_be64(u64(state.now))
  body.put_be16(u16(state.pit.level()))
  body.put_be16(u16(state.weather.sea_level()))
  body.put_be16(u16(state.weather.rain_rate()))
  body.put_be16(u16(state.inflow))
  body
}

fn totals(state: State) -> List<u8> {
  pit = state.pit
  var body = List<u8>()
  for liters in [pit.inflow, pit.pumped, pit.stored, pit.overflowed] { body.put_be64(u64(liters)) }

  body.put_be64(u64(pit.spill_count))
  body.put_be64(u64(pit.spill_seconds))
  body
}
