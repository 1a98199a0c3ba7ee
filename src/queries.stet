// The requests that only read. Each returns the body of its reply.
import ./clogs { Detector }
import ./events { Event, EventLog }
import ./pit { Pit }
import ./power { Supply }
import ./protocol { Query }
import ./state { State }
import ./station { Station }
import ./weather { SeaLevel }

const events_per_page = 1_000
const no_pump = 255

pub fn answer(state: State, query: Query) -> List<u8> {
  match query {
    :status => status(state)
    :totals => totals(state.station.pit)
    :pumps => pumps(state.station, state.weather.sea_level())
    :levels => levels(state.station)
    :events(after) => page_of_events(state.log, after)
    :clogs => estimates(state.detector)
    :power => power_supply(state.station.power.supply)
  }
}

// The number that a caller reads from those bytes of a reply.
spec fn number_at(body: [u8], at: Int, size: Int) -> Int {
  if 0 <= at <= at + size <= body.size { big_endian(body[at..at + size]) } else { -1 }
}

fn status(state: State) -> List<u8> {
  claim result.size == 20 and number_at(result, 0, 8) == state.station.now
  claim number_at(result, 8, 2) == state.station.pit.level()
  claim number_at(result, 10, 2) == state.weather.sea_level()
  claim number_at(result, 12, 2) == state.weather.rain_rate()
  claim number_at(result, 14, 2) == state.station.inflow
  claim number_at(result, 16, 2) == state.station.discharge
  claim number_at(result, 18, 2) == state.pace.speed

  var body = List<u8>()
  body.put_be64(u64(state.station.now))
  body.put_be16(u16(state.station.pit.level()))
  body.put_be16(u16(state.weather.sea_level()))
  body.put_be16(u16(state.weather.rain_rate()))
  body.put_be16(u16(state.station.inflow))
  body.put_be16(u16(state.station.discharge))
  body.put_be16(u16(state.pace.speed))
  body
}

fn totals(pit: Pit) -> List<u8> {
  claim result.size == 48
  claim number_at(result, 0, 8) == pit.inflow
    and number_at(result, 8, 8) == pit.pumped
    and number_at(result, 16, 8) == pit.stored
    and number_at(result, 24, 8) == pit.overflowed

  // **Balance.** It holds of the very bytes that a caller is sent.
  claim number_at(result, 0, 8)
    == number_at(result, 8, 8) + number_at(result, 16, 8) + number_at(result, 24, 8)

  var body = List<u8>()
  for liters in [pit.inflow, pit.pumped, pit.stored, pit.overflowed] { body.put_be64(u64(liters)) }

  body.put_be64(u64(pit.spill_count))
  body.put_be64(u64(pit.spill_seconds))
  body
}

fn pumps(station: Station, sea: SeaLevel) -> List<u8> {
  var body = List<u8>()
  for index, pump in station.pumps {
    body.push(u8(Int(pump.mode)))
    body.push(if pump.is_running { 1 } else { 0 })
    body.push(match station.hold(index, sea) {
      none => 0
      some(:low_water) => 1
      some(:no_starts_left) => 2
      some(:tripped) => 3
      some(:no_power) => 4
    })

    body.push(u8(pump.starts.left(station.now)))
    body.put_be64(u64(pump.running_seconds))
  }

  body
}

fn levels(station: Station) -> List<u8> {
  var body = List<u8>()
  for stage in station.stages {
    body.put_be16(u16(stage.start))
    body.put_be16(u16(stage.stop))
  }

  body
}

fn page_of_events(log: EventLog, after: u64) -> List<u8> {
  var body = List<u8>()
  for entry in log.after(after, events_per_page) {
    (kind, pump, value) = event_fields(entry.event)
    body.put_be64(u64(entry.number))
    body.put_be64(u64(entry.time))
    body.push(kind)
    body.push(u8(pump))
    body.put_be64(u64(value))
  }

  body
}

// Returns the kind, the pump and the value.
fn event_fields(event: Event) -> (u8, Int, Int) {
  match event {
    :started(pump) => (1, pump, 0)
    :stopped(pump) => (2, pump, 0)
    :cut_out(pump) => (3, pump, 0)
    :starts_used_up(pump) => (4, pump, 0)
    :spill_began(overflowed) => (5, no_pump, overflowed)
    :spill_ended(overflowed) => (6, no_pump, overflowed)
    :mode_set(pump, mode) => (7, pump, Int(mode))
    :levels_set => (8, no_pump, 0)
    :clog_found(pump, estimate) => (9, pump, estimate)
    :clog_cleared(pump, estimate) => (10, pump, estimate)
    :tripped(pump) => (11, pump, 0)
    :reset(pump) => (12, pump, 0)
    :supply_changed(source) => (13, no_pump, Int(source))
  }
}

fn estimates(detector: Detector) -> List<u8> {
  var body = List<u8>()
  for estimate in detector.estimates() {
    body.push(u8(estimate.clog))
    body.push(u8(estimate.margin))
    body.push(if estimate.is_reported { 1 } else { 0 })
  }

  body
}

fn power_supply(supply: Supply) -> List<u8> { [u8(Int(supply.source)), u8(supply.capacity)] }

// A caller can't mistake one event for another: no two are sent as the same kind, pump and value.
pub proof fn events_differ_on_the_wire(one: Event, other: Event) {
  claim if event_fields(one) == event_fields(other) { one == other }
}
