import ./caller
import ./state { State }
import ./queries
import ./station { usual_designs }

type Code = u8 where it <= 0x29
type Body = List<u8> where it.size <= 16

test "any request is carried out or refused, and none panics" (requests: [(Code, Body)]) {
  var state = State.new(usual_designs)
  for (code, body) in requests {
    // Most requests have one exact size, so try each.
    for size in 0..=body.size {
      match parse_request(code, body[..size]) catch _ { continue } {
        :query(query) => _ = ok_frame(queries.answer(state, query))
        :command(command) => state.apply(command) catch _ {}
      }
    }
  }
}

test "a header gives its body's size, up to 256" {
  expect parse_header([0xA5, 7, 1, 0]) == Header { code: 7, body_size: 256 }
  expect parse_header([0xA5, 7, 1, 1]) fails :bad_frame
}

// A request's code and fields, as PROTOCOL.md gives them.
fn layout(request: Request) -> (u8, List<(Int, Int)>) {
  match request {
    :query(:status) => (0x01, [])
    :query(:totals) => (0x02, [])
    :query(:pumps) => (0x03, [])
    :query(:levels) => (0x04, [])
    :query(:events(after)) => (0x05, [(4, Int(after >> 32)), (4, Int(after & 0xFFFF_FFFF))])
    :query(:clogs) => (0x06, [])
    :query(:power) => (0x07, [])
    :command(:set_mode(pump, :auto)) => (0x10, [(1, pump), (1, 0)])
    :command(:set_mode(pump, :on)) => (0x10, [(1, pump), (1, 1)])
    :command(:set_mode(pump, :off)) => (0x10, [(1, pump), (1, 2)])
    :command(:set_levels(stages)) =>
      (0x11, caller.stage_fields(stages.map(stage => (stage.start, stage.stop))))
    :command(:reset(pump)) => (0x12, [(1, pump)])
    :command(:advance(seconds)) => (0x20, [(2, seconds)])
    :command(:set_speed(speed)) => (0x21, [(2, speed)])
    :command(:set_rain(:steady(rate))) => (0x22, [(2, rate)])
    :command(:set_rain(:storm(storm))) => (0x23, [(2, storm.peak), (4, storm.seconds)])
    :command(:set_rain(:showers(seed))) => (0x24, [(4, seed)])
    :command(:set_tide(tide)) => (0x25, [(2, tide.low), (2, tide.high), (4, tide.seconds_to_high)])
    :command(:set_clog(pump, clog)) => (0x26, [(1, pump), (1, clog)])
    :command(:trip(pump, wait)) => (0x27, [(1, pump), (4, wait)])
    :command(:power_cut(cut)) =>
      (0x28, [(4, cut.wait), (4, cut.seconds), (1, cut.capacity), (2, cut.delay)])
  }
}

fn expect_reads_back(request: Request) {
  (code, fields) = layout(request)
  body = caller.encode(fields)
  expect parse_request(code, body) == request
  expect parse_request(code, body + [0]) fails :wrong_size
  if not body.is_empty() {
    expect parse_request(code, body[..body.size - 1]) fails :wrong_size
  }
}

test "any request is read as it was meant, but not with a byte more or less" (request: Request) {
  expect_reads_back(request)
}

test "so is one with values at the ends of their ranges" {
  most = u32.max_value()
  commands: List<Command> = [
    :set_mode(255, :off),
    :set_levels([Stage { start: 1, stop: 0 }, Stage { start: 5_000, stop: 4_999 }]),
    :advance(0),
    :advance(3_600),
    :set_speed(3_600),
    :set_rain(:steady(5_000)),
    :set_rain(:storm(Storm { peak: 0, seconds: 1 })),
    :set_rain(:storm(Storm { peak: 5_000, seconds: most })),
    :set_rain(:showers(most)),
    :set_tide(Tide { low: 0, high: 20_000, seconds_to_high: most }),
    :set_tide(Tide { low: 20_000, high: 20_000, seconds_to_high: 0 }),
    :set_clog(255, 100),
    :trip(255, most),
    :reset(255),
    :power_cut(Cut { wait: 0, seconds: 0, capacity: 0, delay: 1 }),
    :power_cut(Cut { wait: most, seconds: most, capacity: 8, delay: 65_535 }),
  ]
  for command in commands { expect_reads_back(:command(command)) }
  expect_reads_back(:query(:events(u64.max_value())))
}

test "every other code is unknown" {
  for code in 0..256 {
    if not (code is 0x01..=0x07 | 0x10..=0x12 | 0x20..=0x28) {
      expect parse_request(u8(code), []) fails :unknown_request
    }
  }
}
