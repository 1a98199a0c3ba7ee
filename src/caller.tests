// A caller for the tests of main. It's written from PROTOCOL.md, and uses none of the server's
// code.
import cursor
import server/scenarios { write_bytes }

// ## Frames

// Encodes numbers, each with its size in bytes.
pub fn encode(fields: [(Int, Int)]) -> List<u8> {
  fields.flat_map(((size, value)) => copy u64(value).be_bytes()[8 - size..])
}

pub fn frame(code: Int, fields: [(Int, Int)] = []) -> List<u8> {
  body = encode(fields)
  encode([(1, 0xA5), (1, code), (2, body.size)]) + body
}

// Sends a request on the named connection, which stays open, and returns the reply's whole frame.
pub fn send(code: Int, fields: [(Int, Int)] = [], connection: Str = "panel") -> List<u8> {
  reply = write_bytes(connection, frame(code, fields), 1s)
  expect not reply.is_closed()  // Otherwise the next write would quietly open another.
  copy reply.bytes()
}

// Sends a query, and splits its reply into rows of numbers that have these sizes.
fn ask_rows(code: Int, sizes: [Int], fields: [(Int, Int)] = []) -> List<List<Int>> {
  reply = send(code, fields)
  expect reply[..4] == encode([(1, 0xA5), (1, 0), (2, reply.size - 4)])

  var body = cursor.new(reply[4..]), rows = List<List<Int>>()
  while not body.is_at_end() {
    rows.push(sizes.map(size => if size == 8 { Int(body.be64()) } else { body.be_uint(size) }))
  }

  rows
}

fn ask(code: Int, sizes: [Int]) -> List<Int> {
  [row] = ask_rows(code, sizes) else panic("the reply has the wrong size")
  row
}

fn flag(byte: Int) -> Bool {
  expect byte is 0 | 1
  byte == 1
}

// Sends a command, which has to be accepted.
fn order(code: Int, fields: [(Int, Int)]) { expect send(code, fields) == frame(0) }

// ## Commands

pub type Mode = auto | on | off

pub fn set_mode(pump: Int, mode: Mode) { order(0x10, [(1, pump), (1, Int(mode))]) }

// Each stage is a start level and a stop level.
pub fn stage_fields(stages: [(Int, Int)]) -> List<(Int, Int)> {
  stages.flat_map(((start, stop)) => [(2, start), (2, stop)])
}

pub fn set_levels(stages: [(Int, Int)]) { order(0x11, stage_fields(stages)) }

pub fn advance(seconds: Int) { order(0x20, [(2, seconds)]) }

pub fn advance_hours(hours: Int) {
  for _ in 0..hours { advance(3_600) }
}

pub fn advance_to(time: Int) {
  seconds = time - status().now
  advance_hours(seconds / 3_600)
  advance(seconds % 3_600)
}

pub fn set_speed(speed: Int) { order(0x21, [(2, speed)]) }

pub fn set_rain(rate: Int) { order(0x22, [(2, rate)]) }

pub fn start_storm(peak: Int, seconds: Int) { order(0x23, [(2, peak), (4, seconds)]) }

pub fn start_showers(seed: Int) { order(0x24, [(4, seed)]) }

pub fn set_tide(low: Int, high: Int, seconds_to_high: Int) {
  order(0x25, [(2, low), (2, high), (4, seconds_to_high)])
}

pub fn hold_sea_at(level: Int) { set_tide(level, level, seconds_to_high: 0) }

pub fn set_clog(pump: Int, percent: Int) { order(0x26, [(1, pump), (1, percent)]) }

pub fn trip(pump: Int, wait: Int) { order(0x27, [(1, pump), (4, wait)]) }

pub fn reset(pump: Int) { order(0x12, [(1, pump)]) }

pub fn cut_power(wait: Int, seconds: Int, carries: Int, delay: Int) {
  order(0x28, [(4, wait), (4, seconds), (1, carries), (2, delay)])
}

// ## Queries

pub fn levels() -> List<(Int, Int)> { ask_rows(0x04, [2, 2]).map(n => (n[0], n[1])) }

// The supply, and the pumps that the generator carries.
pub fn power() -> List<Int> { ask(0x07, [1, 1]) }

pub data Status {
  now: Int,
  level: Int,
  sea: Int,
  rain: Int,
  inflow: Int,
  discharge: Int,
  speed: Int,
}

pub fn status() -> Status {
  n = ask(0x01, [8, 2, 2, 2, 2, 2, 2])
  Status {
    now: n[0],
    level: n[1],
    sea: n[2],
    rain: n[3],
    inflow: n[4],
    discharge: n[5],
    speed: n[6],
  }
}

pub data Totals {
  inflow: Int,
  pumped: Int,
  stored: Int,
  overflowed: Int,
  spills: Int,
  spill_seconds: Int,
}

pub fn totals() -> Totals {
  n = ask(0x02, [8; 6])
  Totals {
    inflow: n[0],
    pumped: n[1],
    stored: n[2],
    overflowed: n[3],
    spills: n[4],
    spill_seconds: n[5],
  }
}

pub data Pump { mode: Mode, is_running: Bool, hold: Int, starts_left: Int, seconds: Int }

pub fn pumps() -> List<Pump> {
  ask_rows(0x03, [1, 1, 1, 1, 8]).map(n => Pump {
    mode: Mode.all[n[0]],
    is_running: flag(n[1]),
    hold: n[2],
    starts_left: n[3],
    seconds: n[4],
  })
}

pub data Estimate { clog: Int, margin: Int, is_reported: Bool }

pub fn estimates() -> List<Estimate> {
  ask_rows(0x06, [1, 1, 1]).map(n => Estimate { clog: n[0], margin: n[1], is_reported: flag(n[2]) })
}

// ## Events

pub table Kind   | code: Int {
  started        | 1
  stopped        | 2
  cut_out        | 3
  starts_used_up | 4
  spill_began    | 5
  spill_ended    | 6
  mode_set       | 7
  levels_set     | 8
  alarm          | 9
  all_clear      | 10
  tripped        | 11
  was_reset      | 12
  supply         | 13
}

pub const no_pump = 255

pub data Event { time: Int, kind: Kind, pump: Int = no_pump, value: Int = 0 }

fn event_rows(after: Int) -> List<List<Int>> { ask_rows(0x05, [8, 8, 1, 1, 8], [(8, after)]) }

pub fn event_numbers(after: Int = 0) -> List<Int> { event_rows(after).map(n => n[0]) }

pub fn events(after: Int = 0) -> List<Event> {
  event_rows(after).map(n => {
    kind = Kind.all.first_where(each => each.code == n[2]) else panic("there's no such event")
    Event { time: n[1], kind, pump: n[3], value: n[4] }
  })
}

pub fn started(time: Int, pump: Int) -> Event { Event { time, kind: :started, pump } }
pub fn stopped(time: Int, pump: Int) -> Event { Event { time, kind: :stopped, pump } }
pub fn starts_used_up(time: Int, pump: Int) -> Event { Event { time, kind: :starts_used_up, pump } }
pub fn first_spill(time: Int) -> Event { Event { time, kind: :spill_began } }
pub fn tripped(time: Int, pump: Int) -> Event { Event { time, kind: :tripped, pump } }
pub fn was_reset(time: Int, pump: Int) -> Event { Event { time, kind: :was_reset, pump } }
pub fn supply(time: Int, code: Int) -> Event { Event { time, kind: :supply, value: code } }
