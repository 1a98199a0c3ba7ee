// Frames and requests, as PROTOCOL.md describes them.
import cursor { Cursor }
import ./duty { Stage, Stages }
import ./hydraulics { Percent }
import ./pace { Speed }
import ./pit { Level }
import ./power { Capacity, Cut, Delay }
import ./pump { Mode }
import ./weather { Rain, RainRate, SeaLevel, Storm, StormSeconds, Tide }

// Every frame begins with this byte, which no text protocol does.
pub const marker: u8 = 0xA5
pub const header_size = 4
pub const max_request_size = 256

const ok_code: u8 = 0

// Why a request was refused. The connection is closed if the caller may be speaking some other
// protocol.
pub table Refusal | code: u8 | ends_connection: Bool {
  bad_frame       | 1        | true
  unknown_request | 2        | true
  wrong_size      | 3        | false
  bad_value       | 4        | false
  no_such_pump    | 5        | false
}

pub type Request = query(Query) | command(Command)

pub type Query = status | totals | pumps | levels | events(after: u64) | clogs | power

pub type Command =
  | set_mode(pump: u8, mode: Mode)
  | set_levels(Stages)
  | reset(pump: u8)
  | advance(AdvanceSeconds)
  | set_speed(Speed)
  | set_rain(Rain)
  | set_tide(Tide)
  | set_clog(pump: u8, clog: Percent)
  | trip(pump: u8, wait: u32)
  | power_cut(Cut)

// Other callers wait while time is advanced, so one request covers an hour at most.
pub type AdvanceSeconds = Int where 0 <= it <= 3_600

pub data Header { code: u8, body_size: Int where 0 <= it <= max_request_size }

pub fn parse_header(bytes: [u8]) -> Header {
  [first, code, high, low] = bytes else fail Refusal.bad_frame
  body_size = Int(high) * 256 + low
  if first != marker or body_size > max_request_size { fail Refusal.bad_frame }
  Header { code, body_size }
}

pub fn parse_request(code: u8, body: [u8]) -> Request {
  var fields = cursor.new(body)
  request = read_request(code, edit fields) catch cursor.Error(_) { fail Refusal.wrong_size }
  if not fields.is_at_end() { fail Refusal.wrong_size }
  request
}

fn read_request(code: u8, edit fields: Cursor) -> Request {
  match code {
    0x01 => :query(:status)
    0x02 => :query(:totals)
    0x03 => :query(:pumps)
    0x04 => :query(:levels)
    0x05 => :query(:events(fields.be64()))
    0x06 => :query(:clogs)
    0x07 => :query(:power)
    0x10 => :command(:set_mode(fields.u8(), valid(Mode.all.get(fields.u8()))))
    0x11 => :command(:set_levels(read_stages(edit fields)))
    0x12 => :command(:reset(fields.u8()))
    0x20 => :command(:advance(valid(AdvanceSeconds.of(fields.be16()))))
    0x21 => :command(:set_speed(valid(Speed.of(fields.be16()))))
    0x22 => :command(:set_rain(:steady(valid(RainRate.of(fields.be16())))))
    0x23 => :command(:set_rain(:storm(read_storm(edit fields))))
    0x24 => :command(:set_rain(:showers(fields.be32())))
    0x25 => :command(:set_tide(read_tide(edit fields)))
    0x26 => :command(:set_clog(fields.u8(), valid(Percent.of(fields.u8()))))
    0x27 => :command(:trip(fields.u8(), fields.be32()))
    0x28 => :command(:power_cut(read_cut(edit fields)))
    else => fail Refusal.unknown_request
  }
}

fn valid<T>(take value: T?) -> T { value else fail Refusal.bad_value }

fn read_stages(edit fields: Cursor) -> Stages {
  var stages = List<Stage>()
  while not fields.is_at_end() {
    start = valid(Level.of(fields.be16()))
    stop = valid(Level.of(fields.be16()))
    if stop >= start { fail Refusal.bad_value }
    stages.push(Stage { start, stop })
  }

  valid(Stages.of(stages))
}

fn read_storm(edit fields: Cursor) -> Storm {
  peak = valid(RainRate.of(fields.be16()))
  Storm { peak, seconds: valid(StormSeconds.of(fields.be32())) }
}

fn read_tide(edit fields: Cursor) -> Tide {
  low = valid(SeaLevel.of(fields.be16()))
  high = valid(SeaLevel.of(fields.be16()))
  if low > high { fail Refusal.bad_value }
  Tide { low, high, seconds_to_high: fields.be32() }
}

fn read_cut(edit fields: Cursor) -> Cut {
  wait = fields.be32()
  seconds = fields.be32()
  capacity = valid(Capacity.of(fields.u8()))
  Cut { wait, seconds, capacity, delay: valid(Delay.of(fields.be16())) }
}

pub fn ok_frame(body: [u8]) -> List<u8> { frame(ok_code, body) }

pub fn refusal_frame(refusal: Refusal) -> List<u8> { frame(refusal.code, []) }

fn frame(code: u8, body: [u8]) -> List<u8> {
  concat([[marker, code], u16(body.size).be_bytes(), body])
}
