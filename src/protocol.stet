// Frames and requests, as PROTOCOL.md describes them.
import cursor { Cursor }

// Every frame begins with this byte, which no text protocol does.
pub const marker: u8 = 0xA5
pub const header_size = 4
pub const max_request_size = 256

const ok_code: u8 = 0

// Why a request was refused. The connection is closed if the caller may be speaking some other
// protocol.
pub table Refusal | code: u8 | ends_connection: Bool {
  bad_frame       | 1        | true
  unknown_request | 2        | true
  wrong_size      | 3        | false
}

pub type Request = query(Query)

pub type Query = totals

pub data Header { code: u8, body_size: Int where 0 <= it <= max_request_size }

pub fn parse_header(bytes: [u8]) -> Header {
  [first, code, high, low] = bytes else fail Refusal.bad_frame
  body_size = Int(high) * 256 + low
  if first != marker or body_size > max_request_size { fail Refusal.bad_frame }
  Header { code, body_size }
}

pub fn parse_request(code: u8, body: [u8]) -> Request {
  var fields = cursor.new(body)
  request = read_request(code, edit fields)
  if not fields.is_at_end() { fail Refusal.wrong_size }
  request
}

fn read_request(code: u8, edit _fields: Cursor) -> Request {
  match code {
    0x02 => :query(:totals)
    else => fail Refusal.unknown_request
  }
}

pub fn ok_frame(body: [u8]) -> List<u8> { frame(ok_code, body) }

pub fn refusal_frame(refusal: Refusal) -> List<u8> { frame(refusal.code, []) }

fn frame(code: u8, body: [u8]) -> List<u8> {
  concat([[marker, code], u16(body.size).be_bytes(), body])
}
