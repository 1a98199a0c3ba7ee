import ./state { State }
import ./queries
import ./station { usual_designs }

type Code = u8 where it <= 0x27
type Body = List<u8> where it.size <= 16

test "any request is carried out or refused, and none panics" (requests: [(Code, Body)]) {
  var state = State.new(usual_designs)
  for (code, body) in requests {
    // Most requests have one exact size, so try each.
    for size in 0..=body.size {
      match parse_request(code, body[..size]) catch _ { continue } {
        :query(query) => _ = ok_frame(queries.answer(state, query))
        :command(command) => state.apply(command) catch _ {}
      }
    }
  }
}

test "a header gives its body's size, up to 256" {
  expect parse_header([0xA5, 7, 1, 0]) == Header { code: 7, body_size: 256 }
  expect parse_header([0xA5, 7, 1, 1]) fails :bad_frame
}
