// These tests run the real main on a simulated network and clock.
import server/scenarios { checkpoint, send_sigterm, write_bytes }
import ./caller { frame, send, totals }

with scenarios

fn with_server(scenario: fn()) {
  scenarios.run(main, settings: ["--listen", "127.0.0.1:8090"], scenario)
}

// ## Frames and connections

test "a new station has an empty pit" {
  with_server(() => { expect send(0x02) == concat([[0xA5, 0, 0, 48], [0; 48]]) })
}

test "requests may arrive in pieces, or several at once" {
  with_server(() => {
    reply = send(0x02)
    expect write_bytes("panel", [0xA5, 0x02], 1s).bytes().is_empty()
    expect write_bytes("panel", [0, 0, 0xA5, 0x02, 0, 0], 1s).bytes() == reply + reply
  })
}

test "a body of the wrong size is refused, and the connection carries on" {
  with_server(() => {
    expect send(0x02, [(1, 0)]) == frame(3)
    expect totals().inflow == 0
  })
}

test "a bad frame or an unknown request closes the connection, and nothing after it is run" {
  with_server(() => {
    cases: List<(List<u8>, u8)> = [([0x5A, 2, 0, 0], 1), ([0xA5, 2, 1, 1], 1), (frame(0xFF), 2)]
    for index, (bytes, code) in cases {
      reply = write_bytes("stranger-{index}", bytes + frame(0x02), 1s)
      expect reply.bytes() == frame(code)
      expect reply.is_closed()
    }
  })
}

test "a shutdown doesn't wait for an idle caller" {
  with_server(() => {
    _ = totals()
    since = checkpoint()
    send_sigterm()
    expect since.exit_codes() == [0]
    expect checkpoint().at - since.at < 1000
  })
}
