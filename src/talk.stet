// Handles one connection: it reads each frame, carries out its request, and sends the reply.
import net
import shared_state
import tasks
import server/listener
import ./protocol { Refusal, Request }
import ./queries
import ./state { Shared }

pub const options: listener.Options = listener.Options {
  idle_timeout: 1h,  // An operator's panel may be quiet for a long time.
  request_read_timeout: 30s,
  shutdown_timeout: 4s,
  files_per_connection: 0,
  memory_per_connection: 128 << 10,  // For pages of events that are waiting to be sent.
  limits: tasks.Limits { cpu: :per_slice(10s), memory: 2 << 20 },
}

pub fn handle_connection(edit connection: listener.Connection) {
  loop {
    connection.mark_idle()  // A shutdown doesn't wait for a connection that is between requests.
    body = carry_out(receive_request(edit connection)) catch Refusal(refusal) {
      connection.send(protocol.refusal_frame(refusal))
      if refusal.ends_connection { return }
      continue
    }

    connection.send(protocol.ok_frame(body))
  }
}

fn receive_request(edit connection: listener.Connection) -> Request {
  header = protocol.parse_header(connection.read_exact(protocol.header_size))
  protocol.parse_request(header.code, connection.read_exact(header.body_size))
}

// Returns the body of the reply.
fn carry_out(request: Request) -> List<u8> {
  match request {
    :query(query) => shared_state.read(Shared, state => queries.answer(state, query))
    :command(command) => {
      shared_state.change(Shared, (state, _) => state.apply(command))
      []
    }
  }
}

// The protocol has no message for the end of a connection.
pub fn send_goodbye(_socket: net.Conn, _reason: listener.EndReason) {}
