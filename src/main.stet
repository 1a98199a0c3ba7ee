// pump-station --listen HOST:PORT [--speed N]
//
// Plays a stormwater pump station for a control room. PROTOCOL.md lists the requests.
import cli
import net
import shared_state
import tasks
import server/listener
import ./pace { Speed }
import ./state { Shared }
import ./station
import ./talk

data Options is cli.Cli {
  listen: net.Address,  // where callers connect
  speed: Speed = 1,     // simulated seconds for each real one, or 0 to start paused
}

fn keep_time() {
  var last = Clock.monotonic()
  while tasks.sleep(100ms) is :woke {
    now = Clock.monotonic()
    shared_state.change(Shared, (state, _) => state.pass_real_time(now - last))
    last = now
  }
}

// The exit code is 2 for a bad option, and 1 for any other failure.
fn main() {
  options = cli.read<Options>("pump-station")
  address = options.listen
  with Shared = state.new(station.usual_designs, options.speed) {
    has_listened = listener.serve(
      address.host,
      address.port,
      talk.options,
      port => Console.line("listening on {address.line_with_port(port)}"),
      connection => talk.handle_connection(edit connection),
      talk.send_goodbye,
      background: keep_time,
    )
    if not has_listened { tasks.quit(1) }
  }
}
