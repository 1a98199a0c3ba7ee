// pump-station --listen HOST:PORT
//
// Plays a stormwater pump station for a control room. PROTOCOL.md lists the requests.
import cli
import net
import tasks
import server/listener
import ./state { Shared }
import ./station
import ./talk

data Options is cli.Cli {
  listen: net.Address,  // where callers connect
}

// The exit code is 2 for a bad option, and 1 for any other failure.
fn main() {
  options = cli.read<Options>("pump-station")
  address = options.listen
  with Shared = state.new(station.usual_designs) {
    has_listened = listener.serve(
      address.host,
      address.port,
      talk.options,
      port => Console.line("listening on {address.line_with_port(port)}"),
      connection => talk.handle_connection(edit connection),
      talk.send_goodbye,
    )
    if not has_listened { tasks.quit(1) }
  }
}
