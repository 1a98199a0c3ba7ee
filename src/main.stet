// pump-station --listen HOST:PORT [--speed N] [--area N] [--pump SHUTOFF FLOW STARTS]...
//
// Plays a stormwater pump station for a control room. PROTOCOL.md lists the requests.
import cli
import net
import shared_state
import tasks
import server/listener
import ./hydraulics { Curve, FreeFlow, max_pumps, ShutoffHead }
import ./pace { Speed }
import ./pit { Area, usual_area }
import ./pump { Design }
import ./starts { StartsPerHour }
import ./state { Shared }
import ./station { Designs, usual_designs }
import ./talk

data Options {
  listen: net.Address,      // where callers connect
  speed: Speed = 1,         // simulated seconds for each real one, or 0 to start paused
  area: Area = usual_area,  // the pit's floor, in whole square meters

  // a pump's shutoff head (1000 to 50000 mm), flow at no head (1 to 5000 liters a second)
  // and starts an hour (1 to 255); by default there are four of 12000 850 6
  pump: List<(ShutoffHead, FreeFlow, StartsPerHour)>,
} where pump.size <= max_pumps, "a station has at most 8 pumps"

Options is cli.Cli { pump as "--pump SHUTOFF FLOW STARTS" }

fn Options.designs(self) -> Designs {
  if @pump.is_empty() { return usual_designs }
  @pump.map(((shutoff, free_flow, starts_per_hour)) => Design {
    curve: Curve { shutoff, free_flow },
    starts_per_hour,
  })
}

fn keep_time() {
  var last = Clock.monotonic()
  while tasks.sleep(100ms) is :woke {
    now = Clock.monotonic()
    shared_state.change(Shared, (state, _) => state.pass_real_time(now - last))
    last = now
  }
}

// The exit code is 2 for a bad option, and 1 for any other failure.
fn main() {
  options = cli.read<Options>("pump-station")
  address = options.listen
  with Shared = state.new(options.designs(), options.speed, options.area) {
    has_listened = listener.serve(
      address.host,
      address.port,
      talk.options,
      port => Console.line("listening on {address.line_with_port(port)}"),
      connection => talk.handle_connection(edit connection),
      talk.send_goodbye,
      background: keep_time,
    )
    if not has_listened { tasks.quit(1) }
  }
}
