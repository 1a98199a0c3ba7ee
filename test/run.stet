// Checks the built server for what a simulation can't show: real sockets, the real clock, and the
// largest station under load. Tests of behavior go in src/main.tests.
import exec
import net
import settings
import tasks

const event_size = 26

type Caller { socket: net.Conn, received: List<u8> = [] }

fn Caller.new(port: net.Port) -> Caller { Caller { socket: net.connect("127.0.0.1", port) } }

fn Caller.send(self, code: u8, body: [u8] = []) {
  @socket.add(concat([[0xA5, code], u16(body.size).be_bytes(), body]))
}

fn Caller.read(edit self, size: Size) -> List<u8> {
  while @received.size < size { @received += @socket.next() else panic("the server hung up") }

  rest = @received.split_off(size)
  replace(edit @received, rest)
}

// Returns the body of the next reply.
fn Caller.receive(edit self) -> List<u8> {
  header = @read(4)
  check(header[0] == 0xA5 and header[1] == 0, "a request was refused")
  @read(header.be16(2) else panic("a header has four bytes"))
}

fn Caller.ask(edit self, code: u8, body: [u8] = []) -> List<u8> {
  @send(code, body)
  @receive()
}

fn Caller.now(edit self) -> Int { number_at(@ask(0x01), 0) }

fn Caller.running(edit self) -> Int { @ask(0x03).chunks(12).map(pump => Int(pump[1])).sum() }

fn number_at(body: [u8], at: Int) -> Int { Int(body.be64(at) else panic("a reply is too short")) }

fn shorts(numbers: [u16]) -> List<u8> { numbers.flat_map(number => copy number.be_bytes()[..]) }

fn check(holds: Bool, problem: Str) {
  if not holds { panic("{problem}") }
}

// Levels a millimeter apart keep the pumps starting and stopping, which soon fills the event log.
fn check_many_callers(port: net.Port, edit panel: Caller) {
  _ = panel.ask(0x22, shorts([400]))
  _ = panel.ask(0x11, List.filled(8, shorts([1_001, 1_000])).flat_map(stage => stage))

  var callers = List<Caller>()
  for _ in 0..200 { callers.push(Caller(port)) }
  for caller in callers { caller.send(0x20, shorts([3_600])) }
  for edit caller in callers { _ = caller.receive() }

  check(panel.now() == 200 * 3_600, "an hour was lost")
}

fn check_full_log(edit panel: Caller) {
  var seen = 0, count = 0
  loop {
    page = panel.ask(0x05, u64(seen).be_bytes())
    if page.is_empty() { break }
    for event in page.chunks(event_size) {
      check(count == 0 or number_at(event, 0) == seen + 1, "the events have a gap")
      seen = number_at(event, 0)
      count += 1
    }
  }

  check(count == 100_000 and seen > count, "the log didn't keep its latest 100,000 events")
}

fn check_top_speed_in_heaviest_rain(edit panel: Caller) {
  began = panel.now()
  _ = panel.ask(0x22, shorts([5_000]))
  _ = panel.ask(0x21, shorts([3_600]))
  while panel.now() < began + 3_600 { _ = tasks.sleep(50ms) }

  totals = panel.ask(0x02)
  [inflow, pumped, stored, overflowed] =
    [0, 8, 16, 24].map(at => number_at(totals, at)) else panic("there are four")
  check(overflowed > 0 and inflow == pumped + stored + overflowed, "the water doesn't add up")
}

// The longest cut, with the largest generator at its slowest, and trips that never come.
fn check_longest_cut(edit panel: Caller) {
  longest = u32.max_value().be_bytes()
  _ = panel.ask(0x21, shorts([0]))
  _ = panel.ask(0x28, concat([[0; 4], longest, [8], shorts([65_535])]))
  for pump in 0..8 { _ = panel.ask(0x27, concat([[u8(pump)], longest])) }

  for _ in 0..18 { _ = panel.ask(0x20, shorts([3_600])) }
  check(
    panel.ask(0x07) == [1, 0] and panel.running() == 0,
    "there was power before the delay ended",
  )

  _ = panel.ask(0x20, shorts([3_600]))
  check(panel.ask(0x07) == [2, 8] and panel.running() == 8, "the generator didn't carry every pump")
}

// The largest pumps are left on in a pit of this area, and then the heaviest rain fills it.
fn check_area(program: Str, port: net.Port, area: Int) {
  server = start(largest_station(program, port, "--area {area}"))
  var panel = Caller(port)
  for pump in 0..8 { _ = panel.ask(0x10, [u8(pump), 1]) }
  _ = panel.ask(0x22, shorts([400]))
  _ = panel.ask(0x20, shorts([3_600]))
  for _ in 0..600 {
    _ = panel.ask(0x20, shorts([1]))
    check(number_at(panel.ask(0x02), 16) >= 500 * area, "the intakes were uncovered")
  }

  check(number_at(panel.ask(0x02), 8) > 0, "nothing was pumped")
  _ = panel.ask(0x22, shorts([5_000]))
  _ = panel.ask(0x20, shorts([3_600]))
  check(number_at(panel.ask(0x02), 16) == 5_000 * area, "a full pit holds the wrong amount")
  stop(server)
}

fn largest_station(program: Str, port: net.Port, flags: Str = "") -> exec.Command {
  words = "--listen 127.0.0.1:{port} --speed 0 {flags}" + " --pump 50000 5000 255".repeat(8)
  exec.any_program(program, words.words().map(word => "{word}"))
}

fn start(command: exec.Command) -> exec.Child {
  :started(server) = exec.start(command, exec.Start { output: :pipe, error: :inherit })
    else panic("the server didn't start")
  if Exec.stream(server, :output)?.next() is none { panic("the server didn't start") }
  server
}

fn stop(server: exec.Child) {
  check(exec.stop(server, :term, 10s) is :exited(0), "the server didn't stop cleanly")
}

fn main() {
  program = Env.get("PROGRAM") else panic("PROGRAM isn't set")
  port = settings.port("PORT") else panic("PORT isn't set")
  command = largest_station(program, port)
  server = start(command)

  :started(second) = exec.start(command, exec.Start {}) else panic("a second server didn't start")
  check(exec.wait_for_end(second) is :exited(1), "a second server on the port didn't exit with 1")

  var panel = Caller(port)
  check_many_callers(port, edit panel)
  check_full_log(edit panel)
  check_top_speed_in_heaviest_rain(edit panel)
  check_longest_cut(edit panel)
  stop(server)

  for area in [2, 1_000] { check_area(program, port, area) }
}
