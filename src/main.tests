// These tests run the real main on a simulated network and clock.
import tasks
import server/scenarios { checkpoint, send_sigterm, wait, write_bytes }
import ./caller {
  advance, advance_hours, advance_to, cut_power, Estimate, estimates, Event, event_numbers, events,
  first_spill, frame, hold_sea_at, Kind, levels, no_pump, power, Pump, pumps, reset, send, set_clog,
  set_levels, set_mode, set_rain, set_speed, set_tide, stage_fields, start_showers, start_storm,
  started, starts_used_up, status, stopped, supply, totals, trip, tripped, was_reset,
}

with scenarios

// ## Starting a server

const two_pumps = "--pump 12000 850 6 --pump 12000 850 6"
const manhole = "--area 2 --pump 9000 60 20 --pump 9000 60 20"

fn arguments(flags: Str) -> Text { "--listen 127.0.0.1:8090 {flags}".trim() }

fn with_unpaused_server(flags: Str = "", scenario: fn()) {
  scenarios.run(main, settings: arguments(flags).words().list(), scenario)
}

// The server starts paused, so that only the test moves its time.
fn with_server(flags: Str = "", scenario: fn()) {
  with_unpaused_server("--speed 0 {flags}", scenario)
}

// It's time 1,000, every pump is in automatic and has yet to start, and the pit stays full.
fn with_full_pit(flags: Str = "", scenario: fn()) {
  with_server(flags, () => {
    count = pumps().size
    for pump in 0..count { set_mode(pump, :off) }
    set_rain(1_000)
    advance(1_000)
    for pump in 0..count { set_mode(pump, :auto) }
    scenario()
  })
}

// The mains are off from 1,100 to 1,700, and from 1,130 a generator carries two pumps.
fn with_generator(scenario: fn()) {
  with_full_pit(() => {
    cut_power(100, 600, carries: 2, delay: 30)
    scenario()
  })
}

fn expect_bad_flags(flags: Str, naming: Str) {
  scenarios.run(main, autostart: false, () => {
    outcome = scenarios.run_command(arguments(flags))
    expect outcome.exit_code == 2 and outcome.stderr.contains(naming)
    expect outcome.stdout.is_empty()
  })
}

// ## Reading the station

fn holds() -> List<Int> { pumps().map(pump => pump.hold) }

const unknown = Estimate { clog: 0, margin: 100, is_reported: false }

// The pumps that CLOGS shows as reported.
fn reported() -> List<Int> {
  shown = estimates()
  List.filled_by(shown.size, pump => pump).filter(pump => shown[pump].is_reported)
}

fn events_of(kinds: [Kind]) -> List<Event> { events().filter(event => kinds.has(event.kind)) }

// The events from that time on, apart from modes being set.
fn story(from: Int) -> List<Event> {
  events().filter(event => event.time >= from and event.kind is not :mode_set)
}

// The pump of each alarm so far, and of each all-clear.
fn accused() -> List<Int> { events_of([:alarm]).map(event => event.pump) }
fn cleared() -> List<Int> { events_of([:all_clear]).map(event => event.pump) }

// ## Frames and connections

test "a new station has an empty pit" {
  with_server(() => { expect send(0x02) == concat([[0xA5, 0, 0, 48], [0; 48]]) })
}

test "requests may arrive in pieces, or several at once" {
  with_server(() => {
    reply = send(0x02)
    expect write_bytes("panel", [0xA5, 0x02], 1s).bytes().is_empty()
    expect write_bytes("panel", [0, 0, 0xA5, 0x02, 0, 0], 1s).bytes() == reply + reply
  })
}

test "a body of the wrong size is refused, and the connection carries on" {
  with_server(() => {
    expect send(0x02, [(1, 0)]) == frame(3)
    expect send(0x20, [(1, 9)]) == frame(3)
    expect send(0x20, [(2, 9), (1, 0)]) == frame(3)
    expect status().now == 0
  })
}

test "a bad frame or an unknown request closes the connection, and nothing after it is run" {
  with_server(() => {
    cases: List<(List<u8>, Int)> = [([0x5A, 2, 0, 0], 1), ([0xA5, 2, 1, 1], 1), (frame(0xFF), 2)]
    for index, (bytes, code) in cases {
      reply = write_bytes("stranger-{index}", bytes + frame(0x02), 1s)
      expect reply.bytes() == frame(code)
      expect reply.is_closed()
    }
  })
}

test "a caller that opens with HTTP is closed with no reply, and nothing that it sent is run" {
  with_server(() => {
    post = concat(["POST / HTTP/1.1\r\nContent-Length: 6\r\n\r\n", frame(0x20, [(2, 9)])])
    reply = write_bytes("browser", post, 1s)
    expect reply.bytes().is_empty() and reply.is_closed()
    expect status().now == 0

    // Later on, it's just a bad frame.
    later = write_bytes("panel", post, 1s)
    expect later.bytes() == frame(1) and later.is_closed()
    expect totals().inflow == 0
  })
}

test "a first request that looks like STUN is closed with no reply, but a later one is run" {
  with_server(() => {
    seed = 554_869_826
    set_rain(77)
    reply = write_bytes("newcomer", frame(0x24, [(4, seed)]), 1s)
    expect reply.bytes().is_empty() and reply.is_closed()
    expect status().rain == 77

    _ = send(0x01, connection: "another")
    expect send(0x24, [(4, seed)], "another") == frame(0)
    expect status().rain == 0
  })
}

test "a connection is closed after an hour's silence, or 30 seconds into a request" {
  with_server(() => {
    (opening, seconds) = each((frame(0x02), 3_600), (copy frame(0x20, [(2, 9)])[..5], 30))
    _ = write_bytes("quiet", opening, 1s)
    wait(1s * (seconds - 4))
    expect not write_bytes("quiet", [], 1s).is_closed()

    wait(4s)
    reply = write_bytes("quiet", [], 1s)
    expect reply.bytes().is_empty() and reply.is_closed()
    expect status().now == 0
  })
}

test "a shutdown doesn't wait for an idle caller" {
  with_server(() => {
    _ = totals()
    since = checkpoint()
    send_sigterm()
    expect since.exit_codes() == [0]
    expect checkpoint().at - since.at < 1000
  })
}

// ## Time

// The clock moves every 100 ms, and each request takes the test as long again.
test "time passes by itself at the speed that's set, and stops at 0" {
  with_unpaused_server(() => {
    wait(10.5s)
    expect status() is caller.Status { now: 10, speed: 1, .. }

    set_speed(600)
    wait(5s)
    set_speed(0)
    paused_at = status().now
    expect 3_010 <= paused_at <= 3_010 + 2 * 60 + 1

    wait(5s)
    expect status().now == paused_at

    set_speed(3_600)
    expect status().speed == 3_600
  })
}

test "a speed that isn't a whole number from 0 to 3,600 is refused" {
  bad = each("3601", "-1", "1.5")
  expect_bad_flags("--speed {bad}", naming: "--speed")
}

// ## Weather

test "steady rain reaches the pit at five liters a second for each unit" {
  with_server(() => {
    set_rain(100)
    advance_hours(2)
    expect status() is caller.Status { now: 7_200, rain: 100, inflow: 500, .. }
  })
}

test "every liter of the heaviest rain reaches the pit" {
  with_server(() => {
    set_rain(5_000)
    advance_hours(2)
    expect status().inflow == 25_000

    set_rain(0)
    advance_hours(3)
    sums = totals()
    expect sums.inflow == 7_200 * 25_000
    expect sums.inflow == sums.pumped + sums.stored + sums.overflowed
  })
}

test "a storm and a tide are timed from when they're set" {
  with_server(() => {
    advance(500)
    start_storm(800, 900)
    set_tide(3_000, 9_000, seconds_to_high: 300)
    advance(300)
    expect status() is caller.Status { now: 800, rain: 800, sea: 9_000, .. }
  })
}

test "a new server has the tide, the showers and the levels that PROTOCOL.md gives" {
  with_server(() => {
    expect levels() == [(2_000, 1_000), (2_400, 1_300), (2_800, 1_600), (3_200, 1_900)]

    advance(1_800)
    first_rain = status().rain
    advance(1_800)
    advance_hours(2)
    expect status().sea == 8_000

    advance_hours(6)
    advance(756)
    expect status().sea == 5_000

    start_showers(seed: 1)
    advance(1_800)
    expect first_rain > 0 and status().rain == first_rain
  })
}

test "setting the rain leaves the tide alone, and setting the tide leaves the rain" {
  with_server(() => {
    advance(3_000)
    before = status()
    start_storm(800, 900)
    expect status().sea == before.sea

    advance(300)
    hold_sea_at(6_000)
    expect status().rain == 800
  })
}

test "a seed plays the same showers again" {
  with_server(() => {
    rates = [7, 8, 7].map(seed => {
      start_showers(seed)
      advance(1_800)
      status().rain
    })

    expect rates[0] == rates[2] and rates[0] != rates[1]
  })
}

// ## Manual control

test "a pump that's switched on in an empty pit waits for water" {
  with_server(() => {
    set_mode(1, :on)
    advance(10)
    expect pumps()[1] == Pump { mode: :on, is_running: false, hold: 1, starts_left: 6, seconds: 0 }

    set_rain(200)
    advance(900)
    expect pumps()[1] is Pump { is_running: true, hold: 0, starts_left: 5, .. }
    expect status().discharge > 500
  })
}

test "a running pump that's put back in automatic runs on to its stop level" {
  with_server(() => {
    hold_sea_at(5_000)
    set_rain(60)
    advance_to(1_500)
    expect status().level == 1_426

    set_mode(2, :on)
    advance_to(1_510)
    set_mode(2, :auto)
    advance_to(2_000)
    expect story(from: 0) == [started(1_500, 2), stopped(1_722, 2)]
  })
}

test "with every pump off the pit overflows, and the totals add up" {
  with_server(() => {
    for pump in 0..4 { set_mode(pump, :off) }
    set_rain(100)
    advance_hours(1)
    set_rain(0)
    advance_hours(2)
    expect totals() is caller.Totals {
      inflow: 1_800_000,
      pumped: 0,
      stored: 1_000_000,
      overflowed: 800_000,
      spills: 1,
      ..,
    }
  })
}

// With `only: []` there are no faults, and just the order of the server's tasks changes.
test "callers who work one pump at once can't get extra starts from it, and lose no time" {
  with_server(() => {
    set_rain(300)
    hold_sea_at(20_000)
    advance(900)
    set_mode(0, :off)
    advance(1)
    before = pumps()[0]

    simulate(only: [], () => {
      _ = tasks.map_index(3, index => {
        for mode in [1, 2, 1, 2, 1, 2, 1, 2, 1, 2, 1, 2, 1, 2] {
          expect send(0x10, [(1, 0), (1, mode)], "panel-{index}") == frame(0)
          expect send(0x20, [(2, 1)], "panel-{index}") == frame(0)
        }
      })
    })

    expect status().now == 901 + 3 * 14
    expect before.starts_left > 0
    expect pumps()[0] is Pump { is_running: false, hold: 2, starts_left: 0, .. }
  })
}

test "each pump has the curve and the starts that it was given" {
  with_server("--pump 9000 400 2 --pump 15000 1200 10", () => {
    expect pumps().map(pump => pump.starts_left) == [2, 10]

    // The pit is full, so the lift is 3,000 mm.
    hold_sea_at(8_000)
    set_rain(1_000)
    advance(900)
    flows = [(caller.Mode.on, caller.Mode.off), (:off, :on)].map(((first, second)) => {
      set_mode(0, first)
      set_mode(1, second)
      advance(1)
      status().discharge
    })

    expect flows == [320, 983]
  })
}

test "a pump that's out of range, or a ninth one, is refused" {
  nine = "--pump 9000 400 2 ".repeat(9)
  bad = each("--pump 999 400 2", "--pump 9000 0 2", "--pump 9000 400 0", nine.trim())
  expect_bad_flags(bad, naming: "pump")
}

// ## Automatic control

test "start levels are read back, and decide when pumps start" {
  with_server(() => {
    expect levels()[1] == (2_400, 1_300)
    set_levels([(4_000, 0), (4_100, 10), (4_200, 20), (4_200, 30)])
    expect levels() == [(4_000, 0), (4_100, 10), (4_200, 20), (4_200, 30)]

    set_rain(40)
    advance_hours(1)
    expect status().level > 2_900 and totals().pumped == 0

    advance(1_200)
    expect pumps().map(pump => pump.is_running) == [true, false, false, false]
  })
}

test "the same storm overflows against a high tide, and not against a low one" {
  with_server(() => {
    spills = [5_000, 10_000].map(sea => {
      hold_sea_at(sea)
      start_storm(450, 7_200)
      advance_hours(4)
      totals().spills
    })

    expect spills == [0, 1]

    sums = totals()
    expect sums.inflow == sums.pumped + sums.stored + sums.overflowed
  })
}

// ## Events

test "every caller's settings are in the log, which is read on from a number" {
  with_server(() => {
    advance(5)
    expect send(0x10, [(1, 3), (1, 2)], "another-panel") == frame(0)
    set_levels([(2_000, 1_000); 4])
    expect events() == [
      Event { time: 5, kind: :mode_set, pump: 3, value: 2 },
      Event { time: 5, kind: :levels_set },
    ]
    expect event_numbers() == [1, 2]
    expect events(after: 1) == events()[1..] and events(after: 2).is_empty()
  })
}

test "a storm's events tell of its pumps and its spill" {
  with_server(() => {
    start_storm(900, 3_600)
    advance_hours(2)
    log = events()
    expect log.map(event => event.kind)[..10]
      == List.filled(4, Kind.started)
        + [Kind.spill_began, :spill_ended]
        + List.filled(4, Kind.stopped)
    expect log.map(event => event.pump)[..5] == [0, 1, 2, 3, no_pump]
    expect log[4].value == 0 and log[5].value == totals().overflowed
    expect log[5].time - log[4].time == totals().spill_seconds
  })
}

test "a pump's events tell a stop from a cut-out, and say when its starts are used up" {
  with_server("--pump 12000 850 6 --pump 12000 850 2", () => {
    set_rain(20)
    advance(2_700)
    set_rain(0)
    for (mode, seconds) in [(caller.Mode.on, 5), (:off, 5), (:on, 900)] {
      set_mode(1, mode)
      advance(seconds)
    }

    expect events() == [
      Event { time: 2_700, kind: :mode_set, pump: 1, value: 1 },
      started(2_700, 1),
      Event { time: 2_705, kind: :mode_set, pump: 1, value: 2 },
      stopped(2_705, 1),
      Event { time: 2_710, kind: :mode_set, pump: 1, value: 1 },
      started(2_710, 1),
      starts_used_up(2_710, 1),
      Event { time: 2_710 + pumps()[1].seconds - 5, kind: :cut_out, pump: 1 },
    ]
  })
}

test "a second spill's events carry on from the first one's liters" {
  with_server(() => {
    overflowed = [0, 1].map(_ => {
      start_storm(900, 3_600)
      advance_hours(2)
      totals().overflowed
    })

    expect 0 < overflowed[0] < overflowed[1]
    spills = events_of([:spill_began, :spill_ended])
    expect spills.map(event => event.kind)
      == [:spill_began, :spill_ended, :spill_began, :spill_ended]
    expect spills.map(event => event.value) == [0, overflowed[0], overflowed[0], overflowed[1]]
    expect spills.all(event => event.pump == no_pump)
  })
}

test "events come a thousand at a time" {
  with_server(() => {
    request = frame(0x10, [(1, 0), (1, 0)])
    _ = write_bytes("panel", List.filled(1_001, request).flat_map(bytes => bytes), 1s)
    expect events().size == 1_000
    expect event_numbers(after: 1_000) == [1_001]
  })
}

// ## Clogs

test "a staged clog isn't shown until the pump has run, and is cleared once it's gone" {
  with_server(() => {
    set_clog(1, 40)
    expect estimates()[1] == unknown and events().is_empty()

    set_rain(50)
    advance_hours(3)
    expect reported() == [1]
    expect (estimates()[1].clog - 40).abs() <= estimates()[1].margin <= 3

    set_clog(1, 0)
    advance_hours(3)
    expect events().filter(event => event.kind.code >= 9).map(event => (event.kind, event.pump))
      == [(:alarm, 1), (:all_clear, 1)]
  })
}

// Each began at 0 give or take 100, and a reading of their sum leaves 100 / sqrt(2).
test "two equal pumps that have only run together share a loss, with a wide margin" {
  with_server(() => {
    for pump in 0..4 {
      set_mode(pump, if pump < 2 { :on } else { :off })
    }

    set_clog(0, 40)
    set_rain(220)
    advance(1_200)
    half = Estimate { clog: 20, margin: 71, is_reported: false }
    expect estimates() == [half, half, unknown, unknown]
  })
}

test "an alarm and an all-clear carry the estimate that CLOGS gave then" {
  with_server(() => {
    for pump in 0..4 {
      set_mode(pump, if pump == 2 { :on } else { :off })
    }

    set_rain(130)
    advance(1_800)

    // Each change is staged as a minute's reading begins, and the event comes as it ends.
    started = events().last() else panic("the pump has started")
    advance(60 - (1_800 - started.time) % 60)
    for (clog, kind) in [(40, Kind.alarm), (5, :all_clear)] {
      set_clog(2, clog)
      advance(61)
      shown = estimates()[2]
      expect (shown.clog - clog).abs() <= 1 and shown.is_reported == (kind is :alarm)

      last = events().last() else panic("there are events")
      expect (last.kind, last.pump, last.value) == (kind, 2, shown.clog)
      advance(59)
    }
  })
}

fn clog_by_the_minute(pump: Int, up_to: Int) {
  for percent in 1..=up_to {
    set_clog(pump, percent)
    advance(60)
  }
}

test "a clog that grows while four pumps run is pinned on nobody until they've run apart" {
  with_server(() => {
    hold_sea_at(8_000)
    set_rain(310)
    advance_to(14_400)
    clog_by_the_minute(0, up_to: 100)
    expect status().now == 20_400 and accused().is_empty()
    expect estimates()[0].clog + estimates()[0].margin >= 100

    set_rain(60)
    advance_to(43_200)
    expect estimates()[0].is_reported and accused() == [0]
  })
}

test "in a wide pit, a clog isn't put down to the pump that started last" {
  with_server("--area 1000", () => {
    hold_sea_at(5_000)
    set_rain(375)
    advance_to(14_400)
    set_clog(0, 40)
    advance_to(18_000)
    expect accused().is_empty()
    expect (estimates()[0].clog - 40).abs() <= estimates()[0].margin
  })
}

test "a clog that grows in a large pump isn't put down to a small one" {
  with_server("--pump 9000 400 10 --pump 15000 1200 4", () => {
    hold_sea_at(7_000)
    set_rain(222)
    advance_to(7_200)
    clog_by_the_minute(1, up_to: 60)
    expect status().now == 10_800 and not accused().has(0)

    // By then it has lost more than the small one ever moved.
    expect accused() == [1]
  })
}

test "pumps that run through a spill may be in any state, until they're read again" {
  with_server(() => {
    hold_sea_at(5_000)
    set_rain(420)
    advance_to(7_200)
    set_clog(0, 100)
    advance_to(43_200)
    expect story(from: 3_000) == [first_spill(3_934)]
    expect estimates() == List.filled(4, unknown)

    set_rain(60)
    advance_to(64_800)
    expect accused() == [0]
  })
}

test "a clogged pump gets no all-clear when another is cleaned as it starts" {
  with_server(() => {
    hold_sea_at(7_000)
    set_rain(60)
    for pump in [0, 1] { set_clog(pump, 40) }
    for pump in [2, 3] { set_mode(pump, :off) }
    advance_to(7_200)
    expect reported() == [0, 1]

    set_rain(180)
    advance_to(8_118)
    set_clog(1, 0)
    advance_to(9_000)
    expect cleared().is_empty()

    set_mode(0, :off)
    advance_to(9_180)
    expect cleared() == [1]
    expect reported() == [0]
  })
}

test "a clogged pump gets no all-clear when nothing is cleaned, and another is blocked" {
  with_server(() => {
    set_rain(185)
    for pump in [1, 2] { set_clog(pump, 40) }
    advance_to(7_800)
    set_clog(0, 100)
    advance_to(30_000)
    expect estimates()[1].is_reported and cleared().is_empty()
  })
}

test "a manhole's pump gets the all-clear once it's cleaned, and a new alarm if it clogs again" {
  with_server(manhole, () => {
    hold_sea_at(5_000)
    set_rain(4)
    set_clog(0, 40)
    advance_to(3_600)
    expect estimates()[0].is_reported

    set_clog(0, 0)
    advance_to(7_200)
    expect cleared() == [0]

    set_clog(0, 60)
    advance_to(10_800)
    expect accused() == [0, 0]
  })
}

test "a pump that's reported as clogged keeps its turn" {
  with_server(two_pumps, () => {
    hold_sea_at(5_000)
    set_rain(60)
    set_clog(0, 30)
    advance_to(6_026)
    expect events_of([:started])
      == [started(1_907, 0), started(3_622, 1), started(4_824, 1), started(6_025, 0)]
    expect events_of([:alarm, :all_clear]) is [Event { time: 1_967, kind: :alarm, pump: 0, .. }]
    expect reported() == [0]
  })
}

test "a pump that runs beside a blocked one isn't alone, so it gets no all-clear" {
  with_server(two_pumps, () => {
    hold_sea_at(5_000)
    set_rain(120)
    set_clog(0, 40)
    set_clog(1, 100)
    set_mode(0, :on)
    set_mode(1, :off)
    advance_to(1_800)
    set_mode(1, :on)
    advance_to(2_100)
    set_clog(0, 0)
    advance_to(3_000)
    expect reported() == [0, 1] and cleared().is_empty()

    set_mode(1, :off)
    advance_to(3_600)
    expect events_of([:all_clear]) is [Event { time: 3_060, pump: 0, .. }]
    expect reported() == [1]
  })
}

test "a stopped pump's first alarm can come after it was cleaned" {
  with_server(() => {
    set_rain(216)
    advance_to(1_500)
    set_clog(1, 40)
    advance_to(2_400)
    trip(1, wait: 0)
    seconds = pumps()[1].seconds
    advance_to(2_700)
    reset(1)
    advance_to(4_800)
    set_clog(1, 0)
    advance_to(10_000)
    expect pumps()[1].seconds == seconds
    expect events_of([:alarm]) == [Event { time: 9_200, kind: :alarm, pump: 1, value: 41 }]
  })
}

// ## Trips

test "a trip waits for its time, unless another replaces it, and a reset doesn't cancel it" {
  with_full_pit(() => {
    trip(0, wait: 0)
    trip(1, wait: 20)
    trip(1, wait: 50)
    expect holds() == [0, 0, 0, 0] and story(from: 1_000).is_empty()

    advance_to(1_010)
    reset(1)
    set_mode(0, :on)
    advance_to(1_100)
    expect holds() == [3, 3, 0, 0]
    expect story(from: 1_000) == [
      tripped(1_000, 0),
      started(1_000, 1),
      started(1_001, 2),
      started(1_002, 3),
      tripped(1_050, 1),
      stopped(1_050, 1),
    ]
  })
}

test "a trip does nothing to a pump that's still tripped, but trips one that was reset in time" {
  with_full_pit("--pump 12000 850 6", () => {
    trip(0, wait: 0)
    advance_to(1_010)
    trip(0, wait: 5)
    advance_to(1_020)
    reset(0)
    expect holds() == [0] and story(from: 1_001) == [was_reset(1_020, 0)]

    advance_to(1_030)
    trip(0, wait: 0)
    advance_to(1_040)
    trip(0, wait: 20)
    reset(0)
    advance_to(1_100)
    expect pumps()[0].starts_left == 4
    expect story(from: 1_020) == [
      was_reset(1_020, 0),
      started(1_020, 0),
      tripped(1_030, 0),
      stopped(1_030, 0),
      was_reset(1_040, 0),
      started(1_040, 0),
      tripped(1_060, 0),
      stopped(1_060, 0),
    ]
  })
}

// ## Power cuts

test "a cut stops every pump, and they keep their modes and start as usual when it ends" {
  with_full_pit(() => {
    set_mode(2, :on)
    set_mode(3, :on)
    advance_to(1_100)
    cut_power(0, 60, carries: 0, delay: 1)
    trip(3, wait: 0)
    trip(1, wait: 0)
    expect power() == [0, 0] and holds() == [0, 0, 0, 0]

    advance_to(1_150)
    reset(3)
    advance_to(1_160)
    expect power() == [1, 0] and holds() == [4, 3, 4, 4]
    expect status().discharge == 0 and status().inflow > 4_000

    advance_to(1_200)
    expect power() == [0, 0] and holds() == [0, 3, 0, 0]
    expect story(from: 1_100) == [
      supply(1_100, 1),
      tripped(1_100, 1),
      tripped(1_100, 3),
      stopped(1_100, 0),
      stopped(1_100, 1),
      stopped(1_100, 2),
      stopped(1_100, 3),
      was_reset(1_150, 3),
      supply(1_160, 0),
      started(1_160, 0),
      started(1_160, 2),
      started(1_160, 3),
    ]
  })
}

test "restarts after a cut use up a pump's starts, though the pit is spilling" {
  with_full_pit("--pump 12000 850 2", () => {
    set_mode(0, :on)
    cut_power(100, 10, carries: 0, delay: 1)
    advance_to(1_200)
    cut_power(0, 100, carries: 1, delay: 20)
    advance_to(1_210)
    expect holds() == [4]

    advance_to(1_250)
    expect power() == [2, 1] and holds() == [2]

    advance_to(4_700)
    expect story(from: 1_000) == [
      started(1_000, 0),
      supply(1_100, 1),
      stopped(1_100, 0),
      supply(1_110, 0),
      started(1_110, 0),
      starts_used_up(1_110, 0),
      supply(1_200, 1),
      stopped(1_200, 0),
      supply(1_220, 2),
      supply(1_300, 0),
      started(4_600, 0),
      starts_used_up(4_600, 0),
    ]
  })
}

// ## The generator

test "a generator starts the pumps that it carries ten seconds apart, and refusals don't upset it" {
  has_refusals = each(false, true)
  with_generator(() => {
    advance_to(1_050)
    if has_refusals {
      expect send(0x27, [(1, 4), (4, 0)]) == frame(5) and send(0x12, [(1, 4)]) == frame(5)
      expect send(0x28, [(4, 0), (4, 60), (1, 9), (2, 30)]) == frame(4)
      expect send(0x28, [(4, 0), (4, 60), (1, 2), (2, 0)]) == frame(4)
      expect send(0x07, [(1, 0)]) == frame(3)
    }

    shown: List<(Int, List<Int>, List<Int>)> = [
      (1_100, [0, 0], [0, 0, 0, 0]),
      (1_101, [1, 0], [4, 4, 4, 4]),
      (1_130, [1, 0], [4, 4, 4, 4]),
      (1_135, [2, 2], [4, 4, 4, 0]),
      (1_139, [2, 2], [4, 4, 4, 0]),
      (1_140, [2, 2], [0, 0, 0, 0]),
      (1_200, [2, 2], [4, 4, 0, 0]),
      (1_700, [2, 2], [4, 4, 0, 0]),
      (1_701, [0, 0], [0, 0, 0, 0]),
    ]
    for (time, expected_power, expected_holds) in shown {
      advance_to(time)
      expect power() == expected_power and holds() == expected_holds
    }

    advance_to(1_800)
    expect story(from: 1_000) == [
      started(1_000, 0),
      started(1_001, 1),
      started(1_002, 2),
      started(1_003, 3),
      supply(1_100, 1),
      stopped(1_100, 0),
      stopped(1_100, 1),
      stopped(1_100, 2),
      stopped(1_100, 3),
      supply(1_130, 2),
      started(1_130, 3),
      started(1_140, 2),
      supply(1_700, 0),
      started(1_700, 1),
      started(1_701, 0),
    ]
  })
}

test "on the generator, pumps that are on by hand go first, lowest number first" {
  with_generator(() => {
    advance_to(1_110)
    set_mode(1, :on)
    set_mode(0, :on)
    advance_to(1_800)
    expect story(from: 1_110) == [
      supply(1_130, 2),
      started(1_130, 0),
      started(1_140, 1),
      supply(1_700, 0),
      started(1_700, 3),
      started(1_701, 2),
    ]
  })
}

test "a trip frees a place on the generator, in the next second" {
  with_generator(() => {
    advance_to(1_200)
    set_mode(0, :on)
    advance_to(1_300)
    expect holds()[0] == 4

    trip(3, wait: 0)
    advance_to(1_800)
    expect holds()[3] == 3

    reset(3)
    expect story(from: 1_800) == [was_reset(1_800, 3)]

    advance(100)
    expect story(from: 1_200) == [
      tripped(1_300, 3),
      stopped(1_300, 3),
      started(1_301, 0),
      supply(1_700, 0),
      started(1_700, 1),
      was_reset(1_800, 3),
      started(1_800, 3),
    ]
  })
}

test "a new cut replaces one that's under way" {
  with_generator(() => {
    advance_to(1_200)
    cut_power(0, 100, carries: 1, delay: 5)
    expect power() == [2, 2]

    advance_to(1_800)
    expect story(from: 1_200) == [
      supply(1_200, 1),
      stopped(1_200, 2),
      stopped(1_200, 3),
      supply(1_205, 2),
      started(1_205, 1),
      supply(1_300, 0),
      started(1_300, 0),
      started(1_301, 2),
      started(1_302, 3),
    ]
  })
}

test "a cut of no length brings the mains back, and nothing stops" {
  with_generator(() => {
    advance_to(1_200)
    cut_power(0, 0, carries: 0, delay: 1)
    expect power() == [2, 2]

    advance_to(1_800)
    expect story(from: 1_200) == [supply(1_200, 0), started(1_200, 1), started(1_201, 0)]
  })
}

// With `only: []` there are no faults, and just the order of the server's tasks changes.
test "callers who switch pumps on at once can't overload the generator" {
  with_generator(() => {
    advance_to(1_125)
    simulate(only: [], () => {
      _ = tasks.map_index(4, pump => {
        panel = "panel-{pump}"
        expect send(0x27, [(1, pump), (4, 0)], panel) == frame(0)
        expect send(0x20, [(2, 1)], panel) == frame(0)
        expect send(0x10, [(1, pump), (1, 1)], panel) == frame(0)
        expect send(0x12, [(1, pump)], panel) == frame(0)
        expect send(0x20, [(2, 30)], panel) == frame(0)
      })
    })

    advance(30)
    starts = events_of([:started]).filter(event => event.time > 1_100)
    expect starts.size == 2 and starts[1].time - starts[0].time >= 10
    expect holds().sorted() == [0, 0, 4, 4]
  })
}

// ## The pit's area

fn let_it_fill() {
  for pump in 0..4 { set_mode(pump, :off) }
  set_rain(100)
}

test "a small pit fills and spills" {
  with_server("--area 50", () => {
    hold_sea_at(5_000)
    let_it_fill()
    advance_to(600)
    expect totals().stored == 110_781 and status().level == 2_215

    advance_to(3_600)
    expect story(from: 0) == [first_spill(982)]
    expect totals() == caller.Totals {
      inflow: 1_501_570,
      pumped: 0,
      stored: 250_000,
      overflowed: 1_251_570,
      spills: 1,
      spill_seconds: 2_618,
    }
  })
}

test "a wider pit stores the same rain at a lower level" {
  (area, level) = each((333, 4_509), (1_000, 1_501))
  with_server("--area {area}", () => {
    hold_sea_at(5_000)
    let_it_fill()
    advance_to(3_600)
    expect status().level == level and totals().stored == 1_501_570
  })
}

test "the pit is 200 square meters unless it's given" {
  with_server(each("", "--area 200"), () => {
    hold_sea_at(5_000)
    let_it_fill()
    advance_to(3_600)
    expect story(from: 0) == [first_spill(2_590)] and totals().overflowed == 501_570
  })
}

test "duty comes round sooner in a small pit" {
  with_server("--area 50", () => {
    hold_sea_at(5_000)
    set_rain(60)
    advance_to(1_500)
    expect story(from: 0)
      == [started(765, 0), stopped(877, 0), started(1_086, 1), stopped(1_206, 1), started(1_395, 2)]
    expect totals() is caller.Totals { inflow: 285_296, pumped: 227_795, stored: 57_501, .. }
  })
}

test "in the usual pit, 25 minutes of light rain start no pump" {
  with_server(() => {
    hold_sea_at(5_000)
    set_rain(60)
    advance_to(1_500)
    expect events().is_empty()
  })
}

test "a manhole is kept down by two small pumps" {
  with_server(manhole, () => {
    hold_sea_at(5_000)
    set_rain(4)
    advance_to(1_500)
    expect story(from: 0)[..4]
      == [started(551, 0), stopped(611, 0), started(759, 1), stopped(824, 1)]
    expect status().level == 1_971
    expect totals() is caller.Totals { inflow: 19_273, pumped: 15_330, stored: 3_943, .. }
  })
}

test "a pump of one liter a second moves nothing by itself" {
  with_server("--area 2 --pump 9000 1 20", () => {
    hold_sea_at(5_000)
    set_rain(4)
    advance_to(3_600)
    expect story(from: 0) == [started(551, 0), first_spill(967)]
    expect pumps()[0].seconds == 3_049
    expect totals()
      is caller.Totals { inflow: 60_619, pumped: 0, stored: 10_000, overflowed: 50_619, .. }
  })
}

test "the usual pumps don't run dry in a manhole, and callers are told why they stand" {
  with_server("--area 2", () => {
    hold_sea_at(5_000)

    // This rain is about what one pump moves.
    let_it_fill()
    set_rain(135)
    advance_hours(1)
    for pump in 0..4 { set_mode(pump, :on) }
    var is_held_above_900 = false
    for _ in 0..60 {
      advance(1)
      level = status().level
      expect level >= 700
      if level >= 900 and holds() == [0, 1, 1, 1] { is_held_above_900 = true }
    }

    expect is_held_above_900
    expect events_of([:stopped]).is_empty()  // Any stop was a cut-out.
  })
}

test "a small pit spills in a ten-minute power cut that the usual one rides out" {
  one_spill: List<(Int, Kind)> = [(3_780, :spill_began), (4_201, :spill_ended)]
  (flags, spill) = each(("--area 50", one_spill), ("", List<(Int, Kind)>()))
  with_server(flags, () => {
    hold_sea_at(5_000)
    set_rain(200)
    cut_power(3_600, 600, carries: 0, delay: 1)
    advance_hours(1)
    advance_to(4_500)
    expect events_of([:spill_began, :spill_ended]).map(event => (event.time, event.kind)) == spill
    expect (totals().overflowed == 0) == spill.is_empty()
  })
}

test "a clog is found in a small pit and a wide one, and none is made up" {
  (area, clog) = (each(50, 1_000), each(0, 40))
  with_server("--area {area}", () => {
    hold_sea_at(5_000)
    set_rain(60)
    set_clog(0, clog)
    advance_hours(4)
    if clog == 0 {
      expect accused().is_empty()
    } else {
      shown = estimates()[0]
      expect 35 <= shown.clog <= 45 and shown.is_reported and accused() == [0]
    }
  })
}

test "an area that isn't a whole number from 2 to 1,000 is refused" {
  bad = each("0", "1", "1001", "12.5", "wide", "-50", "99999999999999999999", "")
  expect_bad_flags("--area {bad}", naming: "--area")
}

// ## The largest station

test "eight pumps and two days of the heaviest rain are reported in full" {
  with_server("--pump 12000 850 6 ".repeat(8), () => {
    expect levels()[5..] == [(4_000, 2_500), (4_400, 2_800), (4_800, 3_100)]

    set_clog(7, 50)
    set_rain(5_000)
    advance_hours(54)
    first_start = events()[0]
    expect pumps()[0].seconds == 54 * 3_600 - first_start.time

    set_rain(0)
    advance_hours(3)
    [began, ended] = events_of([:spill_began, :spill_ended]) else panic("it spilled once")
    sums = totals()
    expect sums.inflow == 54 * 3_600 * 25_000 and sums.overflowed > u32.max_value()
    expect (ended.value, ended.time - began.time) == (sums.overflowed, sums.spill_seconds)
    expect ended.time > 54 * 3_600

    set_mode(7, :on)
    set_rain(100)
    advance_hours(1)
    expect reported() == [7] and estimates().size == 8
  })
}

// ## Refusals

fn everything() -> List<List<u8>> {
  [0x01, 0x02, 0x03, 0x04, 0x06, 0x07].map(code => send(code)) + [send(0x05, [(8, 0)])]
}

test "a value that's out of range is refused, and changes nothing" {
  with_server(() => {
    advance(600)
    before = everything()
    requests: List<(Int, List<(Int, Int)>)> = [
      (0x10, [(1, 0), (1, 3)]),
      (0x11, stage_fields([(10, 5), (20, 5), (30, 5), (5_001, 5)])),
      (0x11, stage_fields([(10, 5), (20, 5), (30, 5), (40, 40)])),
      (0x11, stage_fields([(10, 5), (30, 5), (20, 5), (40, 5)])),
      (0x20, [(2, 3_601)]),
      (0x21, [(2, 3_601)]),
      (0x22, [(2, 5_001)]),
      (0x23, [(2, 5_001), (4, 60)]),
      (0x23, [(2, 100), (4, 0)]),
      (0x25, [(2, 7_001), (2, 7_000), (4, 0)]),
      (0x25, [(2, 0), (2, 20_001), (4, 0)]),
      (0x26, [(1, 0), (1, 101)]),
      (0x28, [(4, 0), (4, 60), (1, 9), (2, 30)]),
      (0x28, [(4, 0), (4, 60), (1, 2), (2, 0)]),
    ]
    for (code, fields) in requests { expect send(code, fields) == frame(4) }

    for code in [0x10, 0x26] {
      for pump in [4, 8, 255] { expect send(code, [(1, pump), (1, 1)]) == frame(5) }
    }

    for pump in [4, 8, 255] {
      expect send(0x12, [(1, pump)]) == frame(5) and send(0x27, [(1, pump), (4, 0)]) == frame(5)
    }

    expect send(0x11, stage_fields([(10, 5), (20, 5), (30, 5)])) == frame(3)
    expect everything() == before
  })
}

test "levels for no stages, or for the most that a request can hold, are refused" {
  with_server(() => {
    before = levels()
    for count in [0, 64] {
      expect send(0x11, stage_fields(List.filled(count, (2_000, 1_000)))) == frame(3)
    }

    expect levels() == before and events().is_empty()
  })
}
