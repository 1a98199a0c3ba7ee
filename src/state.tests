// Plays generated commands, and audits each second as a control room would: from the level, the
// totals and the event log. It calls none of the code's rules.
import ./caller
import ./duty { Stage }
import ./pump { Mode }
import ./queries
import ./weather { Rain, Tide }

type Pause = Int where 0 <= it <= 1_500
type Step = rain(Rain) | tide(Tide) | mode(u8, Mode) | levels(Stage) | pass(Pause)
type Steps = List<Step> where it.size <= 16

type Record { allowed: Int, starts: List<Int> = [], is_running: Bool = false, seconds: Int = 0 }

type Audit { pumps: List<Record>, events_seen: u64 = 0, inflow: Int = 0, pumped: Int = 0 }

fn Record.starts_in_past_hour(self, now: Int) -> Int { @starts.count(time => time > now - 3_600) }

fn Audit.play_second(edit self, edit state: State) {
  (now, level_before) = (state.station.now, state.station.pit.level())
  earlier = copy @pumps
  state.apply(:advance(1))

  modes = state.station.pumps.map(pump => pump.mode)
  for entry in state.log.after(@events_seen, 1_000) {
    @events_seen = u64(entry.number)
    match entry.event {
      :started(pump) => {
        if modes[pump] is :auto { expect_was_next(pump, earlier, modes, now) }
        @pumps[pump].starts.push(entry.time)
        @pumps[pump].is_running = true
      }
      :stopped(pump) | :cut_out(pump) => @pumps[pump].is_running = false
      else => {}
    }
  }

  pit = state.station.pit
  for index, edit record in @pumps {
    if record.is_running {
      record.seconds += 1
      expect min(level_before, pit.level()) >= 500 and modes[index] is not :off
    }

    expect record.starts_in_past_hour(now) <= record.allowed
    expect record.seconds == state.station.pumps[index].running_seconds
  }

  @expect_pumps_reply(state, modes)

  @inflow += state.station.inflow
  @pumped += state.station.discharge
  expect (pit.inflow, pit.pumped) == (@inflow, @pumped)
  expect @inflow == @pumped + pit.stored + pit.overflowed
}

// What PUMPS tells a caller has to agree with what the events have told it.
fn Audit.expect_pumps_reply(self, state: State, modes: [Mode]) {
  var expected = List<u8>()
  for index, record in @pumps {
    left = record.allowed - record.starts_in_past_hour(state.station.now)
    hold = if record.is_running {
      0
    } else if state.station.pit.level() < 900 {
      1
    } else if left == 0 {
      2
    } else {
      0
    }

    expected += caller.encode([
      (1, Int(modes[index])),
      (1, Int(record.is_running)),
      (1, hold),
      (1, left),
      (8, record.seconds),
    ])
  }

  expect queries.answer(state, :pumps) == expected
}

fn expect_was_next(chosen: Int, pumps: [Record], modes: [Mode], now: Int) {
  for index, other in pumps {
    if modes[index] is :auto
        and not other.is_running
        and other.starts_in_past_hour(now) < other.allowed {
      expect (pumps[chosen].seconds, chosen) <= (other.seconds, index)
    }
  }
}

fn audit(designs: Designs, steps: [Step]) -> Audit {
  var state = State.new(designs)
  var books = Audit { pumps: designs.map(design => Record { allowed: design.starts_per_hour }) }
  for step in [Step.rain(:steady(100)), :pass(1_200)] + steps {
    match step {
      :rain(rain) => state.apply(:set_rain(rain))
      :tide(tide) => state.apply(:set_tide(tide))
      :mode(pump, mode) => state.apply(:set_mode(pump % u8(designs.size), mode))
      :levels(stage) => state.apply(:set_levels(List.filled(designs.size, stage)))
      :pass(seconds) => for _ in 0..seconds { books.play_second(edit state) }
    }
  }

  books
}

test "the rules hold in every second, whatever callers do" (designs: Designs, steps: Steps) {
  _ = audit(designs, steps)
}

test "the rules hold for the largest pumps, left on or set to drain the pit" {
  largest = pump.Design {
    curve: hydraulics.Curve { shutoff: 50_000, free_flow: 5_000 },
    starts_per_hour: 3,
  }

  mode: Mode = each(Mode.on, Mode.auto)
  steps = List.filled_by(8, index => Step.mode(u8(index), mode))
    + [Step.levels(Stage { start: 1, stop: 0 })]
    + List.filled(6, Step.pass(1_500))
  expect audit(List.filled(8, largest), steps).pumps.all(record => record.starts.size > 3)
}
