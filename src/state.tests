// Plays generated commands, and audits each second as a control room would: from the level, the
// totals and the event log. It calls none of the code's rules, apart from the formula for the flow.
import random
import ./caller
import ./duty { Stage }
import ./events { Event }
import ./power { Cut }
import ./pump { Mode }
import ./queries
import ./weather { Rain, Tide }

type Pause = Int where 0 <= it <= 1_500

type Step =
  | rain(Rain)
  | tide(Tide)
  | mode(u8, Mode)
  | levels(Stage)
  | cut(Cut)
  | trip(u8, Pause)
  | reset(u8)
  | pass(Pause)

type Steps = List<Step> where it.size <= 16

type Record {
  allowed: Int,
  starts: List<Int> = [],
  is_running: Bool = false,
  seconds: Int = 0,
  is_tripped: Bool = false,
  trip_time: Int = -1,
}

type Audit {
  area: Int,
  pumps: List<Record>,
  events_seen: u64 = 0,
  inflow: Int = 0,
  pumped: Int = 0,
  cut: Cut? = none,
  cut_time: Int = 0,
  supply: Int = 0,
  carried: Int = 0,
}

fn Record.starts_in_past_hour(self, now: Int) -> Int { @starts.count(time => time > now - 3_600) }

fn Audit.play_second(edit self, edit state: State) {
  (now, level_before) = (state.station.now, state.station.pit.level())
  modes = state.station.pumps.map(pump => pump.mode)
  expected = @change_supply_and_trip(now)
  called = @who_is_called(modes, state.station.stages, level_before, now)
  will_run = @who_runs(called, state)
  overflowed_before = state.station.pit.overflowed
  earlier = copy @pumps
  state.apply(:advance(1))

  entries = state.log.after(@events_seen, 1_000)
  told = entries
    .map(entry => entry.event)
    .filter(event => not (event is :mode_set(_, _) | :levels_set | :reset(_)))
  expect told.first_items(expected.size) == expected
  expect not told[expected.size..].any(event => event is :supply_changed(_) | :tripped(_))

  for entry in entries {
    @events_seen = u64(entry.number)
    match entry.event {
      :started(pump) => {
        if modes[pump] is :auto { expect_was_next(pump, earlier, modes, now) }
        @pumps[pump].starts.push(entry.time)
        @pumps[pump].is_running = true
      }
      :stopped(pump) | :cut_out(pump) => {
        expect (entry.event is :cut_out(_)) == (level_before < 700 or called.has(pump))
        @pumps[pump].is_running = false
      }
      else => {}
    }
  }

  pit = state.station.pit
  for index, edit record in @pumps {
    if record.is_running {
      record.seconds += 1
      expect min(level_before, pit.level()) >= 500 and modes[index] is not :off
      expect not record.is_tripped and @supply != 1
    }

    expect record.starts_in_past_hour(now) <= record.allowed
    expect record.seconds == state.station.pumps[index].running_seconds
  }

  expect @supply != 2 or @pumps.count(record => record.is_running) <= @carried
  expect @pumps.map(record => record.is_running) == will_run
  @expect_replies(state)

  @inflow += state.station.inflow
  @pumped += state.station.discharge
  expect (pit.inflow, pit.pumped) == (@inflow, @pumped)
  expect @inflow == @pumped + pit.stored + pit.overflowed
  expect pit.level() == pit.stored / @area and pit.stored <= 5_000 * @area
  expect pit.overflowed == overflowed_before or pit.stored == 5_000 * @area
}

// Returns the events that this second has to begin with.
fn Audit.change_supply_and_trip(edit self, now: Int) -> List<Event> {
  earlier = @supply
  @supply = 0
  @carried = 0
  if @cut is some(cut) and @cut_time <= now < @cut_time + cut.seconds {
    @carried = if now >= @cut_time + cut.delay { cut.capacity } else { 0 }
    @supply = if @carried > 0 { 2 } else { 1 }
  }

  var expected = List<Event>()
  if @supply != earlier { expected.push(:supply_changed(power.Source.all[@supply])) }
  for index, edit record in @pumps {
    if record.trip_time == now and not record.is_tripped {
      record.is_tripped = true
      expected.push(:tripped(index))
    }
  }

  expected
}

// How many pumps the supply lets start.
fn Audit.starts_allowed(self, now: Int) -> Int {
  if @supply == 0 { return @pumps.size }
  is_rested = @pumps.all(record => record.starts.all(time => now >= time + 10))
  Int(is_rested and @pumps.count(record => record.is_running) < @carried)
}

// A plain model of which pumps run in the coming second, if there's water for them all.
fn Audit.who_is_called(self, modes: [Mode], stages: [Stage], level: Int, now: Int) -> List<Int> {
  var running = List<Int>(), able = List<Int>()
  for index, record in @pumps {
    if record.is_tripped or @supply == 1 or modes[index] is :off { continue }
    if record.is_running {
      if level >= 700 { running.push(index) }
    } else if level >= 900 and record.starts_in_past_hour(now) < record.allowed {
      able.push(index)
    }
  }

  by_hand = able.filter(index => modes[index] is :on)
  running += by_hand.first_items(@starts_allowed(now))
  if running.size < stages.size and level >= stages[running.size].start {
    next = able.filter(index => modes[index] is :auto).min_by(index => @pumps[index].seconds)
    if next is some(index) and by_hand.size < @starts_allowed(now) { running.push(index) }
  } else if running.size > 0 and level <= stages[running.size - 1].stop {
    next = running.filter(index => modes[index] is :auto).max_by(index => @pumps[index].seconds)
    running = running.filter(index => index != next)
  }

  running
}

fn Audit.who_runs(self, called: [Int], state: State) -> List<Bool> {
  var running = List<Int>()
  for index in called.sorted_by(index => (not @pumps[index].is_running, index)) {
    if @has_water_for(running + [index], state) { running.push(index) }
  }

  List.filled_by(@pumps.size, index => running.has(index))
}

fn Audit.has_water_for(self, pumps: [Int], state: State) -> Bool {
  stored = state.station.pit.stored
  flow = hydraulics.combined_flow(
    pumps.map(index => state.station.pumps[index].impeller),
    max(state.weather.sea_level(), 5_000) - stored / @area,
  )
  stored - flow >= 500 * @area
}

// What PUMPS and POWER tell a caller has to agree with what the events have told it.
fn Audit.expect_replies(self, state: State) {
  running = List.filled_by(@pumps.size, index => index).filter(index => @pumps[index].is_running)
  var expected = List<u8>()
  for index, record in @pumps {
    left = record.allowed - record.starts_in_past_hour(state.station.now)
    hold = if record.is_running {
      0
    } else if record.is_tripped {
      3
    } else if @starts_allowed(state.station.now) == 0 {
      4
    } else if state.station.pit.level() < 900 or not @has_water_for(running + [index], state) {
      1
    } else if left == 0 {
      2
    } else {
      0
    }

    expected += caller.encode([
      (1, Int(state.station.pumps[index].mode)),
      (1, Int(record.is_running)),
      (1, hold),
      (1, left),
      (8, record.seconds),
    ])
  }

  expect queries.answer(state, :pumps) == expected
  expect queries.answer(state, :power) == caller.encode([(1, @supply), (1, @carried)])
}

fn expect_was_next(chosen: Int, pumps: [Record], modes: [Mode], now: Int) {
  for index, other in pumps {
    if modes[index] is :auto
        and not other.is_running
        and not other.is_tripped
        and other.starts_in_past_hour(now) < other.allowed {
      expect (pumps[chosen].seconds, chosen) <= (other.seconds, index)
    }
  }
}

fn audit(designs: Designs, steps: [Step], area: Area = 200) -> Audit {
  var state = State.new(designs, area: area)
  var books = Audit {
    area,
    pumps: designs.map(design => Record { allowed: design.starts_per_hour }),
  }

  for step in [Step.rain(:steady(100)), :pass(1_200)] + steps {
    match step {
      :rain(rain) => state.apply(:set_rain(rain))
      :tide(tide) => state.apply(:set_tide(tide))
      :mode(pump, mode) => state.apply(:set_mode(pump % u8(designs.size), mode))
      :levels(stage) => state.apply(:set_levels(List.filled(designs.size, stage)))
      :cut(cut) => {
        state.apply(:power_cut(cut))
        books.cut = cut
        books.cut_time = state.station.now + cut.wait
      }
      :trip(pump, wait) => {
        state.apply(:trip(pump % u8(designs.size), u32(wait)))
        books.pumps[pump % designs.size].trip_time = state.station.now + wait
      }
      :reset(pump) => {
        state.apply(:reset(pump % u8(designs.size)))
        books.pumps[pump % designs.size].is_tripped = false
      }
      :pass(seconds) => for _ in 0..seconds { books.play_second(edit state) }
    }

    books.expect_replies(state)
  }

  books
}

test "the rules hold in every second, whatever callers do" (designs: Designs, steps: Steps) {
  _ = audit(designs, steps)
}

test "they hold in a pit of any area" (designs: Designs, steps: Steps, area: Area) {
  _ = audit(designs, steps, area)
}

// Waits and pauses are short here, so that cuts, trips and starts often fall in the same second.
fn hectic_step(edit rng: random.Rng) -> Step {
  pump = u8(rng.below(8))
  match rng.below(12) {
    0 => :rain(:steady([0, 50, 300, 1_000][rng.below(4)]))
    1 => {
      stop = rng.between(500, 3_000)
      :levels(Stage { start: stop + rng.between(1, 300), stop })
    }
    2 => :cut(Cut {
      wait: u32(rng.below(3)),
      seconds: u32([0, 3, 40, 900][rng.below(4)]),
      capacity: rng.below(9),
      delay: rng.between(1, 4),
    })
    3 => :trip(pump, rng.below(12))
    4 | 5 => :reset(pump)
    6 | 7 => :mode(pump, [Mode.auto, :auto, :on, :off][rng.below(4)])
    else => :pass([1, 2, 9, 10, 60][rng.below(5)])
  }
}

fn audit_hectic_run(edit rng: random.Rng, area: Area) {
  designs = List.filled_by(rng.between(1, 8), _ => pump.Design {
    curve: hydraulics.Curve { shutoff: 12_000, free_flow: rng.between(500, 5_000) },
    starts_per_hour: [2, 6, 255][rng.below(3)],
  })

  _ = audit(designs, List.filled_by(1_000, _ => hectic_step(edit rng)), area)
}

test "the rules hold through a hectic run of cuts, trips and settings" (seed: u32) {
  set_time_limit(120s)
  var rng = random.stream(seed, 0)
  audit_hectic_run(edit rng, area: 200)
}

test "they hold through one in a pit that's too small for its pumps" (seed: u32) {
  set_time_limit(120s)
  var rng = random.stream(seed, 0)
  area = [2, 2, 3, 5, 8, 15][rng.below(6)]
  audit_hectic_run(edit rng, area)
}

test "the rules hold for the largest pumps, left on or set to drain the pit" {
  largest = pump.Design {
    curve: hydraulics.Curve { shutoff: 50_000, free_flow: 5_000 },
    starts_per_hour: 3,
  }

  mode: Mode = each(Mode.on, Mode.auto)
  steps = List.filled_by(8, index => Step.mode(u8(index), mode))
    + [Step.levels(Stage { start: 1, stop: 0 })]
    + List.filled(6, Step.pass(1_500))
  area = each(2, 24, 25, 200)
  expect audit(List.filled(8, largest), steps, area).pumps.all(record => record.starts.size > 3)
}
