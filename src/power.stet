// Where the pumps' power comes from: the mains, or in a power cut the standby generator or nowhere.
import ./hydraulics { max_pumps }
import ./pit { Level }
import ./pump { Pump }
import ./rules
import ./weather { Second }

// On the generator, a pump starts at least this many seconds after any other has.
const start_gap = 10

pub type Capacity = Int where 0 <= it <= max_pumps  // How many pumps a generator carries.
pub type Delay = Int where 1 <= it <= u16.max_value()

pub type Source = mains | nothing | generator

// The capacity is 0 unless the generator is supplying.
pub data Supply { source: Source, capacity: Capacity = 0 }

// Whether it can take one more pump, given the pumps as they ran in the second before `now`.
pub fn Supply.allows_start(self, pumps: [Pump], now: Second) -> Bool {
  claim result
    == if @source is :generator {
      rules.generator_has_room(pumps, @capacity, now)
    } else {
      @source is :mains
    }

  match @source {
    :mains => true
    :nothing => false
    :generator => pumps.count(pump => pump.is_running) < @capacity
      and not pumps.any(pump => pump.starts.has_start_after(now - start_gap))
  }
}

// The pumps that have power in the coming second, should they want to run.
pub type Share = all | nobody | running | running_and(Size)

pub fn Share.covers(self, index: Size, pump: Pump) -> Bool {
  match self {
    :all => true
    :nobody => false
    :running => pump.is_running
    :running_and(starter) => pump.is_running or index == starter
  }
}

pub fn Supply.share(self, pumps: [Pump], level: Level, now: Second) -> Share {
  proved require every pump in pumps { rules.is_up_to_date(pump, now) }
  claim every i, pump in pumps {
    result.covers(i, pump) == rules.has_power(pumps, i, self, level, now)
  }

  if @source is :mains { return :all }
  if @source is :nothing { return :nobody }
  if not @allows_start(pumps, now) { return :running }

  // If no pump takes this start by hand, it's left to automatic control, which starts one at most.
  first_by_hand = pumps.find_where(pump => pump.mode is :on and pump.can_start(level, now))
  if first_by_hand is some(index) { :running_and(index) } else { :all }
}

// The mains fail after `wait`, for `seconds`. A capacity of 0 means that there's no generator.
pub data Cut { wait: u32, seconds: u32, capacity: Capacity, delay: Delay }

// `elapsed` is the time since this cut was staged.
fn Cut.supply(self, elapsed: Second) -> Supply {
  since_failure = elapsed - @wait
  if not (0 <= since_failure < @seconds) { return Supply { source: :mains } }
  if @capacity == 0 or since_failure < @delay { return Supply { source: :nothing } }
  Supply { source: :generator, capacity: @capacity }
}

pub type Power {
  pub readonly supply: Supply = Supply { source: :mains },  // In the latest second.
  pub readonly cut: Cut = Cut { wait: 0, seconds: 0, capacity: 0, delay: 1 },
  pub readonly elapsed: Second = 0,
}
  // A generator always begins after a second with no supply, so it never inherits running pumps.
  claim if @cut.supply(@elapsed).source is :generator {
    @supply.source is :nothing or @supply == @cut.supply(@elapsed)
  }

pub fn Power.new() -> Power { Power {} }

pub fn Power.stage(edit self, cut: Cut) {
  @cut = cut
  @elapsed = 0
}

// Moves on to the coming second's supply.
pub fn Power.tick(edit self) {
  claim @cut == old @cut
    and @elapsed == old @elapsed + 1
    and rules.follows(@supply, @cut, old @elapsed)

  @supply = @cut.supply(@elapsed)
  @elapsed += 1
}
