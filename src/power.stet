// Where the pumps' power comes from: the mains, or in a power cut the standby generator or nowhere.
import ./hydraulics { max_pumps }
import ./weather { Second }

pub type Capacity = Int where 0 <= it <= max_pumps  // How many pumps a generator carries.
pub type Delay = Int where 1 <= it <= u16.max_value()

pub type Source = mains | nothing | generator

// The capacity is 0 unless the generator is supplying.
pub data Supply { source: Source, capacity: Capacity = 0 }

// The mains fail after `wait`, for `seconds`. A capacity of 0 means that there's no generator.
pub data Cut { wait: u32, seconds: u32, capacity: Capacity, delay: Delay }

// `elapsed` is the time since this cut was staged.
fn Cut.supply(self, elapsed: Second) -> Supply {
  since_failure = elapsed - @wait
  if not (0 <= since_failure < @seconds) { return Supply { source: :mains } }
  if @capacity == 0 or since_failure < @delay { return Supply { source: :nothing } }
  Supply { source: :generator, capacity: @capacity }
}

pub type Power {
  pub readonly supply: Supply = Supply { source: :mains },  // In the latest second.
  pub readonly cut: Cut = Cut { wait: 0, seconds: 0, capacity: 0, delay: 1 },
  pub readonly elapsed: Second = 0,
}

pub fn Power.new() -> Power { Power {} }

pub fn Power.stage(edit self, cut: Cut) {
  @cut = cut
  @elapsed = 0
}

// Moves on to the coming second's supply.
pub fn Power.tick(edit self) {
  @supply = @cut.supply(@elapsed)
  @elapsed += 1
}
