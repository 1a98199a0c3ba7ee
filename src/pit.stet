// The collecting pit, and the account of all the water that has entered it. Levels are in
// millimeters above its floor, and volumes are in whole liters.

pub const weir_level = 5_000  // Water above this overflows.
pub const usual_area = 200

// The floor's square meters, which is also the liters in each millimeter of depth.
pub type Area = Int where 2 <= it <= 1_000
pub type Level = Int where 0 <= it <= weir_level
pub type Liters = Int where it >= 0

pub type Pit {
  pub readonly area: Area,
  pub readonly inflow: Liters = 0,
  pub readonly pumped: Liters = 0,
  pub readonly stored: Liters = 0,
  pub readonly overflowed: Liters = 0,
  pub readonly spill_count: Size = 0,
  pub readonly spill_seconds: Size = 0,
  pub readonly is_spilling: Bool = false,
}
  // **Balance.** Inflow equals the water pumped, stored and overflowed, to the liter.
  claim @inflow == @pumped + @stored + @overflowed

  // **Capacity.** It never holds more than reaches the weir, and its floor never changes.
  claim @stored <= 5_000 * @area
  claim every method { @area == old @area }

pub fn Pit.new(area: Area = usual_area) -> Pit {
  claim result.area == area and result.stored == 0

  Pit { area }
}

pub fn Pit.level(self) -> Level {
  claim @area * result <= @stored < @area * (result + 1)

  @stored / @area
}

// Takes in one second's inflow, and gives up what the pumps drew in that second.
pub fn Pit.exchange(edit self, inflow: Liters, pumped: Liters) {
  proved require pumped <= @stored
  claim @inflow == old @inflow + inflow and @pumped == old @pumped + pumped

  // Only a full pit overflows, and what has overflowed never comes back.
  claim @overflowed >= old @overflowed
  claim if @overflowed > old @overflowed { @stored == 5_000 * @area }

  // A spill is a run of seconds in which water overflows.
  claim @is_spilling == (@overflowed > old @overflowed)
  claim @spill_seconds == old @spill_seconds + Int(@is_spilling)
  claim @spill_count == old @spill_count + Int(@is_spilling and not old @is_spilling)

  water = @stored - pumped + inflow
  spilled = max(water - weir_level * @area, 0)
  @inflow += inflow
  @pumped += pumped
  @stored = water - spilled
  @overflowed += spilled

  if spilled > 0 {
    @spill_seconds += 1
    if not @is_spilling { @spill_count += 1 }
  }

  @is_spilling = spilled > 0
}
