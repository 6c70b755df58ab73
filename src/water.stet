// The cold water tank and the building's loop. The tank makes up whatever the chillers don't, and
// the loop only warms once the tank is spent. Energy is in kJ, which is a kW for a second, and
// temperatures are in tenths of a degree.

pub const tank_capacity = 3_600_000  // 1000 kWh

// A flow of cooling in kW, which is never so great as to move more than the tank in a second.
type Flow = Int where -tank_capacity <= it <= tank_capacity

const supply_setpoint = 70
const loop_kj_per_tenth = 25_000  // about 60 cubic meters of water
const loop_kw_per_tenth = 60      // about 140 liters a second

// At 60 C, the loop is taken to lose heat to its surroundings as fast as it gains it.
const hottest_supply = 600
const least_cold = (supply_setpoint - hottest_supply) * loop_kj_per_tenth

// How hard the plant works to refill the tank. It chooses chillers for the heat plus `planned_kw`,
// and they put in up to `max_kw`. An urgent refill asks for more than the plant has.
pub table Refill | planned_kw: u16 | max_kw: u16 {
  top_up         | 0               | 500
  steady         | 500             | 500
  urgent         | 5000            | 5000
}

pub type Water {
  // what the tank holds or, below 0, the heat that's built up in the loop
  cold: Int = tank_capacity,
  pub readonly refill: Refill = :top_up,
} where least_cold <= cold <= tank_capacity
  claim match @refill {
    :top_up => 100 * @cold >= 90 * tank_capacity
    :steady => 100 * @cold >= 50 * tank_capacity and @cold < tank_capacity
    :urgent => 100 * @cold < 90 * tank_capacity
  }

pub fn Water.new() -> Water { Water {} }

pub fn Water.stored(self) -> Int { max(@cold, 0) }

// Whether the low tank alarm is on.
pub fn Water.is_low(self) -> Bool {
  claim if 100 * @stored() < 50 * tank_capacity { result }
  claim if 100 * @stored() >= 90 * tank_capacity { not result }

  @refill is :urgent
}

// The cooling that a low tank and the loop are missing. It's 0 once the alarm is off.
pub spec fn Water.missing_while_low(self) -> Int {
  if @is_low() { tank_capacity - @cold } else { 0 }
}

pub fn Water.supply_temperature(self) -> Int {
  claim result >= 70 and if @stored() > 0 { result == 70 }

  supply_setpoint + max(-@cold, 0) / loop_kj_per_tenth
}

pub fn Water.return_temperature(self, heat: Int) -> Int {
  @supply_temperature() + heat / loop_kw_per_tenth
}

// How much the chillers should make beyond the building's heat.
pub fn Water.wanted_surplus(self) -> Int { min(Int(@refill.max_kw), tank_capacity - @cold) }

// Lets one second pass, in which the chillers made `surplus` kW more than the building's heat. What
// a full tank can't take is wasted.
pub fn Water.tick(edit self, surplus: Flow) {
  // The tank never gains cooling that wasn't made, and makes up every shortfall until it's spent.
  claim @stored() <= max((old self).stored() + surplus, 0)
  claim if (old self).stored() > 0 {
    @stored() == min(max((old self).stored() + surplus, 0), tank_capacity)
  }

  claim if (old self).stored() + surplus >= 0 {
    @supply_temperature() <= (old self).supply_temperature()
  }

  // A surplus raises no alarm, and all of it goes to refill a low tank.
  claim if surplus >= 0 and @is_low() {
    0 <= @missing_while_low() == (old self).missing_while_low() - surplus
  }

  @cold = (@cold + surplus).clamp(least_cold, tank_capacity)
  @refill = next_refill(@refill, 100 * max(@cold, 0) / tank_capacity)
}

// Each kind of refill ends well above where it begins, so that no chiller cycles at a threshold.
table next_refill(refill: Refill, percent_full: Int) -> Refill {
  _                  | 0..=49  => :urgent
  :urgent            | 50..=89 => :urgent
  _                  | 50..=89 => :steady
  :urgent or :steady | 90..=99 => :steady
  _                  | _       => :top_up
}

// The whole minutes for which the tank could supply `draw` kW, or none if it would never be empty.
pub fn Water.minutes_left(self, draw: Flow) -> Int? {
  claim (result is none) == (draw <= 0 and @stored() > 0)
  claim if @stored() == 0 { result == 0 }
  claim if draw > 0 and result is some(minutes) {
    60 * minutes * draw <= @stored() < 60 * (minutes + 1) * draw
  }

  if @stored() == 0 { return 0 }
  if draw <= 0 { none } else { @stored() / (60 * draw) }
}
