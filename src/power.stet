// The electricity that it takes to make cooling, and the towers that take the least.
import ./equipment { Model, Towers, all_tower_bits, chiller_count, model_of }
import ./sharing { Loads }
import ./weather { WetBulb }

// Condenser water is in thousandths of a degree, and fractions are in millionths. With anything
// coarser, rounding would swap two lineups back and forth as the load passed their crossover.
const million = 1_000_000
const rated_condenser_water = 30_000
const coldest_condenser_water = 15_000  // A bypass around the towers keeps it this warm.

// How far above the wet bulb the towers' water is when they're idle, and how much a full load adds.
const idle_approach = 2000
const loaded_approach = 8000

type CondenserWater = Int where coldest_condenser_water <= it <= 65_000

// No compressor, and no set of pumps or fans, draws as much as a megawatt.
pub type Watts = Int where 0 <= it < million

spec fn are_within_capacity(loads: Loads) -> Bool {
  every id in 0..chiller_count { loads[id] <= model_of(id).capacity }
}

pub fn compressor_watts(model: Model, load: u16, condenser_water: CondenserWater) -> Watts {
  require load <= model.capacity

  if load == 0 { return 0 }
  curve = model.curve
  part = Int(load) * million / model.capacity
  for_load = (
    Int(curve.fixed) * million + curve.linear * part + curve.square * (part * part / million)
  ) / 1000
  for_water = million + curve.per_degree * (condenser_water - rated_condenser_water)
  1000 * Int(curve.full_kw) * (for_load * for_water / million) / million
}

// The temperature of the water that these towers send back to the chillers.
pub fn condenser_water(towers: Towers, loads: Loads, wet_bulb: WetBulb) -> CondenserWater {
  proved require towers.capacity() >= sharing.total(loads)

  capacity = towers.capacity()
  rise = if capacity == 0 { 0 } else { loaded_approach * sharing.total(loads) / capacity }
  max(100 * wet_bulb + idle_approach + rise, coldest_condenser_water)
}

// Another tower costs its fan's power, and saves some of the compressors' by making colder water.
pub fn compressor_and_fan_watts(towers: Towers, loads: Loads, wet_bulb: WetBulb) -> Int {
  proved require are_within_capacity(loads), towers.capacity() >= sharing.total(loads)
  claim if sharing.total(loads) == 0 { result == 1000 * towers.fan_kw() }

  water = condenser_water(towers, loads, wet_bulb)
  var watts = 1000 * towers.fan_kw()
  for id in 0..chiller_count { watts += compressor_watts(model_of(id), loads[id], water) }
  watts
}

pub fn cheapest_towers(loads: Loads, wet_bulb: WetBulb) -> Towers {
  proved require are_within_capacity(loads)
  claim result.capacity() >= sharing.total(loads)
  claim if sharing.total(loads) == 0 { result.bits == 0 }
  claim every other: Towers {
    if other.capacity() >= sharing.total(loads) {
      compressor_and_fan_watts(result, loads, wet_bulb)
        <= compressor_and_fan_watts(other, loads, wet_bulb)
    }
  }

  var best = Towers { bits: all_tower_bits }
  var least_watts = compressor_and_fan_watts(best, loads, wet_bulb)
  for bits in 0..all_tower_bits {
    // With no load, the first combination has no towers and costs nothing, so none can beat it.
    invariant if sharing.total(loads) == 0 {
      if bits == 0 { least_watts > 0 } else { least_watts == 0 and best.bits == 0 }
    }

    towers = Towers { bits }
    if towers.capacity() < sharing.total(loads) { continue }
    watts = compressor_and_fan_watts(towers, loads, wet_bulb)
    if watts < least_watts {
      best = towers
      least_watts = watts
    }
  }

  best
}
