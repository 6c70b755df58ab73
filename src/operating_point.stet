// The towers, the condenser water and the power that the plant draws, at one instant.
import ./equipment { Towers, chiller_count }
import ./plant { Plant }
import ./power { Watts }
import ./sharing

pub data OperatingPoint {
  towers: Towers,
  condenser_water: Int,           // in tenths of a degree
  compressor_watts: List<Watts>,  // for each chiller
  pump_watts: Watts,
  fan_watts: Watts,
} where compressor_watts.size == chiller_count

pub fn OperatingPoint.new(plant: Plant) -> OperatingPoint {
  claim if not plant.sequencer.has_power { result.total_watts() == 0 and result.towers.bits == 0 }

  // No other towers that could serve the chillers cost less in this weather.
  claim result.towers.capacity() >= sharing.total(plant.loads())
  claim every other: Towers {
    if other.capacity() >= sharing.total(plant.loads()) {
      power.compressor_and_fan_watts(result.towers, plant.loads(), plant.wet_bulb)
        <= power.compressor_and_fan_watts(other, plant.loads(), plant.wet_bulb)
    }
  }

  loads = plant.loads()
  chillers = plant.sequencer.chillers
  prove if not plant.sequencer.has_power {
    every id in 0..chiller_count { loads[id] == 0 and chillers[id].pump_watts() == 0 }
  }

  towers = power.cheapest_towers(loads, plant.wet_bulb)
  water = power.condenser_water(towers, loads, plant.wet_bulb)
  OperatingPoint {
    towers,
    condenser_water: water / 100,
    compressor_watts: List.filled_by(
      chillers.size,
      id => power.compressor_watts(chillers[id].model, loads[id], water),
    ),
    pump_watts: chillers.sum(chiller => chiller.pump_watts()),
    fan_watts: 1000 * towers.fan_kw(),
  }
}

pub fn OperatingPoint.total_watts(self) -> Int {
  @compressor_watts.sum() + @pump_watts + @fan_watts
}

pub fn tenths_of_kw(watts: Int) -> u16 {
  require 0 <= watts / 100 <= 65535

  u16(watts / 100)
}
