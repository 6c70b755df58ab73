// Chooses which chillers should run.
import ./equipment { Lineup, chiller_count, lineup_count, model_of }
import ./power
import ./sharing { Range, Ranges }
import ./weather { WetBulb }

// Returns the available chillers that meet the demand for the least power, or all of them if even
// that isn't enough.
pub fn cheapest_lineup(available: Lineup, demand: Int, wet_bulb: WetBulb) -> Lineup {
  claim available.includes(result)
  claim if available.capacity() >= demand {
    result.capacity() >= demand
  } else {
    result == available
  }

  claim every other: Lineup {
    if available.includes(other) and other.capacity() >= demand {
      running_watts(result, demand, wet_bulb) <= running_watts(other, demand, wet_bulb)
    }
  }

  var best = available
  var least_watts = running_watts(best, demand, wet_bulb)
  for bits in 0..lineup_count {
    invariant least_watts == running_watts(best, demand, wet_bulb)
    invariant every other: Lineup {
      if other.bits < bits and available.includes(other) and other.capacity() >= demand {
        least_watts <= running_watts(other, demand, wet_bulb)
      }
    }

    lineup = Lineup { bits }
    if not available.includes(lineup) or lineup.capacity() < demand { continue }
    watts = running_watts(lineup, demand, wet_bulb)
    if watts < least_watts {
      best = lineup
      least_watts = watts
    }
  }

  best
}

// What the compressors, pumps and fans would draw once these chillers were carrying the demand.
pub fn running_watts(lineup: Lineup, demand: Int, wet_bulb: WetBulb) -> Int {
  var ranges: Ranges = [Range {}; chiller_count], pump_watts = 0
  for id in 0..chiller_count {
    if not lineup.has(id) { continue }
    model = model_of(id)
    ranges[id] = Range { low: model.min_load, high: model.capacity }
    pump_watts += 2 * 1000 * Int(model.pump_kw)
  }

  loads = sharing.share(demand, ranges)
  pump_watts
    + power.compressor_and_fan_watts(power.cheapest_towers(loads, wet_bulb), loads, wet_bulb)
}
