const all_four: Lineup = Lineup { bits: 0b1111 }

// README.md's table: capacity, minimum, pumps, full power, the curve's terms, and change per
// degree.
const data_sheets: [[F64; 8]; 4] = [
  [2000.0, 600.0, 40.0, 310.0, 0.18, 0.33, 0.49, 0.022],
  [1400.0, 280.0, 30.0, 240.0, 0.07, 0.28, 0.65, 0.032],
  [1000.0, 250.0, 18.0, 175.0, 0.16, 0.54, 0.30, 0.020],
  [500.0, 50.0, 10.0, 105.0, 0.04, 0.86, 0.10, 0.016],
]

// The capacity and fan power of each combination of towers.
const tower_sheets: [(F64, F64); 7] = [
  (900.0, 8.0),
  (1600.0, 18.0),
  (2500.0, 30.0),
  (2500.0, 26.0),
  (3400.0, 38.0),
  (4100.0, 48.0),
  (5000.0, 56.0),
]

// A plain model in floats, which shares nothing with the code. It's none if the lineup is too
// small.
fn model_kw(bits: u8, demand: F64, wet_bulb: F64) -> F64? {
  sheets = [0, 1, 2, 3].filter(id => ((bits >> id) & 1) == 1).map(id => data_sheets[id])
  most = sheets.sum(sheet => sheet[0])
  least = sheets.sum(sheet => sheet[1])
  if most < demand { return none }
  cooling = max(demand, least)

  totals = tower_sheets.filter(towers => towers.0 >= cooling).map(((tower_capacity, fans)) => {
    water = max(wet_bulb + 2.0 + 8.0 * cooling / tower_capacity, 15.0)
    fans + sheets.sum(sheet => {
      [capacity, minimum, pumps, full, a, b, c, per_degree] = sheet
      x = (minimum + (capacity - minimum) * (cooling - least) / (most - least)) / capacity
      pumps + full * (a + b * x + c * x * x) * (1.0 + per_degree * (water - 30.0))
    })
  })

  totals.min_by(kw => kw)
}

test "a plain model finds nothing cheaper, apart from rounding" {
  for wet_bulb in -400..=550 by 50 {
    for demand in 10..=4900 by 10 {
      chosen = cheapest_lineup(all_four, demand, wet_bulb)
      costs = List.filled_by(16, bits => model_kw(u8(bits), F64(demand), F64(wet_bulb) / 10.0))
      cost = costs[chosen.bits] else panic("the chosen lineup is too small")

      rounding = 0.001 * cost  // The code shares the load in whole kW.
      expect (F64(running_watts(chosen, demand, wet_bulb)) / 1000.0 - cost).abs() <= rounding
      expect costs.filter_map(kw => kw).all(kw => cost <= kw + rounding)
    }
  }
}

// A lineup that's never the cheapest of all may still be, once a chiller is unavailable.
test "the plain model agrees on the price of every lineup" {
  lineup = Lineup { bits: u8(each(1..16)) }
  least = [0, 1, 2, 3].sum(id => if lineup.has(id) { [600, 280, 250, 50][id] } else { 0 })
  for wet_bulb in -400..=550 by 50 {
    for demand in 10..=lineup.capacity() by 10 {
      cost = model_kw(lineup.bits, F64(demand), F64(wet_bulb) / 10.0) else panic("it's too small")

      // Sharing in whole kW moves a price by up to 0.11%. Tenths of a range share out evenly,
      // which leaves the water's last thousandth of a degree, worth 20 W, and a few whole watts.
      is_even = 10 * (demand - least) % (lineup.capacity() - least) == 0
      rounding = if is_even { 0.03 } else { 0.0011 * cost }
      expect (F64(running_watts(lineup, demand, wet_bulb)) / 1000.0 - cost).abs() <= rounding
    }
  }
}

test "each chiller has a load for which it's the cheapest" {
  (demand, bits) = each((0, 0), (200, 0b1000), (700, 0b0010), (1800, 0b0001))
  expect cheapest_lineup(all_four, demand, 180).bits == bits
}

test "the weather changes the choice" {
  expect cheapest_lineup(all_four, 1100, 50).bits == 0b0010
  expect cheapest_lineup(all_four, 1100, 280).bits == 0b0001
}

test "a demand that can't be met gets every available chiller" {
  expect cheapest_lineup(Lineup { bits: 0b1010 }, 1901, 180).bits == 0b1010
  expect cheapest_lineup(Lineup {}, 1, 180).bits == 0
}
