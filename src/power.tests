test "a chiller draws its rated power at full load and 30 degrees" {
  model = each(Model.all)
  expect compressor_watts(model, model.capacity, 30_000) == 1000 * Int(model.curve.full_kw)
}

// By hand: 175 kW * (0.16 + 0.54 / 2 + 0.3 / 4) * (1 - 10 * 0.02).
expect compressor_watts(:screw, 500, 20_000) == 70_700

test "which chiller is the more efficient depends on the load" {
  expect compressor_watts(:magnetic, 700, 30_000) < compressor_watts(:centrifugal, 700, 30_000)
  expect compressor_watts(:magnetic, 1400, 30_000) > compressor_watts(:centrifugal, 1400, 30_000)
}

test "more towers make colder water, down to 15 degrees" {
  expect condenser_water(Towers { bits: 0b001 }, [1250, 0, 0, 0], 200) == 26_000
  expect condenser_water(Towers { bits: 0b111 }, [1250, 0, 0, 0], 200) == 24_000
  expect condenser_water(Towers { bits: 0b111 }, [1250, 0, 0, 0], -100) == 15_000
}

test "fans run only where they pay for themselves" {
  expect cheapest_towers([0, 0, 0, 0], 200).bits == 0
  expect cheapest_towers([0, 0, 0, 300], 200).bits == 0b100
  expect cheapest_towers([2000, 400, 0, 0], -100).bits == 0b110
  expect cheapest_towers([2000, 400, 0, 0], 200).bits == 0b101
  expect cheapest_towers([2000, 1400, 1000, 500], -100).bits == 0b111
}
