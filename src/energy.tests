test "the reading rolls over to 0, and loses nothing in doing so" {
  var meter = EnergyMeter { used: 3600 * 4_294_967_296 - 1 }
  expect meter.tenths_of_kwh() == 4_294_967_295
  meter.tick(3600)
  expect meter.tenths_of_kwh() == 0
  meter.tick(1)
  expect meter.tenths_of_kwh() == 1
}
