fn Water.run(edit self, seconds: Int, surplus: Int) {
  for _ in 0..seconds { @tick(surplus) }
}

test "the supply stays cold for the minutes promised, and then warms" {
  var water = Water.new()
  expect water.minutes_left(2000) == 30
  water.run(30 * 60, -2000)
  expect water.minutes_left(2000) == 0 and water.supply_temperature() == 70
  water.run(125, -2000)
  expect water.supply_temperature() == 80 and water.return_temperature(1800) == 110
}

test "a warm loop is cooled before the tank is refilled" {
  var water = Water.new()
  water.run(10_000, -6000)
  expect water.supply_temperature() == 600
  water.run(2650, 5000)
  expect water.supply_temperature() == 70 and water.stored() == 0
  water.tick(5000)
  expect water.stored() == 5000
}

test "a refill goes on past the level that began it" {
  var water = Water.new()
  levels: List<(Int, Refill)> = [
    (90, :top_up),
    (89, :steady),
    (50, :steady),
    (49, :urgent),
    (89, :urgent),
    (90, :steady),
    (99, :steady),
    (100, :top_up),
  ]
  for (percent, refill) in levels {
    water.tick(tank_capacity / 100 * percent - water.stored())
    expect water.refill == refill
  }

  expect water.wanted_surplus() == 0
}
