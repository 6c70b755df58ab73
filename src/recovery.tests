// Whichever chillers are allowed to leave service, the building cools again.
import random
import ./coils
import ./inputs { discrete, register }
import ./plant { Plant }
import ./watcher { block, capacity_where }

test "whichever chillers may leave after an outage, the supply cools and a low tank recovers" {
  var rng = random.new(each(0..60)), plant = Plant.new()

  // The heats that matter are those that some of the chillers can only just cover.
  plant.heat = max(capacity_where(_ => rng.below(3) > 0) - 100 * rng.below(8), 0)
  plant.advance(rng.below(300))
  coils.write(edit plant, 0, [false])
  plant.advance(rng.below(3600))
  coils.write(edit plant, 0, [true])
  plant.advance(rng.below(900))

  was_low = discrete(plant, 3)
  for _ in 0..6 {
    coils.write(edit plant, u16(block(rng.below(4)) + 3), [true]) catch e {
      expect e == :device_failure
    }
  }

  if [0, 1, 2, 3].any(id => coils.get(plant, block(id) + 3)) {
    // At 500 kW, it takes just over 9 hours to cool the hottest supply and refill the tank.
    plant.advance(10 * 3600)
    expect register(plant, 0) == 70
    if was_low { expect not discrete(plant, 3) }
  }
}

test "whatever overload follows an accepted request, the building cools and the chiller leaves" {
  var rng = random.new(each(0..40)), plant = Plant.new()
  leaving = rng.below(4)
  plant.heat = 4800
  plant.advance(600)
  plant.heat = 0
  coils.write(edit plant, u16(block(leaving) + 3), [true])
  plant.heat = 6000
  plant.advance(rng.below(7200))

  // The heats that matter are those that the rest can only just cover.
  plant.heat = capacity_where(id => id != leaving) - each(0, 1, 499, 500)

  // The start and the overload leave under 2500 kWh to make up, which takes 5 hours at 500 kW.
  plant.advance(5 * 3600)
  expect register(plant, 0) == 70 and not discrete(plant, 3)
  expect not discrete(plant, block(leaving) + 4)
}
