// Whichever chillers are allowed to leave service, the building cools again.
import random
import ./coils
import ./plant { Plant }
import ./register_map { chiller_coil, has_alarm, has_status, is_set, mains_coil, reading }
import ./watcher { capacity_where }

test "whichever chillers may leave after an outage, the supply cools and a low tank recovers" {
  var rng = random.new(each(0..60)), plant = Plant.new()

  // The heats that matter are those that some of the chillers can only just cover.
  plant.heat = max(capacity_where(_ => rng.below(3) > 0) - 100 * rng.below(8), 0)
  plant.advance(rng.below(300))
  coils.write(edit plant, mains_coil, [false])
  plant.advance(rng.below(3600))
  coils.write(edit plant, mains_coil, [true])
  plant.advance(rng.below(900))

  was_low = has_alarm(plant, :low_tank)
  for _ in 0..6 {
    coils.write(edit plant, chiller_coil(rng.below(4), :out_of_service), [true]) catch e {
      expect e == :device_failure
    }
  }

  if [0, 1, 2, 3].any(id => is_set(plant, id, :out_of_service)) {
    // At 500 kW, it takes just over 9 hours to cool the hottest supply and refill the tank.
    plant.advance(10 * 3600)
    expect reading(plant, :supply) == 70
    if was_low { expect not has_alarm(plant, :low_tank) }
  }
}

test "whatever overload follows an accepted request, the building cools and the chiller leaves" {
  var rng = random.new(each(0..40)), plant = Plant.new()
  leaving = rng.below(4)
  plant.heat = 4800
  plant.advance(600)
  plant.heat = 0
  coils.write(edit plant, chiller_coil(leaving, :out_of_service), [true])
  plant.heat = 6000
  plant.advance(rng.below(7200))

  // The heats that matter are those that the rest can only just cover.
  plant.heat = capacity_where(id => id != leaving) - each(0, 1, 499, 500)

  // The start and the overload leave under 2500 kWh to make up, which takes 5 hours at 500 kW.
  plant.advance(5 * 3600)
  expect reading(plant, :supply) == 70 and not has_alarm(plant, :low_tank)
  expect not has_status(plant, leaving, :compressor)
}
