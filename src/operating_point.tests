import ./planner
import ./weather { Weather }

test "a settled plant draws what the planner expected" {
  var plant = Plant.new()
  plant.heat = each(0, 20, 700, 1800, 3000, 4400)
  plant.set_weather(Weather { temperature: each(-100, 250, 400), humidity: 60 })
  plant.advance(7200)
  expect OperatingPoint(plant).total_watts()
    == planner.running_watts(plant.chosen(), plant.heat, plant.wet_bulb)
}
