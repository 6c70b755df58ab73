import ./coils
import ./register_map { has_alarm, mains_coil, reading }
import ./weather { Weather }

test "the water stays cold through an outage for the minutes of reserve that were shown" {
  var plant = Plant.new()
  plant.heat = each(333, 1800, 5100)
  plant.advance(each(0, 100, 1000))
  minutes = reading(plant, :reserve_minutes)
  coils.write(edit plant, mains_coil, [false])
  plant.advance(60 * minutes)
  expect reading(plant, :supply) == 70
  plant.advance(60)
  expect has_alarm(plant, :empty_tank)
}

test "the capacity and empty tank alarms are raised no sooner than they have to be" {
  var plant = Plant.new()
  plant.heat = 4900
  expect not has_alarm(plant, :short_of_capacity)
  plant.heat = 4901
  expect has_alarm(plant, :short_of_capacity)

  plant.heat = 1000
  coils.write(edit plant, mains_coil, [false])
  plant.advance(3599)
  expect not has_alarm(plant, :empty_tank)
  plant.advance(1)
  expect has_alarm(plant, :empty_tank)
}

test "a wet bulb below freezing reads as a signed number" {
  var plant = Plant.new()
  plant.set_weather(Weather { temperature: -400, humidity: 100 })
  expect reading(plant, :wet_bulb) == 65536 - 400 and reading(plant, :condenser_water) == 150
}
