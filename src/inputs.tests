import ./coils
import ./weather { Weather }

test "the water stays cold through an outage for the minutes of reserve that were shown" {
  var plant = Plant.new()
  plant.heat = each(333, 1800, 5100)
  plant.advance(each(0, 100, 1000))
  minutes = Int(register(plant, 4))
  coils.write(edit plant, 0, [false])
  plant.advance(60 * minutes)
  expect register(plant, 0) == 70
  plant.advance(60)
  expect discrete(plant, 4)
}

test "the capacity and empty tank alarms are raised no sooner than they have to be" {
  var plant = Plant.new()
  plant.heat = 4900
  expect not discrete(plant, 2)
  plant.heat = 4901
  expect discrete(plant, 2)

  plant.heat = 1000
  coils.write(edit plant, 0, [false])
  plant.advance(3599)
  expect not discrete(plant, 4)
  plant.advance(1)
  expect discrete(plant, 4)
}

test "a wet bulb below freezing reads as a signed number" {
  var plant = Plant.new()
  plant.set_weather(Weather { temperature: -400, humidity: 100 })
  expect register(plant, 3) == 65536 - 400 and register(plant, 2) == 150
}
