// The numbers that callers set.
import ./modbus { Exception }
import ./plant { Heat, Plant }
import ./weather { AirTemperature, Humidity, Weather }

// The most simulated seconds that one request may ask for, since other callers wait meanwhile.
const max_advance = 3600

// In the order of their addresses, from 0.
type Register = heat | outdoor_temperature | humidity | advance

fn register_at(address: Int) -> Register fails Exception {
  Register.all.get(address) else fail Exception.illegal_address
}

pub fn get(plant: Plant, address: Int) -> u16 fails Exception {
  match register_at(address) {
    :heat => u16(plant.heat)
    :outdoor_temperature => modbus.from_signed(plant.weather.temperature)
    :humidity => u16(plant.weather.humidity)
    :advance => 0
  }
}

// A failure may leave some values written, so call this on a draft.
pub fn write(edit plant: Plant, start: u16, values: [u16]) fails Exception {
  // Modbus reports a bad address ahead of a bad value.
  registers = List.filled_by(values.size, i => register_at(start + i))
  for i, register in registers { set(edit plant, register, values[i]) }
}

fn set(edit plant: Plant, register: Register, value: u16) fails Exception {
  match register {
    :heat => plant.heat = Heat.of(value) else fail Exception.illegal_value
    :outdoor_temperature => {
      temperature = AirTemperature.of(modbus.to_signed(value)) else fail Exception.illegal_value
      plant.set_weather(Weather { ..plant.weather, temperature })
    }
    :humidity => {
      humidity = Humidity.of(value) else fail Exception.illegal_value
      plant.set_weather(Weather { ..plant.weather, humidity })
    }
    :advance => {
      if value > max_advance { fail Exception.illegal_value }
      plant.advance(value)
    }
  }
}
