// The numbers that callers set.
import ./equipment { LeastRunTime, Lineup, lineup_count }
import ./modbus { Exception }
import ./plant { Heat }
import ./simulation { Simulation, Speed }
import ./weather { AirTemperature, Humidity, Weather }

// The most simulated seconds that one request may ask for, since other callers wait meanwhile.
const max_advance = 3600

// In the order of their addresses, from 0.
type Register =
  | heat
  | outdoor_temperature
  | humidity
  | advance
  | speed
  | order
  | order_time
  | least_run_time

fn register_at(address: Int) -> Register fails Exception {
  Register.all.get(address) else fail Exception.illegal_address
}

pub fn get(simulation: Simulation, address: Int) -> u16 fails Exception {
  match register_at(address) {
    :heat => u16(simulation.plant.heat)
    :outdoor_temperature => modbus.from_signed(simulation.plant.weather.temperature)
    :humidity => u16(simulation.plant.weather.humidity)
    :advance => 0
    :speed => u16(simulation.speed)
    :order => simulation.plant.order.chillers.bits
    :order_time => simulation.plant.order.time_left
    :least_run_time => simulation.plant.least_run_time
  }
}

// A failure may leave some values written, so call this on a draft.
pub fn write(edit simulation: Simulation, start: u16, values: [u16]) fails Exception {
  // The new heat and weather take effect, any seconds that were asked for pass, the new order and
  // least run time take effect, and that's all.
  claim if succeeds {
    simulation.plant.has_only_ticked(old simulation.plant, seconds_in(start, values))
  }

  claim if succeeds { holds(old simulation, simulation, start, values) }
  claim succeeds == are_valid(start, values)

  // Modbus reports a bad address ahead of a bad value.
  registers = List.filled_by(values.size, i => register_at(start + i))
  for i, register in registers {
    // Each claim holds for the values that have been written so far.
    invariant simulation.plant.has_only_ticked(old simulation.plant, seconds_in(start, values[..i]))
    invariant holds(old simulation, simulation, start, values[..i])
    invariant are_valid(start, values[..i])

    prove Int(register) == start + i

    // No time has passed yet when the heat or the weather is set, and none passes after an order or
    // a least run time is.
    prove if start + i <= address_of(:advance) {
      seconds_in(start, values[..i]) == 0
        and simulation.plant.order == old simulation.plant.order
        and simulation.plant.least_run_time == old simulation.plant.least_run_time
    }

    set(edit simulation, register, values[i])
  }
}

// Each register reads as it was written, or else as it did before, less the order's time that
// passed.
spec fn holds(before: Simulation, after: Simulation, start: Int, values: [u16]) -> Bool {
  (was, now) = (before.plant, after.plant)
  time_left = max(was.order.time_left - seconds_in(start, values), 0)
  now.heat == (written_to(:heat, start, values) else was.heat)
    and u16.wrap(now.weather.temperature)
      == (written_to(:outdoor_temperature, start, values) else u16.wrap(was.weather.temperature))
    and now.weather.humidity == (written_to(:humidity, start, values) else was.weather.humidity)
    and after.speed == (written_to(:speed, start, values) else before.speed)
    and now.order.chillers.bits == (written_to(:order, start, values) else was.order.chillers.bits)
    and now.order.time_left == (written_to(:order_time, start, values) else time_left)
    and now.least_run_time == (written_to(:least_run_time, start, values) else was.least_run_time)
}

// The value that a write gives this register, or none if the write doesn't cover it.
spec fn written_to(register: Register, start: Int, values: [u16]) -> u16? {
  values.get(address_of(register) - start)
}

// These are README.md's addresses. They're written out so that the claims check Register's order.
spec fn address_of(register: Register) -> Int {
  match register {
    :heat => 0
    :outdoor_temperature => 1
    :humidity => 2
    :advance => 3
    :speed => 4
    :order => 5
    :order_time => 6
    :least_run_time => 7
  }
}

spec fn are_valid(start: Int, values: [u16]) -> Bool {
  every i, value in values {
    Register.all.get(start + i) is some(register) and is_in_range(register, value)
  }
}

spec fn seconds_in(start: Int, values: [u16]) -> Int { written_to(:advance, start, values) else 0 }

fn set(edit simulation: Simulation, register: Register, value: u16) fails Exception {
  spec seconds = if register is :advance { Int(value) } else { 0 }
  claim succeeds == is_in_range(register, value)
  claim if succeeds {
    simulation.plant.has_only_ticked(old simulation.plant, seconds)
  }

  claim if succeeds and register is not :advance { get(simulation, Int(register)) == value }
  claim every other: Register {
    was = get(old simulation, Int(other))
    other == register
      or get(simulation, Int(other))
        == if succeeds and other is :order_time { max(was - seconds, 0) } else { was }
  }

  match register {
    :heat => simulation.plant.heat = Heat.of(value) else fail Exception.illegal_value
    :outdoor_temperature => {
      temperature = AirTemperature.of(modbus.to_signed(value)) else fail Exception.illegal_value
      simulation.plant.set_weather(Weather { ..simulation.plant.weather, temperature })
    }
    :humidity => {
      humidity = Humidity.of(value) else fail Exception.illegal_value
      simulation.plant.set_weather(Weather { ..simulation.plant.weather, humidity })
    }
    :advance => {
      if value > max_advance { fail Exception.illegal_value }
      simulation.plant.advance(value)
    }
    :speed => simulation.set_speed(Speed.of(value) else fail Exception.illegal_value)
    :order => {
      if value >= lineup_count { fail Exception.illegal_value }
      simulation.plant.order.chillers = Lineup { bits: u8(value) }
    }
    :order_time => simulation.plant.order.time_left = value
    :least_run_time =>
      simulation.plant.least_run_time = LeastRunTime.of(value) else fail Exception.illegal_value
  }
}

spec fn is_in_range(register: Register, value: Int) -> Bool {
  match register {
    :heat => value <= 6000
    :outdoor_temperature => value <= 550 or value >= 65536 - 400
    :humidity => value <= 100
    :advance | :speed | :least_run_time => value <= 3600
    :order => value <= 15
    :order_time => true
  }
}
