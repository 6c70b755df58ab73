// The tests' own names for what's at README.md's addresses. They're written out here, apart from
// the server's, so that a slip in the server's map fails a test.
import ./coils
import ./inputs
import ./plant { Plant }

pub table Alarm     | address: Int {
  outage            | 0
  trip              | 1
  short_of_capacity | 2
  low_tank          | 3
  empty_tank        | 4
  short_order       | 5
}

pub table Reading    | address: Int {
  supply             | 0
  condenser_water    | 2
  wet_bulb           | 3
  reserve_minutes    | 4
  shortfall_minutes  | 5
  tank_charge        | 6
  cooling            | 7
  total_power        | 8
  compressor_power   | 9
  pump_power         | 10
  fan_power          | 11
  demand             | 12
  available_capacity | 13
  chosen             | 14
  running            | 15
  towers             | 16
  order_status       | 19
  own_choice         | 20
  energy_high        | 21
  energy_low         | 22
}

// The next three are offsets in a chiller's block.
pub table ChillerReading | offset: Int {
  stage                  | 0
  load                   | 1
  compressor_power       | 2
  rest_left              | 3
  trip                   | 4
  starts                 | 7
  least_run_left         | 8
}

pub table ChillerStatus | offset: Int {
  valves_open           | 0
  condenser_pump        | 1
  chilled_pump          | 2
  proven_flow           | 3
  compressor            | 4
}

pub table ChillerCoil | offset: Int {
  tripped             | 0
  pump_broken         | 1
  valves_stuck        | 2
  out_of_service      | 3
}

pub const mains_coil: u16 = 0

fn block(id: Int) -> Int { 100 * (id + 1) }

pub fn chiller_coil(id: Int, coil: ChillerCoil) -> u16 { u16(block(id) + coil.offset) }

pub fn reading(plant: Plant, which: Reading) -> Int { inputs.register(plant, which.address) }

pub fn chiller_reading(plant: Plant, id: Int, which: ChillerReading) -> Int {
  inputs.register(plant, block(id) + which.offset)
}

pub fn has_alarm(plant: Plant, alarm: Alarm) -> Bool { inputs.discrete(plant, alarm.address) }

pub fn has_status(plant: Plant, id: Int, status: ChillerStatus) -> Bool {
  inputs.discrete(plant, block(id) + status.offset)
}

pub fn has_power(plant: Plant) -> Bool { coils.get(plant, mains_coil) }

pub fn is_set(plant: Plant, id: Int, coil: ChillerCoil) -> Bool {
  coils.get(plant, chiller_coil(id, coil))
}
