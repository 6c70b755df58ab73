// The numbers that callers set.
import ./modbus { Exception }
import ./plant { Heat, Plant }

// In the order of their addresses, from 0.
type Register = | heat

fn register_at(address: Int) -> Register fails Exception {
  Register.all.get(address) else fail Exception.illegal_address
}

pub fn get(plant: Plant, address: Int) -> u16 fails Exception {
  match register_at(address) {
    :heat => u16(plant.heat)
  }
}

// A failure may leave some values written, so call this on a draft.
pub fn write(edit plant: Plant, start: u16, values: [u16]) fails Exception {
  // Modbus reports a bad address ahead of a bad value.
  registers = List.filled_by(values.size, i => register_at(start + i))
  for i, register in registers {
    match register {
      :heat => plant.heat = Heat.of(values[i]) else fail Exception.illegal_value
    }
  }
}
