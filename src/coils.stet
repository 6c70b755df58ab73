// The switches that callers throw.
import ./addresses { chiller_at, field_at }
import ./modbus { Exception }
import ./plant { Plant }
import ./sequencer { ChillerSwitch, RestCouldNotCope, Switch }

const mains_address = 0

// In the order of their addresses.
const chiller_coils: List<ChillerSwitch> = [:tripped, :pump_broken, :valves_stuck, :out_of_service]

pub fn get(plant: Plant, address: Int) -> Bool fails Exception {
  match coil_at(address) {
    :mains => plant.sequencer.has_power
    :chiller(id, :tripped) => plant.sequencer.chillers[id].trip is not none
    :chiller(id, :pump_broken) => plant.sequencer.chillers[id].is_pump_broken
    :chiller(id, :valves_stuck) => plant.sequencer.chillers[id].are_valves_stuck
    :chiller(id, :out_of_service) => plant.sequencer.is_out_of_service[id]
  }
}

// A failure may leave some values written, so call this on a draft.
pub fn write(edit plant: Plant, start: u16, values: [Bool]) fails Exception {
  // Modbus reports a bad address ahead of anything else.
  coils = List.filled_by(values.size, i => coil_at(start + i))
  for i, coil in coils {
    plant.set_switch(coil, values[i]) catch RestCouldNotCope(_) { fail Exception.device_failure }
  }
}

fn coil_at(address: Int) -> Switch fails Exception {
  if address == mains_address { return :mains }
  :chiller(chiller_at(address), field_at(chiller_coils, address))
}
