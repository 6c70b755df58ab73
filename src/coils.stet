// The switches that callers throw.
import ./addresses { chiller_at, field_at }
import ./modbus { Exception }
import ./plant { Plant }
import ./rules
import ./sequencer { ChillerSwitch, RestCouldNotCope, Switch }

const mains_address = 0

// In the order of their addresses.
const chiller_coils: List<ChillerSwitch> = [:tripped, :pump_broken, :valves_stuck, :out_of_service]

pub fn get(plant: Plant, address: Int) -> Bool fails Exception {
  claim if succeeds { result == rules.position(plant.sequencer, coil_at(address)) }

  match coil_at(address) {
    :mains => plant.sequencer.has_power
    :chiller(id, :tripped) => plant.sequencer.chillers[id].trip is not none
    :chiller(id, :pump_broken) => plant.sequencer.chillers[id].is_pump_broken
    :chiller(id, :valves_stuck) => plant.sequencer.chillers[id].are_valves_stuck
    :chiller(id, :out_of_service) => plant.sequencer.is_out_of_service[id]
  }
}

// A failure may leave some values written, so call this on a draft.
pub fn write(edit plant: Plant, start: u16, values: [Bool]) fails Exception {
  // It throws these switches in order, unless one is refused, and does nothing else.
  claim if coils_at(start, values.size) returns switches {
    after_switches(old plant, switches, values) == if succeeds { plant } else { none }
  }

  // Modbus reports a bad address ahead of anything else.
  coils = coils_at(start, values.size)
  for i, coil in coils {
    invariant after_switches(old plant, coils[..i], values) == plant

    plant.set_switch(coil, values[i]) catch RestCouldNotCope(_) { fail Exception.device_failure }
  }
}

spec fn after_switches(plant: Plant, switches: [Switch], values: [Bool]) -> Plant? {
  last = switches.last() else return plant
  at = switches.size - 1
  after_switch(try after_switches(plant, switches[..at], values), last, try values.get(at))
}

// A claim can't call `set_switch` itself, since that edits the plant.
fn after_switch(plant: Plant, switch: Switch, is_on: Bool) -> Plant? {
  var next = copy plant
  next.set_switch(switch, is_on) catch RestCouldNotCope(_) { return none }
  next
}

fn coils_at(start: u16, count: Size) -> List<Switch> fails Exception {
  List.filled_by(count, i => coil_at(start + i))
}

fn coil_at(address: Int) -> Switch fails Exception {
  if address == mains_address { return :mains }
  :chiller(chiller_at(address), field_at(chiller_coils, address))
}
