// The plant's rules, for the prover. Each part in rules/ has one subject, and this file has the
// terms that they share. NOTES.md names the part for each rule that must always hold. Most rules
// compare the machines before and after a change.
//
// The rules look at each chiller directly, and call none of Sequencer's methods, so that one slip
// can't change both the code and its check. They do use the other types' methods, such as
// `Chiller.is_running`, `Water.is_low` and `Plant.own_choice`, so read those as part of the rules.
part rules/flow, rules/rest, rules/handover, rules/least_run_time, rules/service, rules/leaving
part rules/choice, rules/orders, rules/short_orders, rules/outages, rules/reserve, rules/switches
part rules/meters

import ./chiller { Chiller, Command }
import ./energy { EnergyMeter }
import ./equipment { ChillerId, Lineup }
import ./operating_point { OperatingPoint }
import ./order { Order }
import ./plant { Plant, at_choice, chosen_in }
import ./recent_heat { RecentHeat }
import ./sequencer { Sequencer, Switch }
import ./water { Water, tank_capacity }

// Whether its compressor has started.
spec fn has_started(before: Sequencer, after: Sequencer, id: ChillerId) -> Bool {
  after.chillers[id].is_running() and not before.chillers[id].is_running()
}

spec fn has_stopped(before: Sequencer, after: Sequencer, id: ChillerId) -> Bool {
  before.chillers[id].is_running() and not after.chillers[id].is_running()
}

// A start begins with the valves, well before the compressor starts.
pub spec fn has_begun_start(before: Chiller, after: Chiller) -> Bool {
  is_idle(before) and not is_idle(after)
}

spec fn is_idle(chiller: Chiller) -> Bool { chiller.stage is :off | :pump_run_on | :closing_valves }

// Whether it's running or could start now, for all that the plant knows.
pub spec fn is_available(now: Sequencer, id: ChillerId) -> Bool {
  chiller = now.chillers[id]
  now.has_power
    and not now.is_out_of_service[id]
    and chiller.trip is none
    and (chiller.is_running() or chiller.rest_left == 0)
}

pub spec fn available_capacity(now: Sequencer) -> Int {
  capacity_if_available(now, 0)
    + capacity_if_available(now, 1)
    + capacity_if_available(now, 2)
    + capacity_if_available(now, 3)
}

spec fn capacity_if_available(now: Sequencer, id: ChillerId) -> Int {
  if is_available(now, id) { now.chillers[id].model.capacity } else { 0 }
}

spec fn is_sound(chiller: Chiller) -> Bool {
  not chiller.is_pump_broken and not chiller.are_valves_stuck and not chiller.will_time_out()
}

pub spec fn is_depleted(water: Water) -> Bool {
  water.supply_temperature() > 70 or 2 * water.stored() < tank_capacity
}
