// What callers can only read: the input registers and the discrete inputs. Each variant below lists
// its values in the order of their addresses.
import ./addresses { chiller_at, field_at, is_for_plant }
import ./equipment { ChillerId, Lineup }
import ./operating_point { OperatingPoint, tenths_of_kw }
import ./modbus { Exception }
import ./plant { Plant }
import ./rules
import ./sharing
import ./water { tank_capacity }

// The minutes that are shown when the tank isn't empty, and nothing would draw on it.
const unlimited = 65535

type PlantRegister =
  | supply_temperature
  | return_temperature
  | condenser_water
  | wet_bulb
  | reserve_minutes
  | minutes_at_this_shortfall
  | tank_charge
  | cooling
  | total_power
  | compressor_power
  | pump_power
  | fan_power
  | demand
  | available_capacity
  | chosen_chillers
  | running_chillers
  | running_towers
  | elapsed_high
  | elapsed_low
  | order_status
  | own_choice
  | energy_high
  | energy_low

type ChillerRegister =
  | stage
  | load
  | compressor_power
  | rest_left
  | trip
  | capacity
  | min_load
  | starts
  | least_run_left

type Alarm = outage | trip | short_of_capacity | low_tank | empty_tank | short_order
type ChillerStatus = valves_open | condenser_pump | chilled_pump | proven_flow | compressor

pub fn register(plant: Plant, address: Int) -> u16 fails Exception {
  claim if address == 4 {
    succeeds and shows_minutes(result, plant.water.stored(), plant.heat)
  }

  claim if address == 5 {
    succeeds and shows_minutes(result, plant.water.stored(), -plant.surplus())
  }

  // An empty tank never shows minutes left.
  claim if address is 4 | 5 and plant.water.stored() == 0 { succeeds and result == 0 }

  claim if address == 8 { succeeds and result == rules.shown_power(plant) }
  claim if address == 14 { succeeds and result == plant.chosen().bits }
  claim if address == 19 { succeeds and result == rules.who_chooses(plant) }
  claim if address == 20 { succeeds and result == plant.own_choice().bits }
  claim if address == 21 { succeeds and result == plant.energy.used / 3600 / 65536 }
  claim if address == 22 { succeeds and result == plant.energy.used / 3600 % 65536 }
  claim every id: ChillerId {
    if address == 100 * (id + 1) + 7 { succeeds and result == plant.sequencer.chillers[id].starts }
  }

  claim every id: ChillerId {
    if address == 100 * (id + 1) + 8 {
      succeeds and result == plant.sequencer.chillers[id].least_run_left
    }
  }

  if is_for_plant(address) {
    return plant_register(plant, field_at(PlantRegister.all, address))
  }

  chiller_register(plant, chiller_at(address), field_at(ChillerRegister.all, address))
}

spec fn shows_minutes(shown: Int, stored: Int, draw: Int) -> Bool {
  if stored == 0 { return shown == 0 }
  if draw > 0 { 60 * shown * draw <= stored < 60 * (shown + 1) * draw } else { shown == 65535 }
}

pub fn discrete(plant: Plant, address: Int) -> Bool fails Exception {
  claim if address == 3 { succeeds and result == plant.water.is_low() }
  claim if address == 4 { succeeds and result == (plant.water.stored() == 0) }
  claim if address == 5 {
    succeeds and result == (plant.order.time_left > 0 and rules.is_order_short(plant))
  }

  if is_for_plant(address) { return is_raised(plant, field_at(Alarm.all, address)) }
  chiller = plant.sequencer.chillers[chiller_at(address)]
  match field_at(ChillerStatus.all, address) {
    :valves_open => chiller.are_valves_open()
    :condenser_pump => chiller.stage.condenser_pump
    :chilled_pump => chiller.stage.chilled_pump
    :proven_flow => chiller.has_proven_flow()
    :compressor => chiller.is_running()
  }
}

fn plant_register(plant: Plant, field: PlantRegister) -> u16 {
  match field {
    :supply_temperature => modbus.from_signed(plant.water.supply_temperature())
    :return_temperature => modbus.from_signed(plant.water.return_temperature(plant.heat))
    :condenser_water => modbus.from_signed(OperatingPoint(plant).condenser_water)
    :wet_bulb => modbus.from_signed(plant.wet_bulb)
    :reserve_minutes => u16(plant.water.minutes_left(plant.heat) else unlimited)
    :minutes_at_this_shortfall => u16(plant.water.minutes_left(-plant.surplus()) else unlimited)
    :tank_charge => u16(1000 * plant.water.stored() / tank_capacity)
    :cooling => u16(sharing.total(plant.loads()))
    :total_power => tenths_of_kw(OperatingPoint(plant).total_watts())
    :compressor_power => tenths_of_kw(OperatingPoint(plant).compressor_watts.sum())
    :pump_power => tenths_of_kw(OperatingPoint(plant).pump_watts)
    :fan_power => tenths_of_kw(OperatingPoint(plant).fan_watts)
    :demand => u16(plant.demand())
    :available_capacity => u16(plant.sequencer.available().capacity())
    :chosen_chillers => plant.chosen().bits
    :running_chillers => Lineup.of(id => plant.sequencer.chillers[id].is_running()).bits
    :running_towers => OperatingPoint(plant).towers.bits
    :elapsed_high => u16(plant.elapsed >> 16)
    :elapsed_low => u16.wrap(plant.elapsed)
    :order_status => u16(Int(plant.order_status()))
    :own_choice => plant.own_choice().bits
    :energy_high => u16(plant.energy.tenths_of_kwh() >> 16)
    :energy_low => u16.wrap(plant.energy.tenths_of_kwh())
  }
}

fn chiller_register(plant: Plant, id: ChillerId, field: ChillerRegister) -> u16 {
  chiller = plant.sequencer.chillers[id]
  match field {
    :stage => u16(Int(chiller.stage))
    :load => plant.loads()[id]
    :compressor_power => tenths_of_kw(OperatingPoint(plant).compressor_watts[id])
    :rest_left => if chiller.is_running() { 0 } else { chiller.rest_left }
    :trip => chiller.trip?.code else 0
    :capacity => chiller.model.capacity
    :min_load => chiller.model.min_load
    :starts => chiller.starts
    :least_run_left => chiller.least_run_left
  }
}

fn is_raised(plant: Plant, alarm: Alarm) -> Bool {
  match alarm {
    :outage => not plant.sequencer.has_power
    :trip => plant.sequencer.chillers.any(chiller => chiller.trip is not none)
    :short_of_capacity => plant.sequencer.available().capacity() < plant.heat
    :low_tank => plant.water.is_low()
    :empty_tank => plant.water.stored() == 0
    :short_order => plant.order.time_left > 0 and plant.is_order_short()
  }
}
