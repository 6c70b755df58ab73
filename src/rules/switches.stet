// What a write to a coil does, and that nothing else moves a switch.
part of rules

pub spec fn position(now: Sequencer, switch: Switch) -> Bool {
  match switch {
    :mains => now.has_power
    :chiller(id, :tripped) => now.chillers[id].trip is not none
    :chiller(id, :pump_broken) => now.chillers[id].is_pump_broken
    :chiller(id, :valves_stuck) => now.chillers[id].are_valves_stuck
    :chiller(id, :out_of_service) => now.is_out_of_service[id]
  }
}

// A switch takes the position that's asked for, and moves no other. A broken pump may trip its own
// chiller, and a trip lasts until it's reset.
pub spec fn sets_only(before: Sequencer, after: Sequencer, switch: Switch, is_on: Bool) -> Bool {
  position(after, switch) == is_on
    and (switch is :mains or after.has_power == before.has_power)
    and every id: ChillerId {
      is_left_alone(before, after, :chiller(id, :pump_broken), switch)
        and is_left_alone(before, after, :chiller(id, :valves_stuck), switch)
        and is_left_alone(before, after, :chiller(id, :out_of_service), switch)
        and if after.chillers[id].trip != before.chillers[id].trip {
          switch == :chiller(id, :tripped)
            or (switch == :chiller(id, :pump_broken) and is_on and before.chillers[id].trip is none)
        }
    }
}

spec fn is_left_alone(before: Sequencer, after: Sequencer, other: Switch, thrown: Switch) -> Bool {
  other == thrown or position(after, other) == position(before, other)
}

// A switch starts nothing and shortens no wait. It only stops a chiller by an outage or its own
// fault.
pub spec fn switches_safely(
  before: Sequencer,
  after: Sequencer,
  switch: Switch,
  is_on: Bool,
) -> Bool {
  after.start_gap_left == before.start_gap_left and every id: ChillerId {
    after.chillers[id].rest_left == before.chillers[id].rest_left
      and not has_started(before, after, id)
      and gains_no_time(before.chillers[id], after.chillers[id])
      and if has_stopped(before, after, id) { is_fault_of(id, switch, is_on) }
  }
}

spec fn gains_no_time(before: Chiller, after: Chiller) -> Bool {
  after.valve_travel == before.valve_travel
    and after.flow_time <= before.flow_time
    and if after.is_running() {
      after.stage == before.stage
        and after.loading_left() == before.loading_left()
        and after.least_run_left == before.least_run_left
    }
}

spec fn is_fault_of(id: ChillerId, switch: Switch, is_on: Bool) -> Bool {
  match switch {
    :mains => not is_on
    :chiller(target, kind) => target == id and is_on and kind is :tripped | :pump_broken
  }
}

// A controller may write its coils on every scan, so a switch that doesn't move changes nothing.
// One that does only holds up the chillers that it stops or breaks.
pub spec fn disturbs_no_start(
  before: Sequencer,
  after: Sequencer,
  switch: Switch,
  is_on: Bool,
) -> Bool {
  if position(before, switch) == is_on { return after == before }
  (after.settling_left == before.settling_left or not after.has_power) and every id: ChillerId {
    is_fault_of(id, switch, is_on) or stays_in_place(before.chillers[id], after.chillers[id])
  }
}

spec fn stays_in_place(before: Chiller, after: Chiller) -> Bool {
  after.stage == before.stage
    and after.timer == before.timer
    and after.flow_time == before.flow_time
}

// Time moves no switch, except to trip a chiller that has a fault.
pub spec fn moves_no_switch(before: Sequencer, after: Sequencer) -> Bool {
  after.has_power == before.has_power and every id: ChillerId {
    after.is_out_of_service[id] == before.is_out_of_service[id]
      and has_same_faults(before.chillers[id], after.chillers[id])
  }
}

// A chiller with no fault never trips by itself, so the plant can count on it.
pub spec fn has_same_faults(before: Chiller, after: Chiller) -> Bool {
  after.is_pump_broken == before.is_pump_broken
    and after.are_valves_stuck == before.are_valves_stuck
    and (is_sound(after) or not is_sound(before))
    and if after.trip != before.trip { before.trip is none and not is_sound(before) }
}
