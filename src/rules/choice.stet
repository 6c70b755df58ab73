// Which chillers may start for a choice, and that the plant reaches one. That its own choice is the
// cheapest is claimed in plant.stet and planner.stet.
part of rules

// A compressor only starts if it's in the lineup or the building is short. Someone may be working
// on a chiller that's out of service, so not even its valves or pumps start.
pub spec fn starts_for_a_reason(
  before: Sequencer,
  after: Sequencer,
  lineup: Lineup,
  heat: Int,
) -> Bool {
  every id: ChillerId {
    not (before.is_out_of_service[id] and switches_on(before.chillers[id], after.chillers[id]))
      and if has_started(before, after, id) { lineup.has(id) or carrying_capacity(before) < heat }
  }
}

spec fn switches_on(before: Chiller, after: Chiller) -> Bool {
  after.stage.valves > before.stage.valves
    or after.stage.condenser_pump > before.stage.condenser_pump
    or after.stage.chilled_pump > before.stage.chilled_pump
}

// However the choice wavers, the plant reaches one: each second in which some of the lineup isn't
// yet carrying load uses up some of a wait that nothing adds to meanwhile.
pub spec fn nears_choice(before: Sequencer, after: Sequencer, lineup: Lineup) -> Bool {
  if awaits(before, lineup) { 0 <= longest_wait(after) < longest_wait(before) }
}

// Whether these chillers are free to start, and some aren't carrying load yet.
pub spec fn awaits(now: Sequencer, lineup: Lineup) -> Bool {
  now.settling_left == 0
    and every id: ChillerId { is_available(now, id) or not lineup.has(id) }
    and any id: ChillerId { lineup.has(id) and now.chillers[id].stage is not :carrying }
}

pub spec fn longest_wait(now: Sequencer) -> Int {
  now.start_gap_left + wait_for(now, 0) + wait_for(now, 1) + wait_for(now, 2) + wait_for(now, 3)
}

spec fn wait_for(now: Sequencer, id: ChillerId) -> Int {
  if now.is_out_of_service[id] { 0 } else { start_left(now.chillers[id]) }
}

// The most seconds that it needs to carry load or trip: what's left of this stage, and the limits
// of those to come. Starting its compressor also holds the others up for 30.
spec fn start_left(chiller: Chiller) -> Int {
  if chiller.trip is not none or chiller.stage is :carrying { return 0 }
  from_compressor = 30 + chiller.model.loading_time + 1
  from_off = 30 + 5 + 30 + from_compressor
  later_stages = match chiller.stage {
    :pump_run_on => 20 + 1 + from_off
    :closing_valves => 1 + from_off
    :off => from_off
    :opening_valves => 5 + 30 + from_compressor
    :starting_condenser_pump => 30 + from_compressor
    :proving_flow => from_compressor
    :loading | :carrying => 0
  }

  chiller.timer + 1 + later_stages
}

// One chiller's part in that. Unless it's stopped, it only stands still to wait for its turn.
pub spec fn gains_ground(before: Chiller, after: Chiller, command: Command) -> Bool {
  gain = start_left(before) - start_left(after)
  if command is :stop {
    before.is_starting() or before.is_running() or gain >= 0
  } else if before.stage is :proving_flow and before.has_proven_flow() {
    if command is :run and before.rest_left == 0 { gain > 30 } else { gain >= 0 }
  } else {
    gain >= min(start_left(before), 1)
  }
}
