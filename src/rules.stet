// The rules in NOTES.md, for the prover. Most compare the machines before and after a change. They
// look at each chiller directly, and use none of the sequencer's own reasoning.
import ./chiller { Chiller }
import ./equipment { ChillerId }
import ./sequencer { Sequencer, Switch }

spec fn has_started(before: Sequencer, after: Sequencer, id: ChillerId) -> Bool {
  after.chillers[id].is_running() and not before.chillers[id].is_running()
}

spec fn has_stopped(before: Sequencer, after: Sequencer, id: ChillerId) -> Bool {
  before.chillers[id].is_running() and not after.chillers[id].is_running()
}

// In a second, a rest shortens by a second at most, and only a chiller with none left starts.
pub spec fn honors_rests(before: Sequencer, after: Sequencer) -> Bool {
  every id: ChillerId {
    after.chillers[id].rest_left >= before.chillers[id].rest_left - 1
      and if has_started(before, after, id) { before.chillers[id].rest_left == 0 }
  }
}

// A chiller is only released if others that were carrying load, and still are, cover the heat.
pub spec fn hands_over(before: Sequencer, after: Sequencer, heat: Int) -> Bool {
  every id: ChillerId {
    if has_stopped(before, after, id) {
      kept(before, after, 0)
          + kept(before, after, 1)
          + kept(before, after, 2)
          + kept(before, after, 3)
        >= heat
    }
  }
}

spec fn kept(before: Sequencer, after: Sequencer, id: ChillerId) -> Int {
  is_kept = before.chillers[id].stage is :carrying and after.chillers[id].stage is :carrying
  if is_kept { after.chillers[id].model.capacity } else { 0 }
}

// A chiller starts alone and in service, and begins a 30-second wait that the next has to sit out.
pub spec fn starts_in_stages(before: Sequencer, after: Sequencer) -> Bool {
  after.start_gap_left >= before.start_gap_left - 1 and every id: ChillerId {
    if has_started(before, after, id) {
      before.start_gap_left <= 1
        and after.start_gap_left == 30
        and not before.is_out_of_service[id]
        and every other: ChillerId { other == id or not has_started(before, after, other) }
    }
  }
}

// A switch starts nothing and shortens no wait. It only stops a chiller by an outage or its own
// fault.
pub spec fn switches_safely(
  before: Sequencer,
  after: Sequencer,
  switch: Switch,
  is_on: Bool,
) -> Bool {
  after.start_gap_left == before.start_gap_left and every id: ChillerId {
    after.chillers[id].rest_left == before.chillers[id].rest_left
      and not has_started(before, after, id)
      and if has_stopped(before, after, id) { is_fault_of(id, switch, is_on) }
  }
}

spec fn is_fault_of(id: ChillerId, switch: Switch, is_on: Bool) -> Bool {
  match switch {
    :mains => not is_on
    :chiller(target, kind) => target == id and is_on and kind is :tripped | :pump_broken
  }
}

// Whether this asks to take out a chiller that the rest couldn't do without.
pub spec fn would_leave_short(now: Sequencer, switch: Switch, is_on: Bool, heat: Int) -> Bool {
  :chiller(id, :out_of_service) = switch else return false
  all_four = dependable(now, 0) + dependable(now, 1) + dependable(now, 2) + dependable(now, 3)
  is_on and not now.is_out_of_service[id] and all_four - dependable(now, id) < heat
}

spec fn dependable(now: Sequencer, id: ChillerId) -> Int {
  counts = now.has_power and not now.is_out_of_service[id] and could_run(now.chillers[id])
  if counts { now.chillers[id].model.capacity } else { 0 }
}

spec fn could_run(chiller: Chiller) -> Bool {
  chiller.trip is none
    and not chiller.is_pump_broken
    and not chiller.are_valves_stuck
    and not chiller.will_time_out()
    and (chiller.is_running() or chiller.rest_left == 0)
}
