// When a chiller is released. The promises come first. `follows` says exactly what the four
// chillers do to meet them, and `obeys` is one chiller's part in that.
part of rules

// A handover covers the heat of this second, and of each of the 59 before it, with 500 kW to spare
// if the second ends with the tank low.
pub spec fn covers_recent_heat(before: Plant, after: Plant) -> Bool {
  every heat in after.recent_heat.by_age {
    hands_over(before.sequencer, after.sequencer, needed_capacity_for(heat, after.water))
  }
}

// A release never leaves the building short.
pub spec fn leaves_no_shortfall(before: Plant, after: Plant) -> Bool {
  every id: ChillerId {
    if has_stopped(before.sequencer, after.sequencer, id) { after.surplus() >= 0 }
  }
}

// Nor does it leave a warm supply or a half-spent tank with nothing to spare for cooling it.
pub spec fn leaves_some_to_spare(before: Plant, after: Plant) -> Bool {
  every id: ChillerId {
    if has_stopped(before.sequencer, after.sequencer, id) and is_depleted(after.water) {
      carrying_capacity(after.sequencer) > after.recent_heat.peak()
    }
  }
}

// A chiller is only released if others that were carrying load, and still are, have the needed
// capacity.
pub spec fn hands_over(before: Sequencer, after: Sequencer, needed_capacity: Int) -> Bool {
  every id: ChillerId {
    if has_stopped(before, after, id) { capacity_still_carrying(before, after) >= needed_capacity }
  }
}

pub spec fn carrying_capacity(now: Sequencer) -> Int { capacity_still_carrying(now, now) }

spec fn capacity_still_carrying(before: Sequencer, after: Sequencer) -> Int {
  capacity_if_still_carrying(before, after, 0)
    + capacity_if_still_carrying(before, after, 1)
    + capacity_if_still_carrying(before, after, 2)
    + capacity_if_still_carrying(before, after, 3)
}

spec fn capacity_if_still_carrying(before: Sequencer, after: Sequencer, id: ChillerId) -> Int {
  counts = before.chillers[id].stage is :carrying and after.chillers[id].stage is :carrying
  if counts { after.chillers[id].model.capacity } else { 0 }
}

// The capacity that it takes to do without a chiller under this heat.
pub spec fn needed_capacity_for(heat: Int, water: Water) -> Int {
  if water.is_low() { heat + 500 } else { heat }
}

// The heat of a second is remembered for exactly 60, counting itself.
pub spec fn remembers(before: RecentHeat, after: RecentHeat, heat: Int) -> Bool {
  after.by_age.size == 60
    and after.by_age[0] == heat
    and every age in 1..60 { after.by_age[age] == before.by_age[age - 1] }
}

// The target is the chosen chillers, and any that a short order keeps. An idle chiller begins its
// start if it's in the target, once the power has settled. A running one is released when it isn't,
// its least run time doesn't hold it, and the target has taken over. A start is dropped on the same
// terms.
pub spec fn follows(
  before: Sequencer,
  after: Sequencer,
  target: Lineup,
  needed_capacity: Int,
) -> Bool {
  every id: ChillerId {
    if before.chillers[id].is_running() {
      has_stopped(before, after, id)
        == (has_taken_over(before, target, needed_capacity)
          and not target.has(id)
          and not is_held(before.chillers[id]))
    } else if before.chillers[id].is_starting() {
      if has_taken_over(before, target, needed_capacity) and not target.has(id) {
        after.chillers[id].stage is :closing_valves
      } else {
        not is_idle(after.chillers[id]) or not is_available(after, id)
      }
    } else if before.chillers[id].stage is :off and is_available(before, id) {
      (after.chillers[id].stage is :opening_valves)
        == (target.has(id) and before.settling_left == 0)
    } else {
      true
    }
  }
}

pub spec fn has_taken_over(now: Sequencer, lineup: Lineup, needed_capacity: Int) -> Bool {
  lineup.capacity() >= needed_capacity and are_carrying(now, lineup)
}

spec fn are_carrying(now: Sequencer, lineup: Lineup) -> Bool {
  every id: ChillerId {
    if lineup.has(id) { now.chillers[id].stage is :carrying }
  }
}

// One chiller's part in following a target: it starts or runs on if it's needed, and otherwise it
// doesn't.
pub spec fn obeys(before: Chiller, after: Chiller, is_needed: Bool) -> Bool {
  match before.stage {
    :off if before.trip is none => (after.stage is :opening_valves) == is_needed
    :opening_valves | :starting_condenser_pump | :proving_flow => if is_needed {
      not is_idle(after) or after.trip is not none
    } else {
      after.stage is :closing_valves
    }
    :loading => if is_needed { after.is_running() } else { after.stage is :pump_run_on }
    :carrying => after.stage == if is_needed { :carrying } else { :pump_run_on }
    else => true
  }
}

// Following a target is enough for a safe handover.
pub proof fn following_hands_over(
  before: Sequencer,
  after: Sequencer,
  target: Lineup,
  needed_capacity: Int,
) {
  require follows(before, after, target, needed_capacity), starts_in_order(before, after)
  claim hands_over(before, after, needed_capacity)
}
