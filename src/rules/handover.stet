// When a chiller is released. `hands_over` is the promise, and `follows` says exactly what the four
// chillers do to meet it. `obeys` is one chiller's part in that.
part of rules

// A chiller is only released if others that were carrying load, and still are, cover the heat.
pub spec fn hands_over(before: Sequencer, after: Sequencer, heat: Int) -> Bool {
  every id: ChillerId {
    if has_stopped(before, after, id) { kept_capacity(before, after) >= heat }
  }
}

pub spec fn carrying_capacity(now: Sequencer) -> Int { kept_capacity(now, now) }

spec fn kept_capacity(before: Sequencer, after: Sequencer) -> Int {
  kept(before, after, 0) + kept(before, after, 1) + kept(before, after, 2) + kept(before, after, 3)
}

spec fn kept(before: Sequencer, after: Sequencer, id: ChillerId) -> Int {
  is_kept = before.chillers[id].stage is :carrying and after.chillers[id].stage is :carrying
  if is_kept { after.chillers[id].model.capacity } else { 0 }
}

// The capacity that it takes to do without a chiller under this heat.
pub spec fn with_margin(heat: Int, water: Water) -> Int {
  if water.is_low() { heat + 500 } else { heat }
}

// The heat of a second is remembered for exactly 60, counting itself.
pub spec fn remembers(before: RecentHeat, after: RecentHeat, heat: Int) -> Bool {
  after.by_age.size == 60
    and after.by_age[0] == heat
    and every age in 1..60 { after.by_age[age] == before.by_age[age - 1] }
}

// An idle chiller begins its start if it's chosen, once the power has settled. A running one is
// released when it isn't chosen, its own least run time is up, and all those that are chosen are
// carrying load and cover the heat. A start is dropped on the same terms.
pub spec fn follows(before: Sequencer, after: Sequencer, chosen: Lineup, heat: Int) -> Bool {
  every id: ChillerId {
    if before.chillers[id].is_running() {
      has_stopped(before, after, id)
        == (carries_heat(before, chosen, heat)
          and not chosen.has(id)
          and is_time_up(before.chillers[id]))
    } else if before.chillers[id].is_starting() {
      if carries_heat(before, chosen, heat) and not chosen.has(id) {
        after.chillers[id].stage is :closing_valves
      } else {
        not is_idle(after.chillers[id]) or not could_run(after, id)
      }
    } else if before.chillers[id].stage is :off and could_run(before, id) {
      (after.chillers[id].stage is :opening_valves)
        == (chosen.has(id) and before.settling_left == 0)
    } else {
      true
    }
  }
}

pub spec fn carries_heat(now: Sequencer, chosen: Lineup, heat: Int) -> Bool {
  chosen.capacity() >= heat and every id: ChillerId {
    if chosen.has(id) { now.chillers[id].stage is :carrying }
  }
}

// One chiller's part in following a choice: it starts or runs on if it's needed, and otherwise it
// doesn't.
pub spec fn obeys(before: Chiller, after: Chiller, is_needed: Bool) -> Bool {
  match before.stage {
    :off if before.trip is none => (after.stage is :opening_valves) == is_needed
    :opening_valves | :starting_condenser_pump | :proving_flow => if is_needed {
      not is_idle(after) or after.trip is not none
    } else {
      after.stage is :closing_valves
    }
    :loading => if is_needed { after.is_running() } else { after.stage is :pump_run_on }
    :carrying => after.stage == if is_needed { :carrying } else { :pump_run_on }
    else => true
  }
}

// Following a choice is enough for a safe handover.
pub proof fn following_hands_over(before: Sequencer, after: Sequencer, chosen: Lineup, heat: Int) {
  require follows(before, after, chosen, heat), starts_in_order(before, after)
  claim hands_over(before, after, heat)
}
