// The rules in NOTES.md, for the prover. Most compare the machines before and after a change. They
// look at each chiller directly, and use none of the sequencer's own reasoning.
import ./chiller { Chiller, Command }
import ./energy { EnergyMeter }
import ./equipment { ChillerId, Lineup }
import ./meters { Meters }
import ./order { Order }
import ./plant { Plant }
import ./recent_heat { RecentHeat }
import ./sequencer { Sequencer, Switch }
import ./water { Water, tank_capacity }

spec fn has_started(before: Sequencer, after: Sequencer, id: ChillerId) -> Bool {
  after.chillers[id].is_running() and not before.chillers[id].is_running()
}

pub spec fn has_stopped(before: Sequencer, after: Sequencer, id: ChillerId) -> Bool {
  before.chillers[id].is_running() and not after.chillers[id].is_running()
}

// No second cuts short any chiller's start.
pub spec fn starts_in_order(before: Sequencer, after: Sequencer) -> Bool {
  every id: ChillerId {
    proves_flow(before.chillers[id], after.chillers[id])
      and loads_in_full(before.chillers[id], after.chillers[id])
  }
}

// Valves take 20 seconds to open, and a compressor needs 10 seconds of flow without a break.
pub spec fn proves_flow(before: Chiller, after: Chiller) -> Bool {
  most_flow_time = if has_flow(before) and has_flow(after) { before.flow_time + 1 } else { 0 }
  after.valve_travel <= before.valve_travel + 1
    and after.flow_time <= most_flow_time
    and if after.is_running() or after.has_proven_flow() { after.flow_time >= 10 }
}

spec fn has_flow(chiller: Chiller) -> Bool {
  chiller.valve_travel >= 20
    and chiller.stage.condenser_pump
    and chiller.stage.chilled_pump
    and not chiller.is_pump_broken
}

// A chiller only carries load once its compressor has run for the whole of its loading time.
pub spec fn loads_in_full(before: Chiller, after: Chiller) -> Bool {
  time_left = if before.is_running() { before.loading_left() } else { before.model.loading_time }
  match after.stage {
    :loading => after.loading_left() == time_left - 1
    :carrying => time_left == 0
    else => not after.is_running()
  }
}

// In a second, a rest shortens by a second at most, and only a chiller with none left starts. The
// second in which it's released is no part of its rest.
pub spec fn honors_rests(before: Sequencer, after: Sequencer) -> Bool {
  every id: ChillerId {
    after.chillers[id].rest_left >= before.chillers[id].rest_left - 1
      and (not has_stopped(before, after, id)
        or after.chillers[id].rest_left == after.chillers[id].model.rest_time)
      and if has_started(before, after, id) { before.chillers[id].rest_left == 0 }
  }
}

// A chiller with at least this many seconds of rest left is still stopped after them.
pub spec fn sits_out_rests(before: Sequencer, after: Sequencer, seconds: Int) -> Bool {
  every id: ChillerId {
    if not before.chillers[id].is_running() and before.chillers[id].rest_left >= seconds {
      not after.chillers[id].is_running()
        and after.chillers[id].rest_left >= before.chillers[id].rest_left - seconds
    }
  }
}

// A compressor takes the least run time as it starts. Each later second takes one off, down to 0,
// and it isn't released in a second that leaves any.
pub spec fn honors_least_runs(before: Sequencer, after: Sequencer, least_run_time: Int) -> Bool {
  every id: ChillerId {
    counts_least_run(before.chillers[id], after.chillers[id], least_run_time)
      and if has_stopped(before, after, id) { is_time_up(before.chillers[id]) }
  }
}

pub spec fn counts_least_run(before: Chiller, after: Chiller, least_run_time: Int) -> Bool {
  after.least_run_left == match (before.is_running(), after.is_running()) {
    (_, false) => 0
    (false, true) => least_run_time
    (true, true) => max(before.least_run_left - 1, 0)
  }
}

// Whether its least run time is up by the end of the coming second.
spec fn is_time_up(chiller: Chiller) -> Bool { chiller.least_run_left - 1 <= 0 }

// A chiller with more than this many seconds of its least run time left is still in the same run
// after them.
pub spec fn runs_through(before: Sequencer, after: Sequencer, seconds: Int) -> Bool {
  every id: ChillerId {
    if before.chillers[id].least_run_left > seconds {
      after.chillers[id].is_running()
        and after.chillers[id].starts == before.chillers[id].starts
        and after.chillers[id].least_run_left == before.chillers[id].least_run_left - seconds
    }
  }
}

// The heat of a second is remembered for exactly 60, counting itself.
pub spec fn remembers(before: RecentHeat, after: RecentHeat, heat: Int) -> Bool {
  after.by_age.size == 60
    and after.by_age[0] == heat
    and every age in 1..60 { after.by_age[age] == before.by_age[age - 1] }
}

// The capacity that it takes to do without a chiller under this heat.
pub spec fn with_margin(heat: Int, water: Water) -> Int {
  if water.is_low() { heat + 500 } else { heat }
}

// A chiller is only released if others that were carrying load, and still are, cover the heat.
pub spec fn hands_over(before: Sequencer, after: Sequencer, heat: Int) -> Bool {
  every id: ChillerId {
    if has_stopped(before, after, id) { kept_capacity(before, after) >= heat }
  }
}

pub spec fn carrying_capacity(now: Sequencer) -> Int { kept_capacity(now, now) }

spec fn kept_capacity(before: Sequencer, after: Sequencer) -> Int {
  kept(before, after, 0) + kept(before, after, 1) + kept(before, after, 2) + kept(before, after, 3)
}

spec fn kept(before: Sequencer, after: Sequencer, id: ChillerId) -> Int {
  is_kept = before.chillers[id].stage is :carrying and after.chillers[id].stage is :carrying
  if is_kept { after.chillers[id].model.capacity } else { 0 }
}

// A chiller starts alone and in service, and begins a 30-second wait that the next has to sit out.
pub spec fn starts_in_stages(before: Sequencer, after: Sequencer) -> Bool {
  after.start_gap_left >= before.start_gap_left - 1 and every id: ChillerId {
    if has_started(before, after, id) {
      before.start_gap_left <= 1
        and after.start_gap_left == 30
        and not before.is_out_of_service[id]
        and every other: ChillerId { other == id or not has_started(before, after, other) }
    }
  }
}

// A chiller's count of starts goes up exactly when its compressor starts.
pub spec fn counts_starts(before: Sequencer, after: Sequencer) -> Bool {
  every id: ChillerId { counts_start(before.chillers[id], after.chillers[id]) }
}

pub spec fn counts_start(before: Chiller, after: Chiller) -> Bool {
  is_start = after.is_running() and not before.is_running()
  after.starts == if is_start { before.starts +% 1 } else { before.starts }
}

// The power has settled once it's been back for 15 seconds.
pub spec fn lets_power_settle(before: Sequencer, after: Sequencer) -> Bool {
  after.settling_left == if before.has_power { max(before.settling_left - 1, 0) } else { 15 }
}

// A switch starts nothing and shortens no wait. It only stops a chiller by an outage or its own
// fault.
pub spec fn switches_safely(
  before: Sequencer,
  after: Sequencer,
  switch: Switch,
  is_on: Bool,
) -> Bool {
  after.start_gap_left == before.start_gap_left and every id: ChillerId {
    after.chillers[id].rest_left == before.chillers[id].rest_left
      and not has_started(before, after, id)
      and gains_no_time(before.chillers[id], after.chillers[id])
      and if has_stopped(before, after, id) { is_fault_of(id, switch, is_on) }
  }
}

// A controller may write its coils on every scan, so a switch that doesn't move changes nothing.
// One that does only holds up the chillers that it stops or breaks.
pub spec fn disturbs_no_start(
  before: Sequencer,
  after: Sequencer,
  switch: Switch,
  is_on: Bool,
) -> Bool {
  if position(before, switch) == is_on { return after == before }
  (after.settling_left == before.settling_left or not after.has_power) and every id: ChillerId {
    is_fault_of(id, switch, is_on) or keeps_its_place(before.chillers[id], after.chillers[id])
  }
}

spec fn keeps_its_place(before: Chiller, after: Chiller) -> Bool {
  after.stage == before.stage
    and after.timer == before.timer
    and after.flow_time == before.flow_time
}

spec fn gains_no_time(before: Chiller, after: Chiller) -> Bool {
  after.valve_travel == before.valve_travel
    and after.flow_time <= before.flow_time
    and if after.is_running() {
      after.stage == before.stage
        and after.loading_left() == before.loading_left()
        and after.least_run_left == before.least_run_left
    }
}

spec fn is_fault_of(id: ChillerId, switch: Switch, is_on: Bool) -> Bool {
  match switch {
    :mains => not is_on
    :chiller(target, kind) => target == id and is_on and kind is :tripped | :pump_broken
  }
}

// A switch takes the position that's asked for, and moves no other. A broken pump may trip its own
// chiller, and a trip lasts until it's reset.
pub spec fn sets_only(before: Sequencer, after: Sequencer, switch: Switch, is_on: Bool) -> Bool {
  position(after, switch) == is_on
    and (switch is :mains or after.has_power == before.has_power)
    and every id: ChillerId {
      is_left_alone(before, after, :chiller(id, :pump_broken), switch)
        and is_left_alone(before, after, :chiller(id, :valves_stuck), switch)
        and is_left_alone(before, after, :chiller(id, :out_of_service), switch)
        and if after.chillers[id].trip != before.chillers[id].trip {
          switch == :chiller(id, :tripped)
            or (switch == :chiller(id, :pump_broken) and is_on and before.chillers[id].trip is none)
        }
    }
}

spec fn is_left_alone(before: Sequencer, after: Sequencer, other: Switch, thrown: Switch) -> Bool {
  other == thrown or position(after, other) == position(before, other)
}

pub spec fn position(now: Sequencer, switch: Switch) -> Bool {
  match switch {
    :mains => now.has_power
    :chiller(id, :tripped) => now.chillers[id].trip is not none
    :chiller(id, :pump_broken) => now.chillers[id].is_pump_broken
    :chiller(id, :valves_stuck) => now.chillers[id].are_valves_stuck
    :chiller(id, :out_of_service) => now.is_out_of_service[id]
  }
}

// Time moves no switch, except to trip a chiller that has a fault.
pub spec fn keeps_switches(before: Sequencer, after: Sequencer) -> Bool {
  after.has_power == before.has_power and every id: ChillerId {
    after.is_out_of_service[id] == before.is_out_of_service[id]
      and keeps_faults(before.chillers[id], after.chillers[id])
  }
}

// A chiller with no fault never trips by itself, so the plant can count on it.
pub spec fn keeps_faults(before: Chiller, after: Chiller) -> Bool {
  after.is_pump_broken == before.is_pump_broken
    and after.are_valves_stuck == before.are_valves_stuck
    and (is_sound(after) or not is_sound(before))
    and if after.trip != before.trip { before.trip is none and not is_sound(before) }
}

spec fn is_sound(chiller: Chiller) -> Bool {
  not chiller.is_pump_broken and not chiller.are_valves_stuck and not chiller.will_time_out()
}

// Whether this asks to take out a chiller that the rest couldn't do without.
pub spec fn would_leave_short(now: Sequencer, switch: Switch, is_on: Bool, needed: Int) -> Bool {
  :chiller(id, :out_of_service) = switch else return false
  all_four = dependable(now, 0) + dependable(now, 1) + dependable(now, 2) + dependable(now, 3)
  is_on and not now.is_out_of_service[id] and all_four - dependable(now, id) < needed
}

spec fn dependable(now: Sequencer, id: ChillerId) -> Int {
  counts = could_run(now, id) and is_sound(now.chillers[id])
  if counts { now.chillers[id].model.capacity } else { 0 }
}

pub spec fn has_left_service(before: Sequencer, after: Sequencer, id: ChillerId) -> Bool {
  after.is_out_of_service[id] and not before.is_out_of_service[id]
}

pub spec fn is_depleted(water: Water) -> Bool {
  water.supply_temperature() > 70 or 2 * water.stored() < tank_capacity
}

// Whether it's running or could start now, for all that the plant knows.
pub spec fn could_run(now: Sequencer, id: ChillerId) -> Bool {
  chiller = now.chillers[id]
  now.has_power
    and not now.is_out_of_service[id]
    and chiller.trip is none
    and (chiller.is_running() or chiller.rest_left == 0)
}

// An idle chiller begins its start if it's chosen, once the power has settled. A running one is
// released when it isn't chosen, its own least run time is up, and all those that are chosen are
// carrying load and cover the heat. A start is dropped on the same terms.
pub spec fn follows(before: Sequencer, after: Sequencer, chosen: Lineup, heat: Int) -> Bool {
  every id: ChillerId {
    if before.chillers[id].is_running() {
      has_stopped(before, after, id)
        == (carries_heat(before, chosen, heat)
          and not chosen.has(id)
          and is_time_up(before.chillers[id]))
    } else if before.chillers[id].is_starting() {
      if carries_heat(before, chosen, heat) and not chosen.has(id) {
        after.chillers[id].stage is :closing_valves
      } else {
        not is_idle(after.chillers[id]) or not could_run(after, id)
      }
    } else if before.chillers[id].stage is :off and could_run(before, id) {
      (after.chillers[id].stage is :opening_valves)
        == (chosen.has(id) and before.settling_left == 0)
    } else {
      true
    }
  }
}

pub spec fn carries_heat(now: Sequencer, chosen: Lineup, heat: Int) -> Bool {
  chosen.capacity() >= heat and every id: ChillerId {
    if chosen.has(id) { now.chillers[id].stage is :carrying }
  }
}

// Whether these chillers include the chosen ones, are all carrying load, and cover the heat.
pub spec fn could_take_over(now: Sequencer, chosen: Lineup, lineup: Lineup, heat: Int) -> Bool {
  lineup.includes(chosen) and carries_heat(now, lineup, heat)
}

// No such chillers have less capacity than `lineup`. If there are none, it's just the chosen ones.
pub spec fn keeps_least(now: Sequencer, chosen: Lineup, lineup: Lineup, heat: Int) -> Bool {
  (lineup == chosen or could_take_over(now, chosen, lineup, heat)) and every other: Lineup {
    if could_take_over(now, chosen, other, heat) {
      could_take_over(now, chosen, lineup, heat) and lineup.capacity() <= other.capacity()
    }
  }
}

// Following a choice is enough for a safe handover.
pub proof fn following_hands_over(before: Sequencer, after: Sequencer, chosen: Lineup, heat: Int) {
  require follows(before, after, chosen, heat), starts_in_order(before, after)
  claim hands_over(before, after, heat)
}

// Once the chosen chillers are carrying load and the heat is covered, no other start goes on. And
// once every least run time is up, no other chiller runs that the heat would be covered without.
pub spec fn wastes_none(before: Sequencer, after: Sequencer, chosen: Lineup, heat: Int) -> Bool {
  are_times_up = every id: ChillerId { is_time_up(before.chillers[id]) }
  if carries_heat(before, chosen, 0) and carrying_capacity(before) >= heat {
    every id: ChillerId {
      not after.chillers[id].is_starting()
        and if after.chillers[id].is_running() and not chosen.has(id) and are_times_up {
          carrying_capacity(after) - kept(after, after, id) < heat
        }
    }
  }
}

// Once a lineup has taken over, nothing else goes on but a run whose least time isn't up.
pub spec fn leaves_only(before: Sequencer, after: Sequencer, lineup: Lineup, heat: Int) -> Bool {
  if carries_heat(before, lineup, heat) {
    every id: ChillerId {
      chiller = after.chillers[id]
      if lineup.has(id) {
        chiller.stage is :carrying
      } else {
        is_idle(chiller) or (chiller.is_running() and not is_time_up(before.chillers[id]))
      }
    }
  }
}

// So keeping the least that could take over wastes nothing.
pub proof fn keeping_least_wastes_none(
  before: Sequencer,
  after: Sequencer,
  chosen: Lineup,
  lineup: Lineup,
  heat: Int,
) {
  require keeps_least(before, chosen, lineup, heat), leaves_only(before, after, lineup, heat)
  claim wastes_none(before, after, chosen, heat)

  if carries_heat(before, chosen, 0) and carrying_capacity(before) >= heat {
    prove could_take_over(before, chosen, before.carrying(), heat)
    prove could_take_over(before, chosen, lineup, heat)
    least_needs(before, chosen, lineup, heat, 0)
    least_needs(before, chosen, lineup, heat, 1)
    least_needs(before, chosen, lineup, heat, 2)
    least_needs(before, chosen, lineup, heat, 3)
    if every id: ChillerId { is_time_up(before.chillers[id]) } {
      prove every id: ChillerId { (after.chillers[id].stage is :carrying) == lineup.has(id) }
      prove carrying_capacity(after) == lineup.capacity()
    }
  }
}

// The least lineup would fall short without any chiller that was added to it.
proof fn least_needs(now: Sequencer, chosen: Lineup, lineup: Lineup, heat: Int, id: ChillerId) {
  require keeps_least(now, chosen, lineup, heat)
  claim if lineup.has(id) and not chosen.has(id) {
    lineup.capacity() - now.chillers[id].model.capacity < heat
  }

  if lineup.has(id) and not chosen.has(id) {
    without = Lineup.of(other => lineup.has(other) and other != id)
    prove every other: ChillerId { without.has(other) == (lineup.has(other) and other != id) }
    prove without.capacity() == lineup.capacity() - now.chillers[id].model.capacity by { cases id }
    prove not could_take_over(now, chosen, without, heat)
  }
}

// A compressor only starts if it's chosen or the building is short. Someone may be working on a
// chiller that's out of service, so not even its valves or pumps start.
pub spec fn starts_for_a_reason(
  before: Sequencer,
  after: Sequencer,
  chosen: Lineup,
  heat: Int,
) -> Bool {
  every id: ChillerId {
    not (before.is_out_of_service[id] and switches_on(before.chillers[id], after.chillers[id]))
      and if has_started(before, after, id) { chosen.has(id) or carrying_capacity(before) < heat }
  }
}

// No chiller outside these begins a start.
pub spec fn begins_only(before: Sequencer, after: Sequencer, allowed: Lineup) -> Bool {
  every id: ChillerId {
    allowed.has(id) or not has_begun(before.chillers[id], after.chillers[id])
  }
}

pub spec fn has_begun(before: Chiller, after: Chiller) -> Bool {
  is_idle(before) and not is_idle(after)
}

spec fn is_idle(chiller: Chiller) -> Bool { chiller.stage is :off | :pump_run_on | :closing_valves }

spec fn switches_on(before: Chiller, after: Chiller) -> Bool {
  after.stage.valves > before.stage.valves
    or after.stage.condenser_pump > before.stage.condenser_pump
    or after.stage.chilled_pump > before.stage.chilled_pump
}

// One chiller's part in following a choice: it starts or runs on if it's needed, and otherwise it
// doesn't.
pub spec fn obeys(before: Chiller, after: Chiller, is_needed: Bool) -> Bool {
  match before.stage {
    :off if before.trip is none => (after.stage is :opening_valves) == is_needed
    :opening_valves | :starting_condenser_pump | :proving_flow => if is_needed {
      not is_idle(after) or after.trip is not none
    } else {
      after.stage is :closing_valves
    }
    :loading => if is_needed { after.is_running() } else { after.stage is :pump_run_on }
    :carrying => after.stage == if is_needed { :carrying } else { :pump_run_on }
    else => true
  }
}

// However the choice wavers, the plant reaches one: each second in which a chosen chiller isn't yet
// carrying load uses up some of a wait that nothing adds to meanwhile.
pub spec fn nears_choice(before: Sequencer, after: Sequencer, chosen: Lineup) -> Bool {
  if awaits(before, chosen) { 0 <= longest_wait(after) < longest_wait(before) }
}

// Whether the chosen chillers are free to start, and some aren't carrying load yet.
pub spec fn awaits(now: Sequencer, chosen: Lineup) -> Bool {
  now.settling_left == 0
    and every id: ChillerId { could_run(now, id) or not chosen.has(id) }
    and any id: ChillerId { chosen.has(id) and now.chillers[id].stage is not :carrying }
}

pub spec fn longest_wait(now: Sequencer) -> Int {
  now.start_gap_left + wait_for(now, 0) + wait_for(now, 1) + wait_for(now, 2) + wait_for(now, 3)
}

spec fn wait_for(now: Sequencer, id: ChillerId) -> Int {
  if now.is_out_of_service[id] { 0 } else { start_left(now.chillers[id]) }
}

// The most seconds that it needs to carry load or trip: what's left of this stage, and the limits
// of those to come. Starting its compressor also holds the others up for 30.
spec fn start_left(chiller: Chiller) -> Int {
  if chiller.trip is not none or chiller.stage is :carrying { return 0 }
  from_compressor = 30 + chiller.model.loading_time + 1
  from_off = 30 + 5 + 30 + from_compressor
  later_stages = match chiller.stage {
    :pump_run_on => 20 + 1 + from_off
    :closing_valves => 1 + from_off
    :off => from_off
    :opening_valves => 5 + 30 + from_compressor
    :starting_condenser_pump => 30 + from_compressor
    :proving_flow => from_compressor
    :loading | :carrying => 0
  }

  chiller.timer + 1 + later_stages
}

// One chiller's part in that. Unless it's stopped, it only stands still to wait for its turn.
pub spec fn gains_ground(before: Chiller, after: Chiller, command: Command) -> Bool {
  gain = start_left(before) - start_left(after)
  if command is :stop {
    before.is_starting() or before.is_running() or gain >= 0
  } else if before.stage is :proving_flow and before.has_proven_flow() {
    if command is :run and before.rest_left == 0 { gain > 30 } else { gain >= 0 }
  } else {
    gain >= min(start_left(before), 1)
  }
}

// The wait for a choice doesn't grow while the chosen chillers are too small to take over.
pub spec fn loses_no_ground(
  before: Sequencer,
  after: Sequencer,
  chosen: Lineup,
  needed_capacity: Int,
) -> Bool {
  if before.settling_left == 0 and chosen.capacity() < needed_capacity {
    longest_wait(after) <= longest_wait(before)
  }
}

// So a chiller that's out of service can't run for ever while the rest could cover the heat. Each
// second that it runs on with its least run time up shortens the wait, or else refills some of a
// low tank, or else wears down the peak. None adds to one of these that's listed earlier.
pub spec fn nears_release(before: Plant, after: Plant) -> Bool {
  (was, now) = (before.sequencer, after.sequencer)
  runs_on = any id: ChillerId {
    now.is_out_of_service[id] and now.chillers[id].is_running() and is_time_up(was.chillers[id])
  }

  if runs_on and was.available().capacity() >= before.heat {
    0 <= longest_wait(now) < longest_wait(was)
      or (longest_wait(now) == longest_wait(was) and needs_less(before, after))
  }
}

spec fn needs_less(before: Plant, after: Plant) -> Bool {
  0 <= after.water.missing_while_low() < before.water.missing_while_low()
    or (after.water.missing_while_low() == before.water.missing_while_low()
      and 0 <= peak_left(after.recent_heat) < peak_left(before.recent_heat))
}

// Whether it's out of service, and running beside available chillers that carry the heat.
pub spec fn is_spare(now: Sequencer, id: ChillerId, heat: Int) -> Bool {
  now.is_out_of_service[id]
    and now.chillers[id].is_running()
    and carries_heat(now, now.available(), heat)
}

pub spec fn has_one_to_spare(now: Sequencer, heat: Int) -> Bool {
  any id: ChillerId { is_spare(now, id, heat) }
}

// This falls whenever the peak gets older, or gives way to a lower one.
pub spec fn peak_left(recent: RecentHeat) -> Int {
  age = recent.by_age.find(recent.peak()) else 0
  60 * (recent.peak() + 1) - age
}

// The tank gives up no more than `energy`, and if it held that much, the supply gets no warmer.
pub spec fn spends_at_most(before: Water, after: Water, energy: Int) -> Bool {
  after.stored() >= before.stored() - energy
    and if energy <= before.stored() { after.supply_temperature() <= before.supply_temperature() }
}

// Time only uses up an order's time, and the order is kept when that has run out.
pub spec fn counts_down(before: Order, after: Order, seconds: Int) -> Bool {
  after.chillers == before.chillers and after.time_left == max(before.time_left - seconds, 0)
}

// What input register 19 should read.
pub spec fn who_chooses(now: Plant) -> Int {
  runs_on = any id: ChillerId {
    now.sequencer.is_out_of_service[id] and now.sequencer.chillers[id].is_running()
  }

  if now.order.time_left == 0 { return 0 }
  if now.water.is_low() { return 2 }
  if runs_on and is_order_short(now) { 3 } else { 1 }
}

pub spec fn is_chosen(now: Plant, chosen: Lineup) -> Bool {
  if who_chooses(now) != 1 { return chosen == now.own_lineup() }
  every id: ChillerId { chosen.has(id) == could_obey(now, id) }
}

pub spec fn could_obey(now: Plant, id: ChillerId) -> Bool {
  now.order.chillers.has(id) and could_run(now.sequencer, id)
}

pub spec fn is_order_short(now: Plant) -> Bool {
  ordered(now, 0) + ordered(now, 1) + ordered(now, 2) + ordered(now, 3) < now.heat
}

pub spec fn follows_short_order(now: Plant) -> Bool {
  who_chooses(now) == 1 and is_order_short(now)
}

spec fn ordered(now: Plant, id: ChillerId) -> Int {
  if could_obey(now, id) { now.sequencer.chillers[id].model.capacity } else { 0 }
}

// What input register 8 should read.
pub spec fn shown_power(now: Plant) -> Int { Meters(now).total_watts() / 100 }

// A second adds all of its power, and the meter only falls as a reading of 32 bits rolls over.
pub spec fn adds_energy(before: EnergyMeter, after: EnergyMeter, tenths_of_kw: Int) -> Bool {
  after.used == (before.used + tenths_of_kw) % (3600 * 65536 * 65536)
}
