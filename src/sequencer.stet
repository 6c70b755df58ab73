// Moves the chillers toward a target lineup, without leaving the building short on the way.
import ./chiller { Chiller, Command }
import ./equipment {
  ChillerId, LeastRunTime, Lineup, Seconds, chiller_count, lineup_count, model_of,
}
import ./rules

// How long the power has to be back before anything moves.
const power_settling_time: Seconds = 15

// The least time between two compressors' starts, which spreads out their inrush.
const start_gap: Seconds = 30

// What a caller can do to the machines.
pub type Switch = mains | chiller(ChillerId, ChillerSwitch)
pub type ChillerSwitch = tripped | pump_broken | valves_stuck | out_of_service

pub data RestCouldNotCope {}

pub type Sequencer {
  pub readonly chillers: [Chiller; chiller_count],
  pub readonly is_out_of_service: [Bool; chiller_count] = [false; chiller_count],
  pub readonly has_power: Bool = true,
  pub readonly settling_left: Seconds = 0,
  pub readonly start_gap_left: Seconds = 0,
}
  claim every id in 0..chiller_count { @chillers[id].model == model_of(id) }

  // No pump or compressor runs in an outage, or until the power has settled.
  claim @has_power or @settling_left == power_settling_time
  claim if not @has_power or @settling_left > 0 {
    every id in 0..chiller_count { @chillers[id].stage is :off | :closing_valves }
  }

pub fn Sequencer.new() -> Sequencer {
  Sequencer {
    chillers: [
      Chiller(model_of(0)),
      Chiller(model_of(1)),
      Chiller(model_of(2)),
      Chiller(model_of(3)),
    ],
  }
}

// The chillers that are running or could start now.
pub fn Sequencer.available(self) -> Lineup {
  claim every id: ChillerId { result.has(id) == rules.is_available(self, id) }
  claim result.capacity() == rules.available_capacity(self)

  Lineup.of(id => @has_power and not @is_out_of_service[id] and @chillers[id].is_available())
}

pub fn Sequencer.carrying(self) -> Lineup {
  claim result.capacity() == rules.carrying_capacity(self)

  Lineup.of(id => @chillers[id].stage is :carrying)
}

pub fn Sequencer.runs_one_out_of_service(self) -> Bool {
  Lineup.of(id => @is_out_of_service[id] and @chillers[id].is_running()).bits != 0
}

// Adds to the chosen chillers the others of least capacity with which they'd take over now. If none
// would do, it adds none.
pub fn Sequencer.with_kept(self, chosen: Lineup, needed_capacity: Int) -> Lineup {
  claim rules.keeps_least(self, chosen, result, needed_capacity)

  var best = @carrying()
  if not best.includes(chosen) or best.capacity() < needed_capacity { return chosen }
  for bits in 0..lineup_count {
    invariant rules.could_take_over(self, chosen, best, needed_capacity)
    invariant every other: Lineup {
      if other.bits < bits and rules.could_take_over(self, chosen, other, needed_capacity) {
        best.capacity() <= other.capacity()
      }
    }

    lineup = Lineup { bits }
    would_do = lineup.includes(chosen) and @has_taken_over(lineup, needed_capacity)
    if would_do and lineup.capacity() < best.capacity() { best = lineup }
  }

  best
}

// Lets one second pass. Starts go by the present heat, and nothing is given up until the target is
// carrying load and has `needed_capacity`.
pub fn Sequencer.tick(
  edit self,
  target: Lineup,
  heat: Int,
  needed_capacity: Int,
  least_run_time: LeastRunTime,
) {
  claim rules.starts_in_order(old self, self)
  claim rules.honors_rests(old self, self)
  claim rules.honors_least_runs(old self, self, least_run_time)
  claim rules.hands_over(old self, self, needed_capacity)
  claim rules.starts_in_stages(old self, self)
  claim rules.counts_starts(old self, self)
  claim rules.lets_power_settle(old self, self)
  claim rules.moves_no_switch(old self, self)
  claim rules.follows(old self, self, target, needed_capacity)
  claim rules.leaves_only(old self, self, target, needed_capacity)
  claim rules.nears_choice(old self, self, target)
  claim rules.loses_no_ground(old self, self, target, needed_capacity)
  claim rules.starts_for_a_reason(old self, self, target, heat)
  claim rules.begins_only(old self, self, target)

  needed = Lineup.of(id => @is_needed(id, target, needed_capacity))
  starter = @next_to_start(needed, target, heat)

  // Without this step and the one after the loop, the search for the handover's proof is unsteady.
  prove every id: ChillerId { needed.has(id) == @is_needed(id, target, needed_capacity) }

  if @has_power and @settling_left > 0 { @settling_left -= 1 }
  if @start_gap_left > 0 { @start_gap_left -= 1 }
  if starter is not none { @start_gap_left = start_gap }

  for id in 0..chiller_count {
    @chillers[id].tick(command_for(id, needed, starter), least_run_time)
  }

  // Each chiller did as it was told, so the handover only depends on which were needed.
  prove every id: ChillerId {
    rules.obeys((old self).chillers[id], @chillers[id], needed.has(id))
  }

  // A wait for the target shortens because each chiller gained ground under its own command.
  prove every id: ChillerId {
    rules.gains_ground((old self).chillers[id], @chillers[id], command_for(id, needed, starter))
  }

  proof rules.following_hands_over(old self, self, target, needed_capacity)
}

fn command_for(id: ChillerId, needed: Lineup, starter: ChillerId?) -> Command {
  if starter == id { :run } else if needed.has(id) { :prepare } else { :stop }
}

fn Sequencer.is_needed(self, id: ChillerId, target: Lineup, needed_capacity: Int) -> Bool {
  if not @has_power or @settling_left > 0 { return false }
  chiller = @chillers[id]
  if @is_out_of_service[id] and not chiller.is_running() { return false }
  if chiller.is_held() { return true }

  // Nothing is given up until the target has taken over, not even a start. Otherwise a choice that
  // wavered between two lineups would keep either from ever starting.
  is_under_way = chiller.is_running() or chiller.is_starting()
  target.has(id) or (is_under_way and not @has_taken_over(target, needed_capacity))
}

// The chiller whose compressor starts in this second, if the gap since the last one ends with it.
fn Sequencer.next_to_start(self, needed: Lineup, target: Lineup, heat: Int) -> ChillerId? {
  claim if result is some(id) { target.has(id) or rules.carrying_capacity(self) < heat }

  if @start_gap_left > 1 { return none }
  is_building_short = @carrying().capacity() < heat

  // The chillers are in order of size, so the largest that's ready starts first.
  for id in 0..chiller_count {
    if needed.has(id) and @chillers[id].is_ready() and (target.has(id) or is_building_short) {
      return id
    }
  }

  none
}

fn Sequencer.has_taken_over(self, lineup: Lineup, needed_capacity: Int) -> Bool {
  claim result == rules.has_taken_over(self, lineup, needed_capacity)

  @carrying().includes(lineup) and lineup.capacity() >= needed_capacity
}

// A chiller may only leave service if the rest have `needed_capacity`.
pub fn Sequencer.set_switch(edit self, switch: Switch, is_on: Bool, needed_capacity: Int)
    fails RestCouldNotCope {
  claim rules.switches_safely(old self, self, switch, is_on)
  claim rules.counts_starts(old self, self)
  claim rules.disturbs_no_start(old self, self, switch, is_on)
  claim fails == rules.would_leave_short(old self, switch, is_on, needed_capacity)
  claim if fails { self == old self } else { rules.sets_only(old self, self, switch, is_on) }

  match switch {
    :mains => @set_power(is_on)
    :chiller(id, :tripped) if is_on => @chillers[id].trip_for(:by_caller)
    :chiller(id, :tripped) => @chillers[id].reset()
    :chiller(id, :pump_broken) => @chillers[id].set_pump_broken(is_on)
    :chiller(id, :valves_stuck) => @chillers[id].set_valves_stuck(is_on)
    :chiller(id, :out_of_service) => {
      is_leaving = is_on and not @is_out_of_service[id]
      if is_leaving and not @could_cope_without(id, needed_capacity) { fail RestCouldNotCope {} }
      @is_out_of_service[id] = is_on
    }
  }
}

// A chiller with a fault doesn't count, even if no start has found the fault yet.
fn Sequencer.could_cope_without(self, leaving: ChillerId, needed_capacity: Int) -> Bool {
  available = @available()
  rest = Lineup.of(id => id != leaving and available.has(id) and not @chillers[id].has_fault())
  rest.capacity() >= needed_capacity
}

fn Sequencer.set_power(edit self, is_on: Bool) {
  if not is_on {
    for edit chiller in @chillers { chiller.lose_power() }
    @settling_left = power_settling_time
  }

  @has_power = is_on
}
