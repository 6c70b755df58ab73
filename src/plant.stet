// The whole simulated plant, as one plain value.
import ./energy { EnergyMeter }
import ./equipment { ChillerId, LeastRunTime, Lineup, chiller_count }
import ./operating_point { OperatingPoint, tenths_of_kw }
import ./order { Order, Status }
import ./planner
import ./recent_heat { RecentHeat }
import ./rules
import ./sequencer { RestCouldNotCope, Sequencer, Switch }
import ./sharing { Loads, Range, Ranges }
import ./water { Water }
import ./weather { Weather, WetBulb }

// The building's heat, in kW.
pub type Heat = Int where 0 <= it <= 6000

// The kW beyond the heat that the rest need, while the tank is low, for the plant to do without a
// chiller.
const low_tank_margin = 500

pub type Plant {
  pub heat: Heat = 1800,
  pub order: Order = Order {},
  pub least_run_time: LeastRunTime = 0,  // for the compressors that start from now on
  pub readonly recent_heat: RecentHeat = RecentHeat.new(),
  pub readonly weather: Weather,
  // This is stored because it's slow to find.
  pub readonly wet_bulb: WetBulb,
  pub readonly sequencer: Sequencer = Sequencer.new(),
  pub readonly water: Water = Water.new(),
  pub readonly energy: EnergyMeter = EnergyMeter.new(),
  pub readonly elapsed: u32 = 0,  // in simulated seconds, rolling over as its two registers do
}
  claim @wet_bulb == @weather.wet_bulb()

  // The machines, the tank, the energy and the recent heat change in only two ways. `tick` and
  // `set_switch` state the rules for each, and `advance` claims to do nothing but tick.
  claim every method except [advance, tick, set_switch] {
    @sequencer == old @sequencer
      and @water == old @water
      and @energy == old @energy
      and @elapsed == old @elapsed
      and @recent_heat == old @recent_heat
  }

pub fn Plant.new() -> Plant {
  outdoors = Weather {}
  Plant { weather: outdoors, wet_bulb: outdoors.wet_bulb() }
}

pub fn Plant.set_weather(edit self, outdoors: Weather) {
  claim @weather == outdoors and @heat == old @heat and @order == old @order
  claim @least_run_time == old @least_run_time

  @weather = outdoors
  @wet_bulb = outdoors.wet_bulb()
}

pub fn Plant.set_switch(edit self, switch: Switch, is_on: Bool) fails RestCouldNotCope {
  spec needed_capacity = rules.needed_capacity_for(old @heat, old @water)
  claim rules.switches_safely(old @sequencer, @sequencer, switch, is_on)
  claim rules.counts_starts(old @sequencer, @sequencer)
  claim rules.disturbs_no_start(old @sequencer, @sequencer, switch, is_on)
  claim fails == rules.would_leave_short(old @sequencer, switch, is_on, needed_capacity)
  claim if fails { self == old self }
  claim if succeeds { rules.sets_only(old @sequencer, @sequencer, switch, is_on) }
  claim self == Plant { ..old self, sequencer: @sequencer }

  // No chiller leaves a warm supply or a half-spent tank with nothing to spare for cooling it.
  claim every id: ChillerId {
    if rules.has_left_service(old @sequencer, @sequencer, id) and rules.is_depleted(@water) {
      @chosen().capacity() > @heat
    }
  }

  @sequencer.set_switch(switch, is_on, @needed_capacity_for(@heat))
}

// What the rest need under this heat, for a chiller to leave service or be released.
fn Plant.needed_capacity_for(self, heat: Heat) -> Int {
  heat + if @water.is_low() { low_tank_margin } else { 0 }
}

// The cooling that the plant's own choice of chillers is for.
pub fn Plant.demand(self) -> Int {
  claim match @water.refill {
    :top_up => result == @heat
    :steady => result == @heat + 500
    :urgent => every lineup: Lineup { result > lineup.capacity() }
  }

  @heat + @water.refill.planned_kw
}

// The chillers that are chosen, whoever is choosing.
pub fn Plant.chosen(self) -> Lineup {
  claim rules.are_chosen(self, result)
  claim @sequencer.available().includes(result)

  if @order_status() is :followed { @ordered_lineup() } else { @own_choice() }
}

// The chillers that the machines move toward: the chosen ones, and any that a short order keeps,
// since it can't take over alone.
fn Plant.target(self, needed_capacity: Int) -> Lineup {
  needs_others = @order_status() is :followed and @is_order_short()
  if needs_others { @sequencer.with_kept(@chosen(), needed_capacity) } else { @chosen() }
}

pub fn Plant.order_status(self) -> Status {
  claim Int(result) == rules.who_chooses(self)

  if @order.time_left == 0 { return :no_time_left }
  if @water.is_low() { return :overruled_for_tank }
  if @sequencer.runs_one_out_of_service() and @is_order_short() { return :overruled_for_service }
  :followed
}

pub fn Plant.is_order_short(self) -> Bool {
  claim result == rules.is_order_short(self)

  @ordered_lineup().capacity() < @heat
}

// The ordered chillers that are available.
fn Plant.ordered_lineup(self) -> Lineup {
  claim every id: ChillerId { result.has(id) == rules.is_ordered_and_available(self, id) }

  available = @sequencer.available()
  Lineup.of(id => @order.chillers.has(id) and available.has(id))
}

// The chillers that the plant would choose for itself.
pub fn Plant.own_choice(self) -> Lineup {
  spec available = @sequencer.available()
  claim available.includes(result)
  claim result.capacity() >= @demand() or result == available

  // Nothing else that could meet the demand costs less in this weather.
  claim every other: Lineup {
    if available.includes(other) and other.capacity() >= @demand() {
      planner.running_watts(result, @demand(), @wet_bulb)
        <= planner.running_watts(other, @demand(), @wet_bulb)
    }
  }

  planner.cheapest_lineup(@sequencer.available(), @demand(), @wet_bulb)
}

// The cooling that each chiller is making.
pub fn Plant.loads(self) -> Loads {
  claim every id, chiller in @sequencer.chillers {
    if chiller.is_running() {
      chiller.model.min_load <= result[id] <= chiller.model.capacity
    } else {
      result[id] == 0
    }
  }

  // The chillers that are carrying load meet the heat, or else make all that they can.
  claim result.sum() >= min(@heat, rules.carrying_capacity(@sequencer))

  // One that only runs on for want of the 500 kW helps to refill the tank.
  claim if rules.has_one_to_spare(@sequencer, @heat) {
    if @water.is_low() { result.sum() > @heat } else { result.sum() >= @heat }
  }

  var ranges: Ranges = [Range {}; chiller_count]
  for id, chiller in @sequencer.chillers { ranges[id] = chiller.range() }

  // `share` speaks of the ranges and their sum, and the claims above of each chiller. These two
  // steps join them: each range is its chiller's, and the sum is those four.
  prove every id: ChillerId { ranges[id] == @sequencer.chillers[id].range() }
  prove ranges.sum(range => Int(range.high))
    == ranges[0].high + ranges[1].high + ranges[2].high + ranges[3].high

  // The rest cover the heat, and a spare chiller can make something on top, whichever it is.
  prove every id: ChillerId {
    if rules.is_spare(@sequencer, id, @heat) { ranges.sum(range => Int(range.high)) > @heat }
  } by {
    cases id
  }

  sharing.share(@heat + @water.wanted_surplus(), ranges)
}

// How much more cooling is being made than the building needs. It's negative in a shortfall.
pub fn Plant.surplus(self) -> Int {
  claim result == @loads().sum() - @heat

  sharing.total(@loads()) - @heat
}

pub fn Plant.advance(edit self, seconds: Int) {
  claim self == after_ticks(old self, seconds)
  claim rules.sits_out_rests(old @sequencer, @sequencer, max(seconds, 0))
  claim rules.runs_through(old @sequencer, @sequencer, max(seconds, 0))
  claim rules.spends_at_most(old @water, @water, @heat * max(seconds, 0))
  claim rules.counts_down(old @order, @order, max(seconds, 0))
  claim @least_run_time == old @least_run_time

  for second in 0..seconds {
    // Each claim holds for the seconds that have passed so far.
    invariant self == after_ticks(old self, second)
    invariant rules.sits_out_rests(old @sequencer, @sequencer, second)
    invariant rules.runs_through(old @sequencer, @sequencer, second)
    invariant rules.spends_at_most(old @water, @water, @heat * second)
    invariant rules.counts_down(old @order, @order, second)

    @tick()
  }
}

pub spec fn after_ticks(plant: Plant, count: Int) -> Plant {
  if count <= 0 { plant } else { after_tick(after_ticks(plant, count - 1)) }
}

// Whether this is what `before` becomes in that many seconds, given this plant's heat and weather,
// apart from an order or a least run time that was given afterward.
pub spec fn Plant.has_only_ticked(self, before: Plant, seconds: Int) -> Bool {
  start = Plant { ..before, heat: @heat, weather: @weather, wet_bulb: @wet_bulb }
  self == Plant { ..after_ticks(start, seconds), order: @order, least_run_time: @least_run_time }
}

// A claim can't call `tick` itself, since that edits the plant.
fn after_tick(plant: Plant) -> Plant {
  var next = copy plant
  next.tick()
  next
}

// The plant as it stood partway through a second, when its chillers were chosen. The tank already
// has its new level, so that the plant takes over in the very second that raises the low tank
// alarm. The order still has its old time, so that its last second is followed too.
pub spec fn at_choice(before: Plant, after: Plant) -> Plant {
  Plant { ..before, water: after.water }
}

pub spec fn chosen_in(before: Plant, after: Plant) -> Lineup { at_choice(before, after).chosen() }

// The machines follow the chosen chillers. Only a short order keeps others beside them, and the
// claim on `with_kept` says which. They only have to cover the peak, with no 500 kW to spare, since
// no order is followed while the tank is low.
spec fn follows_target(before: Plant, after: Plant) -> Bool {
  (chosen, peak) = (chosen_in(before, after), after.recent_heat.peak())
  is_short = rules.follows_short_order(at_choice(before, after))
  target = if is_short { before.sequencer.with_kept(chosen, peak) } else { chosen }
  needed_capacity = rules.needed_capacity_for(peak, after.water)
  rules.follows(before.sequencer, after.sequencer, target, needed_capacity)
}

// Lets one second pass.
fn Plant.tick(edit self) {
  // These define a second: first for the settings, the meter and the tank, and then the machines.
  claim @heat == old @heat and @weather == old @weather and @elapsed == old @elapsed +% 1
  claim @least_run_time == old @least_run_time
  claim rules.counts_down(old @order, @order, 1)
  claim rules.remembers(old @recent_heat, @recent_heat, @heat)
  claim rules.adds_energy(old @energy, @energy, rules.shown_power(old self))
  claim rules.spends_at_most(old @water, @water, max(-(old self).surplus(), 0))
  claim @water.stored() <= max((old @water).stored() + (old self).surplus(), 0)
  claim follows_target(old self, self)
  claim rules.starts_for_a_reason(old @sequencer, @sequencer, chosen_in(old self, self), @heat)
  claim rules.starts_in_order(old @sequencer, @sequencer)
  claim rules.starts_in_stages(old @sequencer, @sequencer)
  claim rules.lets_power_settle(old @sequencer, @sequencer)
  claim rules.honors_rests(old @sequencer, @sequencer)
  claim rules.honors_least_runs(old @sequencer, @sequencer, @least_run_time)
  claim rules.counts_starts(old @sequencer, @sequencer)
  claim rules.moves_no_switch(old @sequencer, @sequencer)

  // These are promises that follow from such a second, and would catch a mistake in its definition.
  claim rules.covers_recent_heat(old self, self)
  claim rules.leaves_no_shortfall(old self, self)
  claim rules.leaves_some_to_spare(old self, self)
  claim rules.nears_choice(old @sequencer, @sequencer, chosen_in(old self, self))
  claim rules.nears_release(old self, self)
  claim rules.begins_only_ordered(old self, self)
  claim rules.sets_order_aside(old self, self)
  claim rules.short_order_wastes_none(old self, self)

  @energy.tick(tenths_of_kw(OperatingPoint(self).total_watts()))
  @water.tick(@surplus())
  @recent_heat.tick(@heat)
  needed_capacity = @needed_capacity_for(@recent_heat.peak())
  target = @target(needed_capacity)

  // For `nears_release`: a chiller that's leaving only waits for a start, the tank or a peak.
  prove if rules.has_one_to_spare(@sequencer, @heat) and @water.is_low() {
    0 <= @water.missing_while_low() < (old @water).missing_while_low()
  }

  prove if @sequencer.runs_one_out_of_service() and @sequencer.available().capacity() >= @heat {
    target.capacity() >= @heat and if @water.is_low() { target == @sequencer.available() }
  }

  @sequencer.tick(target, @heat, needed_capacity, @least_run_time)
  @order.tick()  // This has to follow the choice, as `at_choice` says.
  @elapsed = @elapsed +% 1

  spec chosen = chosen_in(old self, self)
  proof if rules.follows_short_order(at_choice(old self, self)) {
    rules.keeping_least_wastes_none(old @sequencer, @sequencer, chosen, target, needed_capacity)
  }
}
