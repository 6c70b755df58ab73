// One chiller with its own valves and pumps: the order in which they start and stop, and the
// interlocks that protect the compressor whatever it's told to do.
import ./equipment { LeastRunTime, Model, Seconds }
import ./rules
import ./sharing { Range }

const valve_travel_time: Seconds = 20
const condenser_pump_lead: Seconds = 5
const flow_proof_time: Seconds = 10
const pump_run_on_time: Seconds = 30

// How long the valves get to open, and the flow to be proven, before the chiller trips.
const start_timeout: Seconds = 30

// What is switched on in each stage. A stage's position is its code in the register map.
pub table Stage           | valves: Bool | condenser_pump: Bool | chilled_pump: Bool | compressor: Bool {
  off                     | false        | false                | false              | false
  opening_valves          | true         | false                | false              | false
  starting_condenser_pump | true         | true                 | false              | false
  proving_flow            | true         | true                 | true               | false
  loading                 | true         | true                 | true               | true
  carrying                | true         | true                 | true               | true
  pump_run_on             | true         | true                 | true               | false
  closing_valves          | false        | false                | false              | false
}

pub table Trip    | code: u16 {
  no_flow         | 1
  valves_not_open | 2
  by_caller       | 3
}

// `prepare` gets the water flowing, and only `run` lets the compressor start.
pub type Command = stop | prepare | run

pub type Chiller {
  pub readonly model: Model,
  pub readonly stage: Stage = :off,
  pub readonly trip: Trip? = none,
  // This is full while it runs, and counts down once it stops.
  pub readonly rest_left: Seconds = 0,
  pub readonly least_run_left: LeastRunTime = 0,
  pub readonly is_pump_broken: Bool = false,
  pub readonly are_valves_stuck: Bool = false,
  pub readonly valve_travel: Seconds = 0,  // how far the valves are from shut
  // How long water has flowed without a break, until that's proof.
  pub readonly flow_time: Seconds = 0,
  pub readonly timer: Seconds = 0,  // the time left in this stage
  pub readonly starts: u16 = 0,     // of the compressor, rolling over as its register does
} where valve_travel <= valve_travel_time, flow_time <= flow_proof_time
  // It never runs without proven flow, and flow is never proven while water can't move.
  claim if @is_running() { @has_proven_flow() and @trip is none }
  claim if @flow_time > 0 { @is_water_moving() }

  // No pump pushes against valves that aren't fully open.
  claim if @stage.condenser_pump or @stage.chilled_pump { @are_valves_open() }

  // A tripped chiller makes no part of a start.
  claim if @is_starting() { @trip is none }

  // Whatever stops it, a whole rest lies ahead.
  claim if @is_running() { @rest_left == @model.rest_time }

  // Whatever stops it ends its least run time.
  claim @is_running() or @least_run_left == 0

  claim if @stage is :loading { @timer <= @model.loading_time }

  // Only the passing of time shortens a rest or starts the compressor.
  claim every pub method except [tick] {
    @rest_left == old @rest_left
      and @starts == old @starts
      and if @is_running() { (old self).is_running() }
  }

pub fn Chiller.new(model: Model) -> Chiller { Chiller { model } }

pub fn Chiller.is_running(self) -> Bool { @stage.compressor }

pub fn Chiller.is_starting(self) -> Bool {
  @stage is :opening_valves | :starting_condenser_pump | :proving_flow
}

// Whether it's running or could start now, as far as a controller could tell.
pub fn Chiller.is_available(self) -> Bool { @trip is none and (@is_running() or @rest_left == 0) }

pub fn Chiller.has_fault(self) -> Bool { @is_pump_broken or @are_valves_stuck or @will_time_out() }

// Whether a fault has held up its start for so long that mending it can't prevent a trip.
pub fn Chiller.will_time_out(self) -> Bool {
  match @stage {
    :opening_valves => @timer < valve_travel_time - @valve_travel
    :proving_flow => @timer < flow_proof_time - @flow_time
    else => false
  }
}

pub fn Chiller.has_proven_flow(self) -> Bool { @flow_time == flow_proof_time }

pub fn Chiller.are_valves_open(self) -> Bool { @valve_travel == valve_travel_time }

fn Chiller.is_water_moving(self) -> Bool {
  @are_valves_open() and @stage.condenser_pump and @stage.chilled_pump and not @is_pump_broken
}

// Whether all that its compressor is waiting for is the command to run.
pub fn Chiller.is_ready(self) -> Bool {
  @stage is :proving_flow and @has_proven_flow() and @rest_left == 0
}

// Whether the coming second would leave some of its least run time.
pub fn Chiller.is_held(self) -> Bool { @least_run_left > 1 }

pub fn Chiller.loading_left(self) -> Int {
  if @stage is :loading { @timer } else { 0 }
}

// The least and the most cooling that it can make just now.
pub fn Chiller.range(self) -> Range {
  claim if @stage is :carrying { result.high == @model.capacity }
  claim if @is_running() { result.high > 0 }

  if not @is_running() { return Range {} }
  not_yet_loaded = (@model.capacity - @model.min_load) * @loading_left() / @model.loading_time
  Range { low: @model.min_load, high: u16(@model.capacity - not_yet_loaded) }
}

pub fn Chiller.pump_watts(self) -> Int {
  1000 * Int(@model.pump_kw) * [@stage.condenser_pump, @stage.chilled_pump].count(is_on => is_on)
}

// Lets one second pass. If the compressor starts in it, it takes `least_run_time`.
pub fn Chiller.tick(edit self, command: Command, least_run_time: LeastRunTime) {
  claim @rest_left >= old @rest_left - 1
  claim if (old self).is_running() { @rest_left == @model.rest_time }
  claim if @is_running() and not (old self).is_running() { old @rest_left == 0 and command is :run }
  claim rules.obeys(old self, self, command is not :stop)
  claim rules.proves_flow(old self, self)
  claim rules.loads_in_full(old self, self)
  claim rules.has_same_faults(old self, self)
  claim rules.gains_ground(old self, self, command)
  claim if command is :stop { not rules.has_begun_start(old self, self) }
  claim rules.counts_start(old self, self)
  claim rules.counts_least_run(old self, self, least_run_time)

  next = if command is :stop or @trip is not none {
    @stopping_stage()
  } else {
    @starting_stage(command)
  }

  is_start = next.compressor and not @is_running()
  trip = @trip else @start_failure()

  if @is_water_moving() and not @has_proven_flow() { @flow_time += 1 }
  if not @is_running() and @rest_left > 0 { @rest_left -= 1 }
  if @least_run_left > 0 { @least_run_left -= 1 }
  @enter(next)
  if is_start {
    @least_run_left = least_run_time
    @starts = @starts +% 1
  }

  if @timer > 0 { @timer -= 1 }
  @move_valves()
  if trip is some(cause) { @trip_for(cause) }
}

fn Chiller.starting_stage(self, command: Command) -> Stage {
  match @stage {
    :off => :opening_valves
    :opening_valves if @are_valves_open() => :starting_condenser_pump
    :starting_condenser_pump if @timer == 0 => :proving_flow
    :proving_flow if command is :run and @is_ready() => :loading
    :loading if @timer == 0 => :carrying
    :pump_run_on | :closing_valves => @stopping_stage()  // A stop that has begun is finished first.
    else => @stage
  }
}

fn Chiller.stopping_stage(self) -> Stage {
  match @stage {
    :loading | :carrying => :pump_run_on
    :opening_valves | :starting_condenser_pump | :proving_flow => :closing_valves
    :pump_run_on if @timer == 0 => :closing_valves
    :closing_valves if @timer == 0 => :off
    else => @stage
  }
}

fn Chiller.start_failure(self) -> Trip? {
  match @stage {
    :opening_valves if @timer == 0 and not @are_valves_open() => :valves_not_open
    :proving_flow if @timer == 0 and not @has_proven_flow() => :no_flow
    else => none
  }
}

fn Chiller.enter(edit self, stage: Stage) {
  proved require @trip is none or stage is :pump_run_on | :closing_valves | :off
  proved require if stage.compressor { @has_proven_flow() }
  proved require if stage.condenser_pump { @are_valves_open() }

  if stage == @stage { return }
  @stage = stage
  @timer = match stage {
    :opening_valves | :proving_flow => start_timeout
    :starting_condenser_pump => condenser_pump_lead
    :loading => @model.loading_time
    :pump_run_on => pump_run_on_time
    :closing_valves => valve_travel_time
    :off | :carrying => 0
  }

  if not stage.chilled_pump { @flow_time = 0 }
  if stage.compressor { @rest_left = @model.rest_time } else { @least_run_left = 0 }
}

fn Chiller.move_valves(edit self) {
  if @are_valves_stuck { return }
  if @stage.valves and not @are_valves_open() { @valve_travel += 1 }
  if not @stage.valves and @valve_travel > 0 { @valve_travel -= 1 }
}

// Stops the compressor at once, and locks the chiller out until it's reset. The first cause
// stands.
pub fn Chiller.trip_for(edit self, cause: Trip) {
  if @trip is not none { return }
  @enter(@stopping_stage())
  @trip = cause
}

pub fn Chiller.reset(edit self) { @trip = none }

pub fn Chiller.set_pump_broken(edit self, is_broken: Bool) {
  if is_broken {
    if @has_proven_flow() { @trip_for(:no_flow) }
    @flow_time = 0
  }

  @is_pump_broken = is_broken
}

pub fn Chiller.set_valves_stuck(edit self, are_stuck: Bool) { @are_valves_stuck = are_stuck }

// The pumps stop with the compressor, and springs close the valves.
pub fn Chiller.lose_power(edit self) {
  if @stage is not :off { @enter(:closing_valves) }
}
