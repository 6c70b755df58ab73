// Returns the seconds until the chiller is in this stage.
fn Chiller.time_to(edit self, stage: Stage, command: Command) -> Int {
  for second in 0..2000 {
    if @stage == stage { return second }
    @tick(command, least_run_time: 0)
  }

  panic("it never reached that stage")
}

fn carrying(model: Model) -> Chiller {
  var chiller = Chiller(model)
  _ = chiller.time_to(:carrying, :run)
  chiller
}

test "valves, pumps and compressor start in order" {
  var chiller = Chiller(:screw)
  expect chiller.time_to(:opening_valves, :run) == 1
  expect chiller.time_to(:starting_condenser_pump, :run) == 20
  expect chiller.time_to(:proving_flow, :run) == 5
  expect chiller.time_to(:loading, :run) == 11
  expect chiller.time_to(:carrying, :run) == 120
}

test "each model loads and rests for as long as README.md says" {
  (model, loading_time, rest_time) = each(
    (Model.centrifugal, 180, 900),
    (Model.magnetic, 60, 300),
    (Model.screw, 120, 600),
    (Model.scroll, 30, 180),
  )
  var chiller = Chiller(model)
  _ = chiller.time_to(:loading, :run)
  expect chiller.time_to(:carrying, :run) == loading_time
  chiller.tick(:stop, least_run_time: 0)
  expect chiller.time_to(:loading, :run) == rest_time + 1
}

test "what a loading chiller can make grows evenly from its minimum to its capacity" {
  var chiller = Chiller(:scroll)
  _ = chiller.time_to(:loading, :run)
  for second in 1..=30 {
    expect chiller.range() == Range { low: 50, high: u16(50 + 15 * second) }
    chiller.tick(:run, least_run_time: 0)
  }
}

test "the pumps run on after a stop, and the valves close last" {
  var chiller = carrying(:screw)
  expect chiller.time_to(:pump_run_on, :stop) == 1
  expect chiller.time_to(:closing_valves, :stop) == 30
  expect chiller.time_to(:off, :stop) == 20
  expect chiller.valve_travel == 0
}

test "a prepared chiller waits for its command for as long as it takes" {
  var chiller = Chiller(:screw)
  for _ in 0..500 { chiller.tick(:prepare, least_run_time: 0) }
  expect chiller.time_to(:loading, :run) == 1
}

test "it rests in full whatever stopped it" {
  var chiller = carrying(each(Model.all))
  match each(0..4) {
    0 => chiller.tick(:stop, least_run_time: 0)
    1 => chiller.lose_power()
    2 => chiller.trip_for(:by_caller)
    else => chiller.set_pump_broken(true)
  }

  expect not chiller.is_running()
  chiller.set_pump_broken(false)
  chiller.reset()
  expect chiller.time_to(:loading, :run) == chiller.model.rest_time + 1
}

test "a start without flow trips, and stays locked out until it's reset" {
  var chiller = Chiller(:scroll)
  chiller.set_pump_broken(true)
  expect chiller.time_to(:closing_valves, :run) == 1 + 20 + 5 + 30
  expect chiller.trip == :no_flow

  chiller.set_pump_broken(false)
  for _ in 0..100 { chiller.tick(:run, least_run_time: 0) }
  expect chiller.stage == :off
  chiller.reset()
  expect chiller.time_to(:loading, :run) == 37
}

test "no pump starts behind stuck valves" {
  var chiller = Chiller(:scroll)
  for _ in 0..each(0, 19) { chiller.tick(:run, least_run_time: 0) }
  chiller.set_valves_stuck(true)
  for _ in 0..100 {
    chiller.tick(:run, least_run_time: 0)
    expect not chiller.stage.condenser_pump
  }

  expect chiller.trip == :valves_not_open
}

test "valves get 30 seconds to open" {
  var chiller = Chiller(:scroll)
  chiller.set_valves_stuck(true)
  expect chiller.time_to(:closing_valves, :run) == 1 + 30
}

test "valves that stick open stay open until they're freed" {
  var chiller = carrying(:scroll)
  chiller.set_valves_stuck(true)
  _ = chiller.time_to(:off, :stop)
  expect chiller.are_valves_open()
  chiller.set_valves_stuck(false)
  chiller.tick(:stop, least_run_time: 0)
  expect not chiller.are_valves_open()
}

test "a pump that breaks once flow is proven trips a chiller that's waiting its turn" {
  var chiller = Chiller(:scroll)
  while not chiller.is_ready() { chiller.tick(:prepare, least_run_time: 0) }
  chiller.set_pump_broken(true)
  expect chiller.trip == :no_flow and chiller.stage == :closing_valves
}

test "the pumps run on in full after a trip, even if it's reset and wanted again" {
  var chiller = carrying(:screw)
  chiller.trip_for(:by_caller)
  chiller.reset()
  for _ in 0..30 {
    chiller.tick(:run, least_run_time: 0)
    expect chiller.stage == :pump_run_on
  }

  expect chiller.time_to(:closing_valves, :run) == 1
}

test "the count of starts rolls over" {
  var chiller = Chiller { model: :scroll, starts: 65535 }
  _ = chiller.time_to(:carrying, :run)
  expect chiller.starts == 0
}
