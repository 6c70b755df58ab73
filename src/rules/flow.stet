// A chiller proves its flow before it runs, and loads in full before it carries load.
part of rules

// No second cuts short any chiller's start.
pub spec fn starts_in_order(before: Sequencer, after: Sequencer) -> Bool {
  every id: ChillerId {
    proves_flow(before.chillers[id], after.chillers[id])
      and loads_in_full(before.chillers[id], after.chillers[id])
  }
}

// Valves take 20 seconds to open, and a compressor needs 10 seconds of flow without a break.
pub spec fn proves_flow(before: Chiller, after: Chiller) -> Bool {
  most_flow_time = if has_flow(before) and has_flow(after) { before.flow_time + 1 } else { 0 }
  after.valve_travel <= before.valve_travel + 1
    and after.flow_time <= most_flow_time
    and if after.is_running() or after.has_proven_flow() { after.flow_time >= 10 }
}

spec fn has_flow(chiller: Chiller) -> Bool {
  chiller.valve_travel >= 20
    and chiller.stage.condenser_pump
    and chiller.stage.chilled_pump
    and not chiller.is_pump_broken
}

// A chiller only carries load once its compressor has run for the whole of its loading time.
pub spec fn loads_in_full(before: Chiller, after: Chiller) -> Bool {
  time_left = if before.is_running() { before.loading_left() } else { before.model.loading_time }
  match after.stage {
    :loading => after.loading_left() == time_left - 1
    :carrying => time_left == 0
    else => not after.is_running()
  }
}
