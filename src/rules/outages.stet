// The restart in stages. That nothing runs in an outage is claimed in sequencer.stet.
part of rules

// The power has settled once it's been back for 15 seconds.
pub spec fn lets_power_settle(before: Sequencer, after: Sequencer) -> Bool {
  after.settling_left == if before.has_power { max(before.settling_left - 1, 0) } else { 15 }
}

// A chiller starts alone and in service, and begins a 30-second wait that the next has to sit out.
pub spec fn starts_in_stages(before: Sequencer, after: Sequencer) -> Bool {
  after.start_gap_left >= before.start_gap_left - 1 and every id: ChillerId {
    if has_started(before, after, id) {
      before.start_gap_left <= 1
        and after.start_gap_left == 30
        and not before.is_out_of_service[id]
        and every other: ChillerId { other == id or not has_started(before, after, other) }
    }
  }
}
