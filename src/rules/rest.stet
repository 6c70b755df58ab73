// No chiller restarts before its rest time ends.
part of rules

// In a second, a rest shortens by a second at most, and only a chiller with none left starts. The
// second in which it's released is no part of its rest.
pub spec fn honors_rests(before: Sequencer, after: Sequencer) -> Bool {
  every id: ChillerId {
    after.chillers[id].rest_left >= before.chillers[id].rest_left - 1
      and (not has_stopped(before, after, id)
        or after.chillers[id].rest_left == after.chillers[id].model.rest_time)
      and if has_started(before, after, id) { before.chillers[id].rest_left == 0 }
  }
}

// A chiller with at least this many seconds of rest left is still stopped after them.
pub spec fn sits_out_rests(before: Sequencer, after: Sequencer, seconds: Int) -> Bool {
  every id: ChillerId {
    if not before.chillers[id].is_running() and before.chillers[id].rest_left >= seconds {
      not after.chillers[id].is_running()
        and after.chillers[id].rest_left >= before.chillers[id].rest_left - seconds
    }
  }
}
