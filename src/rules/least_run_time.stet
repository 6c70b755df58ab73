// The least run time delays a release until it's up. That it delays nothing after that is part of
// `follows`, in handover.stet.
part of rules

// A compressor takes the least run time as it starts. Each later second takes one off, down to 0,
// and it isn't released in a second that leaves any.
pub spec fn honors_least_runs(before: Sequencer, after: Sequencer, least_run_time: Int) -> Bool {
  every id: ChillerId {
    counts_least_run(before.chillers[id], after.chillers[id], least_run_time)
      and if has_stopped(before, after, id) { not is_held(before.chillers[id]) }
  }
}

pub spec fn counts_least_run(before: Chiller, after: Chiller, least_run_time: Int) -> Bool {
  after.least_run_left == match (before.is_running(), after.is_running()) {
    (_, false) => 0
    (false, true) => least_run_time
    (true, true) => max(before.least_run_left - 1, 0)
  }
}

// A chiller is held if the coming second leaves some of its least run time.
spec fn is_held(chiller: Chiller) -> Bool { chiller.least_run_left - 1 > 0 }

// A chiller with more than this many seconds of its least run time left is still in the same run
// after them.
pub spec fn runs_through(before: Sequencer, after: Sequencer, seconds: Int) -> Bool {
  every id: ChillerId {
    if before.chillers[id].least_run_left > seconds {
      after.chillers[id].is_running()
        and after.chillers[id].starts == before.chillers[id].starts
        and after.chillers[id].least_run_left == before.chillers[id].least_run_left - seconds
    }
  }
}
