// A chiller that's out of service is released in the end. This builds on the wait that choice.stet
// measures.
part of rules

// So a chiller that's out of service can't run for ever while the rest could cover the heat. Each
// second that it runs on with its least run time up shortens the wait, or else refills some of a
// low tank, or else wears down the peak. None adds to one of these that's listed earlier.
pub spec fn nears_release(before: Plant, after: Plant) -> Bool {
  (was, now) = (before.sequencer, after.sequencer)
  runs_on = any id: ChillerId {
    now.is_out_of_service[id] and now.chillers[id].is_running() and not is_held(was.chillers[id])
  }

  if runs_on and available_capacity(was) >= before.heat {
    0 <= longest_wait(now) < longest_wait(was)
      or (longest_wait(now) == longest_wait(was) and needs_less(before, after))
  }
}

spec fn needs_less(before: Plant, after: Plant) -> Bool {
  0 <= after.water.missing_while_low() < before.water.missing_while_low()
    or (after.water.missing_while_low() == before.water.missing_while_low()
      and 0 <= peak_left(after.recent_heat) < peak_left(before.recent_heat))
}

// This falls whenever the peak gets older, or gives way to a lower one.
pub spec fn peak_left(recent: RecentHeat) -> Int {
  age = recent.by_age.find(recent.peak()) else 0
  60 * (recent.peak() + 1) - age
}

// The wait for a choice doesn't grow while the target is too small to take over.
pub spec fn loses_no_ground(
  before: Sequencer,
  after: Sequencer,
  target: Lineup,
  needed_capacity: Int,
) -> Bool {
  if before.settling_left == 0 and target.capacity() < needed_capacity {
    longest_wait(after) <= longest_wait(before)
  }
}

pub spec fn has_one_to_spare(now: Sequencer, heat: Int) -> Bool {
  any id: ChillerId { is_spare(now, id, heat) }
}

// Whether it's out of service, and running beside available chillers that carry the heat.
pub spec fn is_spare(now: Sequencer, id: ChillerId, heat: Int) -> Bool {
  now.is_out_of_service[id]
    and now.chillers[id].is_running()
    and available_capacity(now) >= heat
    and every other: ChillerId {
      if is_available(now, other) { now.chillers[other].stage is :carrying }
    }
}
