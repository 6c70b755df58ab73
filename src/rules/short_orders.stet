// What a short order keeps. `keeps_least` says which chillers, and `wastes_none` is the promise.
// The lemmas that join the two come last.
part of rules

pub spec fn follows_short_order(now: Plant) -> Bool {
  who_chooses(now) == 1 and is_order_short(now)
}

// A short order leaves nothing going that's neither ordered nor needed.
pub spec fn short_order_wastes_none(before: Plant, after: Plant) -> Bool {
  (chosen, peak) = (chosen_in(before, after), after.recent_heat.peak())
  if follows_short_order(at_choice(before, after)) {
    wastes_none(before.sequencer, after.sequencer, chosen, peak)
  }
}

// No lineup that could take over has less capacity than the target. If none could, the target is
// just the chosen chillers.
pub spec fn keeps_least(
  now: Sequencer,
  chosen: Lineup,
  target: Lineup,
  needed_capacity: Int,
) -> Bool {
  (target == chosen or could_take_over(now, chosen, target, needed_capacity))
    and every other: Lineup {
      if could_take_over(now, chosen, other, needed_capacity) {
        could_take_over(now, chosen, target, needed_capacity)
          and target.capacity() <= other.capacity()
      }
    }
}

// Whether these chillers include the chosen ones, are all carrying load, and have the capacity.
pub spec fn could_take_over(
  now: Sequencer,
  chosen: Lineup,
  lineup: Lineup,
  needed_capacity: Int,
) -> Bool {
  lineup.includes(chosen) and has_taken_over(now, lineup, needed_capacity)
}

// Once the target has taken over, nothing else goes on but a chiller that's held.
pub spec fn leaves_only(
  before: Sequencer,
  after: Sequencer,
  target: Lineup,
  needed_capacity: Int,
) -> Bool {
  if has_taken_over(before, target, needed_capacity) {
    every id: ChillerId {
      chiller = after.chillers[id]
      if target.has(id) {
        chiller.stage is :carrying
      } else {
        is_idle(chiller) or (chiller.is_running() and is_held(before.chillers[id]))
      }
    }
  }
}

// Once the chosen chillers are carrying load, and all those carrying load have the needed capacity,
// no other start goes on. And once none is held, no other chiller runs that they could do without.
pub spec fn wastes_none(
  before: Sequencer,
  after: Sequencer,
  chosen: Lineup,
  needed_capacity: Int,
) -> Bool {
  is_none_held = every id: ChillerId { not is_held(before.chillers[id]) }
  if are_carrying(before, chosen) and carrying_capacity(before) >= needed_capacity {
    every id: ChillerId {
      not after.chillers[id].is_starting()
        and if after.chillers[id].is_running() and not chosen.has(id) and is_none_held {
          carrying_capacity(after) - capacity_if_still_carrying(after, after, id) < needed_capacity
        }
    }
  }
}

// So keeping the least that could take over wastes nothing.
pub proof fn keeping_least_wastes_none(
  before: Sequencer,
  after: Sequencer,
  chosen: Lineup,
  target: Lineup,
  needed_capacity: Int,
) {
  require keeps_least(before, chosen, target, needed_capacity),
    leaves_only(before, after, target, needed_capacity)
  claim wastes_none(before, after, chosen, needed_capacity)

  if are_carrying(before, chosen) and carrying_capacity(before) >= needed_capacity {
    prove could_take_over(before, chosen, before.carrying(), needed_capacity)
    prove could_take_over(before, chosen, target, needed_capacity)
    least_needs(before, chosen, target, needed_capacity, 0)
    least_needs(before, chosen, target, needed_capacity, 1)
    least_needs(before, chosen, target, needed_capacity, 2)
    least_needs(before, chosen, target, needed_capacity, 3)
    if every id: ChillerId { not is_held(before.chillers[id]) } {
      prove every id: ChillerId { (after.chillers[id].stage is :carrying) == target.has(id) }
      prove carrying_capacity(after) == target.capacity()
    }
  }
}

// The target would fall short without any one of the kept chillers.
proof fn least_needs(
  now: Sequencer,
  chosen: Lineup,
  target: Lineup,
  needed_capacity: Int,
  id: ChillerId,
) {
  require keeps_least(now, chosen, target, needed_capacity)
  claim if target.has(id) and not chosen.has(id) {
    target.capacity() - now.chillers[id].model.capacity < needed_capacity
  }

  if target.has(id) and not chosen.has(id) {
    without = Lineup.of(other => target.has(other) and other != id)
    prove every other: ChillerId { without.has(other) == (target.has(other) and other != id) }
    prove without.capacity() == target.capacity() - now.chillers[id].model.capacity by { cases id }
    prove not could_take_over(now, chosen, without, needed_capacity)
  }
}
