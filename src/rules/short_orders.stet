// What a short order keeps. `keeps_least` says which chillers, and `wastes_none` is the promise.
// The lemmas that join the two come last.
part of rules

pub spec fn follows_short_order(now: Plant) -> Bool {
  who_chooses(now) == 1 and is_order_short(now)
}

// No such chillers have less capacity than `lineup`. If there are none, it's just the chosen ones.
pub spec fn keeps_least(now: Sequencer, chosen: Lineup, lineup: Lineup, heat: Int) -> Bool {
  (lineup == chosen or could_take_over(now, chosen, lineup, heat)) and every other: Lineup {
    if could_take_over(now, chosen, other, heat) {
      could_take_over(now, chosen, lineup, heat) and lineup.capacity() <= other.capacity()
    }
  }
}

// Whether these chillers include the chosen ones, are all carrying load, and cover the heat.
pub spec fn could_take_over(now: Sequencer, chosen: Lineup, lineup: Lineup, heat: Int) -> Bool {
  lineup.includes(chosen) and carries_heat(now, lineup, heat)
}

// Once a lineup has taken over, nothing else goes on but a run whose least time isn't up.
pub spec fn leaves_only(before: Sequencer, after: Sequencer, lineup: Lineup, heat: Int) -> Bool {
  if carries_heat(before, lineup, heat) {
    every id: ChillerId {
      chiller = after.chillers[id]
      if lineup.has(id) {
        chiller.stage is :carrying
      } else {
        is_idle(chiller) or (chiller.is_running() and not is_time_up(before.chillers[id]))
      }
    }
  }
}

// Once the chosen chillers are carrying load and the heat is covered, no other start goes on. And
// once every least run time is up, no other chiller runs that the heat would be covered without.
pub spec fn wastes_none(before: Sequencer, after: Sequencer, chosen: Lineup, heat: Int) -> Bool {
  are_times_up = every id: ChillerId { is_time_up(before.chillers[id]) }
  if carries_heat(before, chosen, 0) and carrying_capacity(before) >= heat {
    every id: ChillerId {
      not after.chillers[id].is_starting()
        and if after.chillers[id].is_running() and not chosen.has(id) and are_times_up {
          carrying_capacity(after) - kept(after, after, id) < heat
        }
    }
  }
}

// So keeping the least that could take over wastes nothing.
pub proof fn keeping_least_wastes_none(
  before: Sequencer,
  after: Sequencer,
  chosen: Lineup,
  lineup: Lineup,
  heat: Int,
) {
  require keeps_least(before, chosen, lineup, heat), leaves_only(before, after, lineup, heat)
  claim wastes_none(before, after, chosen, heat)

  if carries_heat(before, chosen, 0) and carrying_capacity(before) >= heat {
    prove could_take_over(before, chosen, before.carrying(), heat)
    prove could_take_over(before, chosen, lineup, heat)
    least_needs(before, chosen, lineup, heat, 0)
    least_needs(before, chosen, lineup, heat, 1)
    least_needs(before, chosen, lineup, heat, 2)
    least_needs(before, chosen, lineup, heat, 3)
    if every id: ChillerId { is_time_up(before.chillers[id]) } {
      prove every id: ChillerId { (after.chillers[id].stage is :carrying) == lineup.has(id) }
      prove carrying_capacity(after) == lineup.capacity()
    }
  }
}

// The least lineup would fall short without any chiller that was added to it.
proof fn least_needs(now: Sequencer, chosen: Lineup, lineup: Lineup, heat: Int, id: ChillerId) {
  require keeps_least(now, chosen, lineup, heat)
  claim if lineup.has(id) and not chosen.has(id) {
    lineup.capacity() - now.chillers[id].model.capacity < heat
  }

  if lineup.has(id) and not chosen.has(id) {
    without = Lineup.of(other => lineup.has(other) and other != id)
    prove every other: ChillerId { without.has(other) == (lineup.has(other) and other != id) }
    prove without.capacity() == lineup.capacity() - now.chillers[id].model.capacity by { cases id }
    prove not could_take_over(now, chosen, without, heat)
  }
}
