// Who chooses the chillers, and what an order allows.
part of rules

// What input register 19 should read.
pub spec fn who_chooses(now: Plant) -> Int {
  runs_on = any id: ChillerId {
    now.sequencer.is_out_of_service[id] and now.sequencer.chillers[id].is_running()
  }

  if now.order.time_left == 0 { return 0 }
  if now.water.is_low() { return 2 }
  if runs_on and is_order_short(now) { 3 } else { 1 }
}

pub spec fn are_chosen(now: Plant, chosen: Lineup) -> Bool {
  if who_chooses(now) != 1 { return chosen == now.own_choice() }
  every id: ChillerId { chosen.has(id) == is_ordered_and_available(now, id) }
}

pub spec fn is_ordered_and_available(now: Plant, id: ChillerId) -> Bool {
  now.order.chillers.has(id) and is_available(now.sequencer, id)
}

pub spec fn is_order_short(now: Plant) -> Bool {
  capacity_if_ordered(now, 0)
      + capacity_if_ordered(now, 1)
      + capacity_if_ordered(now, 2)
      + capacity_if_ordered(now, 3)
    < now.heat
}

spec fn capacity_if_ordered(now: Plant, id: ChillerId) -> Int {
  if is_ordered_and_available(now, id) { now.sequencer.chillers[id].model.capacity } else { 0 }
}

// Time only uses up an order's time, and the order stands when that has run out.
pub spec fn counts_down(before: Order, after: Order, seconds: Int) -> Bool {
  after.chillers == before.chillers and after.time_left == max(before.time_left - seconds, 0)
}

// An order counts for nothing once its time has run out, or if the tank is low.
pub spec fn sets_order_aside(before: Plant, after: Plant) -> Bool {
  own_choice = at_choice(before, after).own_choice()
  needed_capacity = needed_capacity_for(after.recent_heat.peak(), after.water)
  if before.order.time_left == 0 or after.water.is_low() or is_depleted(after.water) {
    follows(before.sequencer, after.sequencer, own_choice, needed_capacity)
  }
}

// While an order is followed, no chiller outside it begins a start.
pub spec fn begins_only_ordered(before: Plant, after: Plant) -> Bool {
  if who_chooses(before) == 1 and not after.water.is_low() {
    begins_only(before.sequencer, after.sequencer, after.order.chillers)
  }
}

// No chiller outside these begins a start.
pub spec fn begins_only(before: Sequencer, after: Sequencer, allowed: Lineup) -> Bool {
  every id: ChillerId {
    allowed.has(id) or not has_begun_start(before.chillers[id], after.chillers[id])
  }
}
