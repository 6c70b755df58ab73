// Who chooses the chillers, and what an order allows.
part of rules

// What input register 19 should read.
pub spec fn who_chooses(now: Plant) -> Int {
  runs_on = any id: ChillerId {
    now.sequencer.is_out_of_service[id] and now.sequencer.chillers[id].is_running()
  }

  if now.order.time_left == 0 { return 0 }
  if now.water.is_low() { return 2 }
  if runs_on and is_order_short(now) { 3 } else { 1 }
}

pub spec fn is_chosen(now: Plant, chosen: Lineup) -> Bool {
  if who_chooses(now) != 1 { return chosen == now.own_choice() }
  every id: ChillerId { chosen.has(id) == could_obey(now, id) }
}

pub spec fn could_obey(now: Plant, id: ChillerId) -> Bool {
  now.order.chillers.has(id) and could_run(now.sequencer, id)
}

pub spec fn is_order_short(now: Plant) -> Bool {
  ordered(now, 0) + ordered(now, 1) + ordered(now, 2) + ordered(now, 3) < now.heat
}

spec fn ordered(now: Plant, id: ChillerId) -> Int {
  if could_obey(now, id) { now.sequencer.chillers[id].model.capacity } else { 0 }
}

// Time only uses up an order's time, and the order is kept when that has run out.
pub spec fn counts_down(before: Order, after: Order, seconds: Int) -> Bool {
  after.chillers == before.chillers and after.time_left == max(before.time_left - seconds, 0)
}

// No chiller outside these begins a start.
pub spec fn begins_only(before: Sequencer, after: Sequencer, allowed: Lineup) -> Bool {
  every id: ChillerId {
    allowed.has(id) or not has_begun(before.chillers[id], after.chillers[id])
  }
}
