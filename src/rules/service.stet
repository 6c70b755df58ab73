// When a request to take a chiller out of service is refused.
part of rules

// Whether this asks to take out a chiller that the rest couldn't do without.
pub spec fn would_leave_short(
  now: Sequencer,
  switch: Switch,
  is_on: Bool,
  needed_capacity: Int,
) -> Bool {
  :chiller(id, :out_of_service) = switch else return false
  all_four = capacity_if_dependable(now, 0)
    + capacity_if_dependable(now, 1)
    + capacity_if_dependable(now, 2)
    + capacity_if_dependable(now, 3)
  is_on
    and not now.is_out_of_service[id]
    and all_four - capacity_if_dependable(now, id) < needed_capacity
}

spec fn capacity_if_dependable(now: Sequencer, id: ChillerId) -> Int {
  counts = is_available(now, id) and is_sound(now.chillers[id])
  if counts { now.chillers[id].model.capacity } else { 0 }
}

pub spec fn has_left_service(before: Sequencer, after: Sequencer, id: ChillerId) -> Bool {
  after.is_out_of_service[id] and not before.is_out_of_service[id]
}
