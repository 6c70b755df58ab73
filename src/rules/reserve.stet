// The tank lasts as long as its minutes say. What those read is claimed in inputs.stet.
part of rules

// The tank gives up no more than `energy`, and if it held that much, the supply gets no warmer.
pub spec fn spends_at_most(before: Water, after: Water, energy: Int) -> Bool {
  after.stored() >= before.stored() - energy
    and if energy <= before.stored() { after.supply_temperature() <= before.supply_temperature() }
}
