// The meters count electricity and starts.
part of rules

// A second adds all of its power, and the meter only falls as a reading of 32 bits rolls over.
pub spec fn adds_energy(before: EnergyMeter, after: EnergyMeter, tenths_of_kw: Int) -> Bool {
  after.used == (before.used + tenths_of_kw) % (3600 * 65536 * 65536)
}

// What input register 8 should read.
pub spec fn shown_power(now: Plant) -> Int { OperatingPoint(now).total_watts() / 100 }

// A chiller's count of starts goes up exactly when its compressor starts.
pub spec fn counts_starts(before: Sequencer, after: Sequencer) -> Bool {
  every id: ChillerId { counts_start(before.chillers[id], after.chillers[id]) }
}

pub spec fn counts_start(before: Chiller, after: Chiller) -> Bool {
  is_start = after.is_running() and not before.is_running()
  after.starts == if is_start { before.starts +% 1 } else { before.starts }
}
