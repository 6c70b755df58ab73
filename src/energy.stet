// The electricity that the plant has used since the program began.
import ./rules

const seconds_per_hour = 3600

// The reading rolls over as its two registers do.
const rollover = seconds_per_hour * (1 << 32)

pub type EnergyMeter {
  // This is in tenths of a kW for a second, so that no second's share is rounded.
  pub readonly used: Int = 0,
} where 0 <= used < rollover

pub fn EnergyMeter.new() -> EnergyMeter { EnergyMeter {} }

// Lets one second pass.
pub fn EnergyMeter.tick(edit self, tenths_of_kw: u16) {
  claim rules.adds_energy(old self, self, tenths_of_kw)

  @used = (@used + tenths_of_kw) % rollover
}

pub fn EnergyMeter.tenths_of_kwh(self) -> u32 { u32(@used / seconds_per_hour) }
