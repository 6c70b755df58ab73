// The outdoor air. Temperatures are in tenths of a degree Celsius.

pub type AirTemperature = Int where -400 <= it <= 550
pub type Humidity = Int where 0 <= it <= 100

// The coldest that evaporation can make water, which is what matters to a cooling tower.
pub type WetBulb = Int where lowest_wet_bulb <= it <= 550

const lowest_wet_bulb = -410

// In hPa for each degree, at sea level.
const psychrometer_constant = 0.671

pub data Weather { temperature: AirTemperature = 250, humidity: Humidity = 50 }

// Solves the psychrometer equation, rounding down.
pub fn Weather.wet_bulb(self) -> WetBulb {
  vapor_pressure = saturation_pressure(@temperature) * (F64(@humidity) / 100.0)
  for wet in reverse lowest_wet_bulb..=@temperature {
    depression = F64(@temperature - wet) / 10.0
    if saturation_pressure(wet) - psychrometer_constant * depression <= vapor_pressure {
      return wet
    }
  }

  panic("the coldest dry air has a wet bulb in range")
}

// The Magnus formula, in hPa.
fn saturation_pressure(temperature: Int) -> F64 {
  celsius = F64(temperature) / 10.0
  6.112 * (17.62 * celsius / (243.12 + celsius)).exp()
}
