// The whole simulated plant, as one plain value.
import ./weather { Weather, WetBulb }

// The building's heat, in kW.
pub type Heat = Int where 0 <= it <= 6000

pub type Plant {
  pub heat: Heat = 1800,
  pub readonly weather: Weather = Weather {},
  // This is kept because it's slow to find.
  pub readonly wet_bulb: WetBulb = Weather {}.wet_bulb(),
}

pub fn Plant.new() -> Plant { Plant {} }

pub fn Plant.set_weather(edit self, outdoors: Weather) {
  @weather = outdoors
  @wet_bulb = outdoors.wet_bulb()
}
