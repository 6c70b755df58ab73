// The whole simulated plant, as one plain value.

// The building's heat, in kW.
pub type Heat = Int where 0 <= it <= 6000

pub type Plant { pub heat: Heat = 1800 }

pub fn Plant.new() -> Plant { Plant {} }
