// The heat under which each of the last 60 simulated seconds passed.
import ./plant { Heat }
import ./rules

const seconds_remembered = 60

pub type RecentHeat {
  // The latest is first. Seconds before the program began hold 0, which any chillers cover.
  pub readonly by_age: [Heat; seconds_remembered] = [0; seconds_remembered],
}

pub fn RecentHeat.new() -> RecentHeat { RecentHeat {} }

// Lets one second pass.
pub fn RecentHeat.tick(edit self, heat: Heat) {
  claim rules.remembers(old self, self, heat)
  claim if heat < @peak() { 0 <= rules.peak_left(self) < rules.peak_left(old self) }

  @by_age.copy_items(from: 0, to: 1, n: seconds_remembered - 1)
  @by_age[0] = heat
}

pub fn RecentHeat.peak(self) -> Heat {
  claim @by_age.has(result) and every heat in @by_age { heat <= result }

  var highest = @by_age[0]
  for heat in @by_age { highest = max(highest, heat) }
  highest
}
