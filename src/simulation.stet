// The one plant that all callers share, and the clock that drives it.
import shared_state { SharedState }
import tasks
import ./plant { Plant }

// Simulated seconds for each real one. At 0, time passes only when a caller advances it.
pub type Speed = Int where 0 <= it <= 3600

const beats_per_second = 100
const beat_length: Duration = 1s / beats_per_second

// Each write runs on a draft, so one that fails partway changes nothing.
pub shared port Shared = SharedState<Simulation>

pub type Simulation {
  pub plant: Plant,
  pub readonly speed: Speed,
  next_beat: MonotonicTime,
  spare_hundredths: Int = 0,  // simulated time that doesn't yet make a whole second
} where 0 <= spare_hundredths < beats_per_second

pub fn new(speed: Speed) -> SharedState<Simulation> {
  shared_state.new(Simulation {
    plant: Plant.new(),
    speed,
    next_beat: Clock.monotonic() + beat_length,
  })
}

// Runs until it's canceled. A late beat is made up for, so the plant doesn't drift behind.
pub fn keep_time() {
  while tasks.sleep(shared_state.read(Shared, now => now.next_beat) - Clock.monotonic()) is :woke {
    shared_state.change(Shared, (simulation, _) => simulation.beat())
  }
}

// Beats that were missed at one speed aren't made up for at another.
pub fn Simulation.set_speed(edit self, speed: Speed) {
  if speed != @speed { @next_beat = max(@next_beat, Clock.monotonic()) }
  @speed = speed
}

fn Simulation.beat(edit self) {
  // A hundred beats make `speed` ticks, and nothing else happens to the plant.
  claim @plant == plant.after_ticks(old @plant, (old @spare_hundredths + @speed) / 100)
  claim @spare_hundredths == (old @spare_hundredths + @speed) % 100 and @speed == old @speed

  hundredths = @spare_hundredths + @speed
  @plant.advance(hundredths / beats_per_second)
  @spare_hundredths = hundredths % beats_per_second
  @next_beat = @next_beat + beat_length
}
