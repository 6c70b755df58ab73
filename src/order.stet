// The chillers that a caller's own controller asks for, and for how long.
import ./equipment { Lineup, Seconds }

pub data Order { chillers: Lineup = Lineup {}, time_left: Seconds = 0 }

// Lets one second pass.
pub fn Order.tick(edit self) {
  if @time_left > 0 { @time_left -= 1 }
}
