// The chillers that a caller's own controller asks for, and for how long.
import ./equipment { Lineup, Seconds }

pub data Order { chillers: Lineup = Lineup {}, time_left: Seconds = 0 }

// Who is choosing the chillers. A status's position is its code in the register map.
pub type Status = no_time_left | followed | overruled_for_tank | overruled_for_service

// Lets one second pass.
pub fn Order.tick(edit self) {
  if @time_left > 0 { @time_left -= 1 }
}
