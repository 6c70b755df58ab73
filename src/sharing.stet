// How chillers that run together divide the load.
import ./equipment { chiller_count }

// The least and the most that a chiller can make just now. Both are 0 if it isn't running.
pub data Range { low: u16 = 0, high: u16 = 0 } where low <= high

pub type Ranges = [Range; chiller_count]
pub type Loads = [u16; chiller_count]

pub fn total(loads: Loads) -> Int { loads.sum(load => Int(load)) }

// Each chiller makes its minimum, and then the same fraction of the rest of its range.
pub fn share(demand: Int, ranges: Ranges) -> Loads {
  claim every id in 0..chiller_count { ranges[id].low <= result[id] <= ranges[id].high }
  claim total(result)
    == max(ranges.sum(range => Int(range.low)), min(demand, ranges.sum(range => Int(range.high))))

  least = ranges.sum(range => Int(range.low))
  most = ranges.sum(range => Int(range.high))
  var loads: Loads = [0; chiller_count]

  // Each takes its part of what's left, so that nothing is lost to rounding.
  var unshared = demand.clamp(least, most) - least, room_left = most - least
  for id, range in ranges {
    invariant 0 <= unshared <= room_left
    invariant room_left == ranges[id..].sum(each => Int(each.high) - each.low)
    invariant every done in 0..id { ranges[done].low <= loads[done] <= ranges[done].high }
    invariant loads[..id].sum() + ranges[id..].sum(each => Int(each.low)) + unshared
      == demand.clamp(least, most)

    room = Int(range.high) - range.low
    part = proportion(unshared, room, room_left)
    loads[id] = u16(range.low + part)
    unshared -= part
    room_left -= room
  }

  loads
}

fn proportion(amount: Int, part: Int, whole: Int) -> Int {
  require 0 <= amount <= whole, 0 <= part <= whole, whole <= chiller_count * 65535
  claim 0 <= result <= part and 0 <= amount - result <= whole - part

  if part == 0 { 0 } else { amount * part / whole }
}
