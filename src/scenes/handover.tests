// A release waits until a lower heat has lasted for 60 seconds.
import server/scenarios
import ../main { with_server }
import ./client {
  advance, hold_heat, input, inputs, rests, running_chillers, set_coil, set_heat,
  settle_with_all_four, stages, take_out,
}

test "one second without heat releases nothing" with scenarios {
  with_server(() => {
    settle_with_all_four()
    hold_heat(0, seconds: 1)
    expect inputs([14, 15]) == [0b0000, 0b1111]
    hold_heat(4800, seconds: 1100)
    expect stages() == [5, 5, 5, 5] and rests() == [0, 0, 0, 0] and input(6) == 1000
  })
}

test "chillers are released once a lower heat has lasted for 60 seconds" with scenarios {
  with_server(() => {
    settle_with_all_four()
    hold_heat(0, seconds: 59)
    expect running_chillers() == 0b1111
    advance(1)
    expect running_chillers() == 0b0000
      and stages() == [6, 6, 6, 6]
      and rests() == [900, 300, 600, 180]
  })
}

test "a peak begins the wait again only if a second passes under it" with scenarios {
  with_server(() => {
    settle_with_all_four()
    hold_heat(0, seconds: 59)
    hold_heat(4800, seconds: 1)
    hold_heat(0, seconds: 59)
    expect running_chillers() == 0b1111
    set_heat(4800)
    hold_heat(0, seconds: 1)
    expect running_chillers() == 0b0000
  })
}

test "starts for a brief peak wait at proven flow until it's 60 seconds old" with scenarios {
  with_server(() => {
    advance(3600)
    hold_heat(4800, seconds: 1)
    hold_heat(1800, seconds: 59)
    expect stages() == [5, 3, 3, 3] and running_chillers() == 0b0001
    advance(1)
    expect stages() == [5, 7, 7, 7] and rests() == [0, 0, 0, 0]
  })
}

test "loads, reserve and service requests go by the present heat, and not a recent peak"
    with scenarios {
  with_server(() => {
    settle_with_all_four()
    hold_heat(2000, seconds: 1)
    expect input(7) == 2000 and input(4) == 30 and take_out(1)
  })
}

test "a trip, a broken pump or an outage doesn't wait for a lower heat to last" with scenarios {
  (coil, is_on, left) = each((100, true, 0b1110), (101, true, 0b1110), (0, false, 0b0000))
  with_server(() => {
    settle_with_all_four()
    hold_heat(0, seconds: 1)
    set_coil(u16(coil), is_on)
    expect running_chillers() == left
  })
}
