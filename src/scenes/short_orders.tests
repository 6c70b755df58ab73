// What the plant keeps, and gives up, under an order that doesn't cover the heat.
import server/scenarios
import ../main { with_server }
import ./client {
  advance, advance_hours, give_order, hold_heat, input, inputs, is_order_short, running_chillers,
  set_heat, set_least_run_time, set_order, settle_with_all_four, stages,
}

test "an order that's too small keeps what the heat needs, and a resting chiller joins later"
    with scenarios {
  with_server(() => {
    advance(3600)
    give_order(0b1000, seconds: 3600)
    advance(600)
    expect inputs([14, 15]) == [0b1000, 0b1001] and is_order_short()
    set_order(0b0110)
    expect not is_order_short()
    advance(187)
    expect running_chillers() == 0b1111
    advance(1)
    expect running_chillers() == 0b0110
    set_order(0b0001)
    expect input(14) == 0b0000 and is_order_short()
    advance(899)
    expect inputs([14, 15]) == [0b0000, 0b0110]
    advance(1)
    expect input(14) == 0b0001 and not is_order_short()
  })
}

test "a short order keeps the least capacity that covers the last 60 seconds" with scenarios {
  with_server(() => {
    hold_heat(4500, seconds: 3600)
    set_heat(1800)
    give_order(0b1000, seconds: 65535)
    advance(59)
    expect running_chillers() == 0b1111
    advance(1)
    expect inputs([14, 15, 19]) == [0b1000, 0b1010, 1] and is_order_short()
  })
}

test "an order that covers the heat waits out a recent peak, and a short one keeps a chiller for it"
    with scenarios {
  (heat, seconds, left) = each((1400, 59, 0b0010), (1401, 29, 0b1010))
  with_server(() => {
    hold_heat(4500, seconds: 3600)
    hold_heat(1800, seconds: 30)
    set_heat(u16(heat))
    give_order(0b0010, seconds: 65535)
    advance(u16(seconds))
    expect running_chillers() == 0b1111
    advance(1)
    expect running_chillers() == left
  })
}

test "after a low tank, a small order keeps only the chiller that it needs" with scenarios {
  with_server(() => {
    set_heat(600)
    give_order(0b1000, seconds: 65535)
    for hours in [6, 12] {
      advance_hours(hours)
      expect inputs([7, 14, 15, 19]) == [600, 0b1000, 0b1100, 1]
    }
  })
}

test "a short order doesn't keep a chiller that's still loading" with scenarios {
  with_server(() => {
    advance(3600)
    give_order(0b0101, seconds: 65535)
    advance(60)
    expect inputs([15, 300]) == [0b0101, 4]
    set_order(0b0000)
    advance(1)
    expect inputs([14, 15, 300, 303]) == [0b0000, 0b0001, 6, 600]
  })
}

test "a short order drops the starts that the building doesn't need" with scenarios {
  with_server(() => {
    advance(3600)
    give_order(0b1110, seconds: 65535)
    advance(1)
    set_order(0b0000)
    advance(60)
    expect inputs([10, 15]) == [400, 0b0001] and stages() == [5, 0, 0, 0]
  })
}

test "a short order gives up nothing until its own chillers are carrying load" with scenarios {
  with_server(() => {
    hold_heat(4400, seconds: 3600)
    give_order(0b0111, seconds: 65535)
    hold_heat(1400, seconds: 3600)
    set_order(0b1000)
    advance(67)
    expect stages() == [5, 5, 5, 5]
    advance(1)
    expect running_chillers() == 0b1100
  })
}

test "a short order gives up nothing while those carrying load couldn't cover a recent peak"
    with scenarios {
  with_server(() => {
    settle_with_all_four()
    give_order(0b1000, seconds: 65535)
    hold_heat(4901, seconds: 1)
    hold_heat(600, seconds: 59)
    expect running_chillers() == 0b1111
    advance(1)
    expect running_chillers() == 0b1100
  })
}

test "least run times delay a short order's releases, and don't change what it keeps"
    with scenarios {
  with_server(() => {
    set_least_run_time(3600)
    hold_heat(4500, seconds: 600)
    set_heat(1800)
    give_order(0b1000, seconds: 65535)
    for (seconds, running) in [(3036, 0b1111), (1, 0b1110), (59, 0b1110), (1, 0b1010)] {
      advance(u16(seconds))
      expect running_chillers() == running
    }
  })
}
