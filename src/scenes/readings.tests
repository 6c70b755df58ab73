// What the registers, the alarms and the meters show.
import server/scenarios
import ../main { with_server }
import ./client {
  advance, advance_hours, alarms, ask, discretes, give_order, hold_heat, holding, input, input_run,
  inputs, pdu, running_chillers, set_coil, set_heat, set_register, set_registers,
  sit_through_outage, starts,
}

test "the registers show a settled plant" with scenarios {
  with_server(() => {
    advance(3600)
    expect input_run(0, 4) == [70, 100, 256, 179]
    expect input_run(4, 4) == [33, 65535, 1000, 1800]

    // By hand: 310 kW * (0.18 + 0.33 * 0.9 + 0.49 * 0.81) * (1 - 0.022 * 4.34) is 245.0 kW.
    expect input_run(8, 4) == [3110, 2450, 400, 260]
    expect input_run(12, 7) == [1800, 4900, 0b0001, 0b0001, 0b110, 0, 3600]
    expect input_run(100, 7) == [5, 1800, 2450, 0, 0, 2000, 600]
    expect input_run(400, 7) == [0, 0, 0, 0, 0, 500, 50]
    expect alarms() == []
  })
}

test "the humidity or the temperature alone changes which chiller runs" with scenarios {
  with_server(() => {
    expect set_registers(0, [1100, 300, 0, 3600]) == pdu(16, [0, 4])
    expect inputs([14, 15]) == [0b0010, 0b0010]
    set_register(2, 100)
    expect input(3) == 300 and inputs([14, 15]) == [0b0001, 0b0010]
    advance(3600)
    expect running_chillers() == 0b0001
    set_register(1, 50)
    advance(3600)
    expect input(3) == 50 and running_chillers() == 0b0010
  })
}

test "the discrete inputs show a start in order" with scenarios {
  with_server(() => {
    for (seconds, switches) in [
      (19, 0),
      (1, 0b1),
      (1, 0b11),
      (5, 0b111),
      (10, 0b1111),
      (1, 0b11111),
    ] {
      advance(u16(seconds))
      expect discretes(100, 5) == switches
    }
  })
}

test "an overload raises alarms as the reserve runs out" with scenarios {
  with_server(() => {
    set_heat(6000)
    expect inputs([4, 5]) == [10, 10] and alarms() == [:short_of_capacity]
    advance(1200)
    expect alarms() == [:short_of_capacity, :low_tank]
    advance(60 * input(5))
    expect input(0) == 70
    advance(120)
    expect input(0) > 70 and alarms() == [:short_of_capacity, :low_tank, :empty_tank]
  })
}

test "an empty tank shows no minutes, even with no heat" with scenarios {
  with_server(() => {
    set_coil(0, false)
    advance(3600)
    set_heat(0)
    expect inputs([0, 4, 5]) == [185, 0, 0]
    set_coil(0, true)
    advance(3600)
    expect inputs([0, 4, 5]) == [70, 65535, 65535]
  })
}

test "with no heat, the last chiller stops and the reserve has no limit" with scenarios {
  with_server(() => {
    advance(3600)
    hold_heat(0, seconds: 59)
    expect running_chillers() == 0b0001
    advance(60)
    expect inputs([4, 5, 6, 7, 8]) == [65535, 65535, 1000, 0, 0] and holding(3) == 0
    set_heat(1)
    expect inputs([4, 5]) == [60_000, 60_000]
  })
}

test "the supply warms no further than 60 C" with scenarios {
  with_server(() => {
    set_heat(6000)
    set_coil(0, false)
    for _ in 0..2 {
      advance(3600)
      expect inputs([0, 1]) == [600, 700]
    }
  })
}

test "only a start that reaches the compressor is counted, and nothing resets the count"
    with scenarios {
  with_server(() => {
    advance(36)
    expect starts() == [0, 0, 0, 0]
    advance(1)
    expect starts() == [1, 0, 0, 0]

    // One of these starts fails, and the others are dropped at proven flow.
    advance(3600)
    set_coil(201, true)
    hold_heat(4800, seconds: 1)
    hold_heat(1800, seconds: 600)
    expect input(204) == 1 and starts() == [1, 0, 0, 0]

    give_order(0b0001, seconds: 3600)
    set_coil(100, true)
    set_coil(100, false)
    sit_through_outage(heat: 1000, seconds: 900)
    advance(300)
    expect starts() == [2, 0, 0, 0]
  })
}

test "the meters count with no order, and the map ends after them" with scenarios {
  with_server(() => {
    advance(3600)
    expect inputs([21, 22, 107, 207]) == [0, 3126, 1, 0]
    set_heat(4800)
    advance_hours(7)
    expect input_run(21, 2) == [1, 1691]
    for (function, address) in [(4, 23), (4, 109), (3, 8), (2, 6)] {
      expect ask(pdu(u8(function), [u16(address), 1])) == [u8(0x80 + function), 2]
    }
  })
}
