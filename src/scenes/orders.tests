// A caller's own controller chooses the chillers.
import tasks
import server/scenarios
import ../main { with_server }
import ./client {
  advance, ask, give_order, hold_heat, holding, holdings, input, inputs, is_order_short,
  is_tank_low, pdu, running_chillers, set_coil, set_heat, set_least_run_time, set_order,
  set_order_time, set_registers, sit_through_outage, stages, starts, take_out,
}

// Giving an order

test "the order and its time are set apart, and only the time runs out" with scenarios {
  with_server(() => {
    expect holdings([5, 6]) == [0b0000, 0]
    set_order_time(65535)
    set_order(0b1111)
    expect ask(pdu(6, [5, each(16, 256, 65535)])) == [0x86, 3]
    expect holdings([5, 6]) == [0b1111, 65535]
    set_order_time(100)
    set_coil(0, false)
    advance(99)
    expect holdings([5, 6]) == [0b1111, 1]
    advance(2)
    expect holdings([5, 6]) == [0b1111, 0]
  })
}

test "a refused write changes neither the order nor its time" with scenarios {
  with_server(() => {
    expect set_registers(5, [0b0110, 600]) == pdu(16, [5, 2])
    expect set_registers(3, [100, 0, 16, 50]) == [0x90, 3]
    expect set_registers(5, [0b0001, 50, 0, 0]) == [0x90, 2]
    expect holdings([5, 6]) == [0b0110, 600] and input(18) == 0
  })
}

test "the seconds of a write pass before its order takes effect" with scenarios {
  with_server(() => {
    give_order(0b0110, seconds: 1000)
    expect set_registers(0, [1500, 250, 50, 600, 0, 0b0001, 700]) == pdu(16, [0, 7])
    expect holdings([5, 6]) == [0b0001, 700] and stages() == [0, 5, 5, 0]
    expect set_registers(3, [600, 0, 0b1000]) == pdu(16, [3, 3])
    expect holdings([5, 6]) == [0b1000, 100] and stages() == [5, 0, 0, 0]
  })
}

test "of two controllers who order at once, one's order stands with its own time" with scenarios {
  with_server(() => {
    seen = simulate(only: [], () => tasks.map_index(2, i => {
      expect set_registers(5, [u16(i + 1), u16(100 * (i + 1))], "client-{i}") == pdu(16, [5, 2])
      ask(pdu(3, [5, 2]), "client-{i}")
    }))

    expect seen.all(reply => reply[1..] == pdu(4, [1, 100]) or reply[1..] == pdu(4, [2, 200]))
    expect input(14) == holding(5)
  })
}

// Following it

test "an order is followed for exactly its time" with scenarios {
  with_server(() => {
    set_order(0b0110)
    expect inputs([19, 14]) == [0, 0b0001]
    set_order_time(600)
    expect inputs([19, 14, 20]) == [1, 0b0110, 0b0001]
    expect ask(pdu(6, [5, 16])) == [0x86, 3]
    advance(599)
    expect holding(6) == 1 and inputs([19, 15]) == [1, 0b0110]
    advance(1)
    expect holdings([5, 6]) == [0b0110, 0] and inputs([19, 14, 100]) == [0, 0b0001, 0]
    advance(1)
    expect input(100) == 1
    advance(299)
    expect running_chillers() == 0b0001
  })
}

test "chillers that are ordered ahead of a load spare the tank" with scenarios {
  with_server(() => {
    advance(3600)
    give_order(0b1111, seconds: 3600)
    advance(600)
    expect inputs([15, 20]) == [0b1111, 0b0001]
    set_heat(4800)
    for _ in 0..600 {
      advance(1)
      expect input(6) == 1000
    }

    expect starts() == [1, 1, 1, 1]
  })
}

test "an order outlasts an outage, and nothing outside it restarts" with scenarios {
  with_server(() => {
    give_order(0b0001, seconds: 3600)
    advance(600)
    sit_through_outage(heat: 1800, seconds: 15)
    advance(100)
    expect holding(6) == 2885 and inputs([19, 14, 20, 6]) == [1, 0b0000, 0b0110, 920]
    expect stages() == [0, 0, 0, 0]
    set_order(0b0110)
    advance(300)
    expect running_chillers() == 0b0110
    set_order_time(0)
    expect input(19) == 0
  })
}

test "a start that began before an order is seen through only if the building is short"
    with scenarios {
  (heat, stage) = each((1800, 0), (2001, 5))
  with_server(() => {
    advance(3600)
    give_order(0b0010, seconds: 3600)
    hold_heat(u16(heat), seconds: 1)
    set_order(0b0000)
    advance(300)
    expect stages() == [5, u16(stage), 0, 0]
  })
}

test "a start that began before an order may reach its compressor first, and is then held"
    with scenarios {
  with_server(() => {
    set_least_run_time(3600)
    advance(1)
    give_order(0b0110, seconds: 65535)
    advance(36)
    expect inputs([14, 15, 19, 108]) == [0b0110, 0b0001, 1, 3600]
    advance(3599)
    expect running_chillers() == 0b0111
    advance(1)
    expect running_chillers() == 0b0110
  })
}

// Overruling it

test "an order is overruled while the tank is low, and then followed again" with scenarios {
  with_server(() => {
    set_order_time(65535)
    advance(1000)
    expect inputs([6, 15, 19]) == [500, 0b0000, 1]
    advance(1)
    expect is_tank_low() and inputs([19, 14]) == [2, 0b1111] and stages() == [1, 1, 1, 1]
    advance(1500)
    expect inputs([6, 19, 14, 15]) == [924, 1, 0b0000, 0b1010]
      and holding(6) == 63034
      and is_order_short()
  })
}

test "a short order is overruled until a chiller that's out of service has stopped" with scenarios {
  with_server(() => {
    give_order(0b0001, seconds: 65535)
    advance(3600)
    expect take_out(1) and inputs([19, 14]) == [3, 0b0110] and is_order_short()
    advance(600)
    expect inputs([19, 14, 15, 103]) == [1, 0b0000, 0b0110, 488]
  })
}

test "an order that covers the heat may replace a chiller that's out of service" with scenarios {
  with_server(() => {
    give_order(0b0001, seconds: 65535)
    advance(3600)
    set_order(0b0111)
    expect take_out(1) and inputs([19, 14]) == [1, 0b0110] and not is_order_short()
    advance(600)
    expect inputs([19, 14, 15]) == [1, 0b0110, 0b0110]
  })
}

test "an order that exactly covers the heat isn't short" with scenarios {
  with_server(() => {
    advance(3600)
    give_order(0b1010, seconds: 600)
    set_heat(1900)
    expect take_out(1) and input(19) == 1 and not is_order_short()
    set_heat(1901)
    expect input(19) == 3 and is_order_short()
  })
}

test "a low tank is shown ahead of service, and a short order only while it has time"
    with scenarios {
  with_server(() => {
    sit_through_outage(heat: 1800, seconds: 1500)
    advance(100)
    expect take_out(1) and running_chillers() == 0b0011 and not is_order_short()
    set_order_time(1)
    expect input(19) == 2 and is_order_short()
    advance(1)
    expect input(19) == 0 and not is_order_short()
  })
}
