// A scene runs the real main on a simulated network and clock. Those here are about the server's
// speed and its shutdown, and scenes/ has a file for each other subject.
import tasks
import server/scenarios { checkpoint, send_sigterm, wait }
import ./scenes/client {
  advance, advance_hours, ask, give_order, hold_heat, holding, holdings, input, input_run, inputs,
  is_order_short, is_tank_low, pdu, running_chillers, set_coil, set_heat, set_least_run_time,
  set_order, set_order_time, set_register, set_registers, settle_with_all_four, sit_through_outage,
  stages, starts, take_out,
}

pub fn with_server(scenario: fn()) {
  scenarios.run(main, settings: ["--listen", "127.0.0.1:8090", "--speed", "0"], scenario)
}

test "a shutdown doesn't wait for an idle client" with scenarios {
  with_server(() => {
    set_heat(900)
    since = checkpoint()
    send_sigterm()
    expect since.exit_codes() == [0]
    elapsed_ms = checkpoint().at - since.at
    expect elapsed_ms < 1000
  })
}

test "the plant keeps real time unless it's told otherwise" with scenarios {
  scenarios.run(main, settings: ["--listen", "127.0.0.1:8090"], () => {
    wait(60.5s)
    expect input(18) == 60 and holding(4) == 1 and running_chillers() == 0b0001
  })
}

test "a caller can speed the plant up and pause it" with scenarios {
  with_server(() => {
    expect ask(pdu(6, [4, 3601])) == [0x86, 3]
    wait(5ms)  // This keeps the requests from landing on a beat of the clock.
    began = checkpoint()
    set_register(4, 3600)
    wait(20s - Duration.from_ms(checkpoint().at - began.at))
    set_register(4, 0)
    wait(10s)
    expect input_run(17, 2) == [1, 72_000 - 65_536]
  })
}

test "the order and its time are set apart, and only the time runs out" with scenarios {
  with_server(() => {
    expect holdings([5, 6]) == [0b0000, 0]
    set_order_time(65535)
    set_order(0b1111)
    expect ask(pdu(6, [5, each(16, 256, 65535)])) == [0x86, 3]
    expect holdings([5, 6]) == [0b1111, 65535]
    set_order_time(100)
    set_coil(0, false)
    advance(99)
    expect holdings([5, 6]) == [0b1111, 1]
    advance(2)
    expect holdings([5, 6]) == [0b1111, 0]
  })
}

test "a refused write changes neither the order nor its time" with scenarios {
  with_server(() => {
    expect set_registers(5, [0b0110, 600]) == pdu(16, [5, 2])
    expect set_registers(3, [100, 0, 16, 50]) == [0x90, 3]
    expect set_registers(5, [0b0001, 50, 0, 0]) == [0x90, 2]
    expect holdings([5, 6]) == [0b0110, 600] and input(18) == 0
  })
}

test "an order is followed for exactly its time" with scenarios {
  with_server(() => {
    set_order(0b0110)
    expect inputs([19, 14]) == [0, 0b0001]
    set_order_time(600)
    expect inputs([19, 14, 20]) == [1, 0b0110, 0b0001]
    expect ask(pdu(6, [5, 16])) == [0x86, 3]
    advance(599)
    expect holding(6) == 1 and inputs([19, 15]) == [1, 0b0110]
    advance(1)
    expect holdings([5, 6]) == [0b0110, 0] and inputs([19, 14, 100]) == [0, 0b0001, 0]
    advance(1)
    expect input(100) == 1
    advance(299)
    expect running_chillers() == 0b0001
  })
}

test "chillers that are ordered ahead of a load spare the tank" with scenarios {
  with_server(() => {
    advance(3600)
    give_order(0b1111, seconds: 3600)
    advance(600)
    expect inputs([15, 20]) == [0b1111, 0b0001]
    set_heat(4800)
    for _ in 0..600 {
      advance(1)
      expect input(6) == 1000
    }

    expect starts() == [1, 1, 1, 1]
  })
}

test "an order that's too small keeps what the heat needs, and a resting chiller joins later"
    with scenarios {
  with_server(() => {
    advance(3600)
    give_order(0b1000, seconds: 3600)
    advance(600)
    expect inputs([14, 15]) == [0b1000, 0b1001] and is_order_short()
    set_order(0b0110)
    expect not is_order_short()
    advance(187)
    expect running_chillers() == 0b1111
    advance(1)
    expect running_chillers() == 0b0110
    set_order(0b0001)
    expect input(14) == 0b0000 and is_order_short()
    advance(899)
    expect inputs([14, 15]) == [0b0000, 0b0110]
    advance(1)
    expect input(14) == 0b0001 and not is_order_short()
  })
}

test "an order is overruled while the tank is low, and then followed again" with scenarios {
  with_server(() => {
    set_order_time(65535)
    advance(1000)
    expect inputs([6, 15, 19]) == [500, 0b0000, 1]
    advance(1)
    expect is_tank_low() and inputs([19, 14]) == [2, 0b1111] and stages() == [1, 1, 1, 1]
    advance(1500)
    expect inputs([6, 19, 14, 15]) == [924, 1, 0b0000, 0b1010]
      and holding(6) == 63034
      and is_order_short()
  })
}

test "a short order is overruled until a chiller that's out of service has stopped" with scenarios {
  with_server(() => {
    give_order(0b0001, seconds: 65535)
    advance(3600)
    expect take_out(1) and inputs([19, 14]) == [3, 0b0110] and is_order_short()
    advance(600)
    expect inputs([19, 14, 15, 103]) == [1, 0b0000, 0b0110, 488]
  })
}

test "an order that covers the heat may replace a chiller that's out of service" with scenarios {
  with_server(() => {
    give_order(0b0001, seconds: 65535)
    advance(3600)
    set_order(0b0111)
    expect take_out(1) and inputs([19, 14]) == [1, 0b0110] and not is_order_short()
    advance(600)
    expect inputs([19, 14, 15]) == [1, 0b0110, 0b0110]
  })
}

test "an order outlasts an outage, and nothing outside it restarts" with scenarios {
  with_server(() => {
    give_order(0b0001, seconds: 3600)
    advance(600)
    sit_through_outage(heat: 1800, seconds: 15)
    advance(100)
    expect holding(6) == 2885 and inputs([19, 14, 20, 6]) == [1, 0b0000, 0b0110, 920]
    expect stages() == [0, 0, 0, 0]
    set_order(0b0110)
    advance(300)
    expect running_chillers() == 0b0110
    set_order_time(0)
    expect input(19) == 0
  })
}

test "a low tank is shown ahead of service, and a short order only while it has time"
    with scenarios {
  with_server(() => {
    sit_through_outage(heat: 1800, seconds: 1500)
    advance(100)
    expect take_out(1) and running_chillers() == 0b0011 and not is_order_short()
    set_order_time(1)
    expect input(19) == 2 and is_order_short()
    advance(1)
    expect input(19) == 0 and not is_order_short()
  })
}

test "an order that exactly covers the heat isn't short" with scenarios {
  with_server(() => {
    advance(3600)
    give_order(0b1010, seconds: 600)
    set_heat(1900)
    expect take_out(1) and input(19) == 1 and not is_order_short()
    set_heat(1901)
    expect input(19) == 3 and is_order_short()
  })
}

test "the seconds of a write pass before its order takes effect" with scenarios {
  with_server(() => {
    give_order(0b0110, seconds: 1000)
    expect set_registers(0, [1500, 250, 50, 600, 0, 0b0001, 700]) == pdu(16, [0, 7])
    expect holdings([5, 6]) == [0b0001, 700] and stages() == [0, 5, 5, 0]
    expect set_registers(3, [600, 0, 0b1000]) == pdu(16, [3, 3])
    expect holdings([5, 6]) == [0b1000, 100] and stages() == [5, 0, 0, 0]
  })
}

test "a start that began before an order is seen through only if the building is short"
    with scenarios {
  (heat, stage) = each((1800, 0), (2001, 5))
  with_server(() => {
    advance(3600)
    give_order(0b0010, seconds: 3600)
    hold_heat(u16(heat), seconds: 1)
    set_order(0b0000)
    advance(300)
    expect stages() == [5, u16(stage), 0, 0]
  })
}

test "of two controllers who order at once, one's order stands with its own time" with scenarios {
  with_server(() => {
    seen = simulate(only: [], () => tasks.map_index(2, i => {
      expect set_registers(5, [u16(i + 1), u16(100 * (i + 1))], "client-{i}") == pdu(16, [5, 2])
      ask(pdu(3, [5, 2]), "client-{i}")
    }))

    expect seen.all(reply => reply[1..] == pdu(4, [1, 100]) or reply[1..] == pdu(4, [2, 200]))
    expect input(14) == holding(5)
  })
}

test "the least run time begins at 0, and may be up to an hour" with scenarios {
  with_server(() => {
    expect holding(7) == 0
    set_least_run_time(3600)
    expect ask(pdu(6, [7, each(3601, 65535)])) == [0x86, 3]
    expect set_registers(5, [0b0110, 600, 3601]) == [0x90, 3]
    advance(100)
    expect holding(7) == 3600 and holdings([5, 6]) == [0b0000, 0]
  })
}

test "the least run time counts down from the compressor's start" with scenarios {
  with_server(() => {
    set_least_run_time(600)
    advance(36)
    expect inputs([100, 108]) == [3, 0]
    advance(1)
    expect inputs([100, 108]) == [4, 600]
    advance(599)
    expect input(108) == 1
    for _ in 0..2 {
      advance(1)
      expect inputs([108, 15]) == [0, 0b0001]
    }
  })
}

// Leaves chiller 1 in the second that its compressor started.
fn start_for_600_seconds() {
  set_least_run_time(600)
  advance(37)
}

test "a trip, a broken pump or an outage ends the least run time, and a restart takes a new one"
    with scenarios {
  (coil, is_on) = each((100, true), (101, true), (0, false))
  with_server(() => {
    start_for_600_seconds()
    set_coil(u16(coil), is_on)
    expect inputs([15, 108, 103]) == [0b0000, 0, 900]

    set_coil(u16(coil), not is_on)
    set_coil(100, false)
    set_least_run_time(50)
    advance(900 + 37)
    expect inputs([107, 108]) == [2, 50]
  })
}

test "the seconds of a write pass before its least run time takes effect" with scenarios {
  with_server(() => {
    set_least_run_time(600)
    expect set_registers(3, [47, 0, 0, 0, 3600]) == pdu(16, [3, 5])
    expect holding(7) == 3600 and input(108) == 590
  })
}

test "a compressor takes the least run time as it starts, and not as its valves open"
    with scenarios {
  with_server(() => {
    set_least_run_time(600)
    advance(36)
    set_least_run_time(3600)
    advance(1)
    expect input(108) == 3600
  })
}

test "a chiller that isn't chosen shares the load until its least run time is up" with scenarios {
  with_server(() => {
    start_for_600_seconds()
    hold_heat(300, seconds: 300)
    expect inputs([14, 15, 101, 108]) == [0b0010, 0b0011, 600, 300]
    advance(299)
    expect inputs([15, 108]) == [0b0011, 1]
    advance(1)
    expect inputs([15, 108, 103]) == [0b0010, 0, 900]
  })
}

test "a held chiller that's chosen again carries on with no new start" with scenarios {
  with_server(() => {
    start_for_600_seconds()
    hold_heat(300, seconds: 300)
    hold_heat(1800, seconds: 600)
    expect inputs([14, 15, 107]) == [0b0001, 0b0001, 1]
  })
}

test "an order doesn't cut a least run time short" with scenarios {
  with_server(() => {
    start_for_600_seconds()
    give_order(0b0110, seconds: 3600)
    advance(599)
    expect inputs([19, 14, 15]) == [1, 0b0110, 0b0111]
    advance(1)
    expect running_chillers() == 0b0110
  })
}

test "a chiller that's taken out of service runs out its least run time" with scenarios {
  with_server(() => {
    start_for_600_seconds()
    expect take_out(1)
    advance(599)
    expect inputs([14, 15]) == [0b0110, 0b0111]
    advance(1)
    expect running_chillers() == 0b0110
  })
}

test "a new least run time changes no run that's under way" with scenarios {
  with_server(() => {
    start_for_600_seconds()
    set_least_run_time(0)
    set_heat(300)
    expect input(108) == 600
    advance(599)
    expect inputs([15, 207, 208]) == [0b0011, 1, 0]
    advance(1)
    expect running_chillers() == 0b0010
  })
}

test "a held chiller delays no other's release" with scenarios {
  with_server(() => {
    advance(3600)
    set_least_run_time(600)
    expect input(108) == 0
    give_order(0b1001, seconds: 3600)
    advance(100)
    expect inputs([15, 408]) == [0b1001, 537]
    set_order(0b0110)
    advance(188)
    expect inputs([15, 408]) == [0b1110, 349]
    advance(348)
    expect running_chillers() == 0b1110
    advance(1)
    expect running_chillers() == 0b0110
  })
}

test "a start that hasn't reached the compressor is dropped whatever the least run time"
    with scenarios {
  with_server(() => {
    set_least_run_time(600)
    advance(10)
    hold_heat(0, seconds: 300)
    expect inputs([107, 108, 15]) == [0, 0, 0b0000]
  })
}

test "the last chiller is held at its minimum with no heat, even while it's loading"
    with scenarios {
  least = u16(each(61, 100, 3600))
  with_server(() => {
    set_least_run_time(least)
    advance(37)
    hold_heat(0, seconds: least - 1)
    expect inputs([14, 15, 101]) == [0b0000, 0b0001, 600]
    advance(1)
    expect inputs([15, 103]) == [0b0000, 900]
  })
}

test "a peak just before the least run time is up still puts off the release" with scenarios {
  with_server(() => {
    start_for_600_seconds()
    hold_heat(300, seconds: 598)
    hold_heat(1800, seconds: 1)
    hold_heat(300, seconds: 59)
    expect inputs([15, 108]) == [0b0011, 0]
    advance(1)
    expect running_chillers() == 0b0010
  })
}

test "a short order is overruled for as long as a chiller that's out of service is held"
    with scenarios {
  with_server(() => {
    start_for_600_seconds()
    give_order(0b1000, seconds: 3600)
    expect take_out(1)
    advance(599)
    expect inputs([19, 14, 15]) == [3, 0b0110, 0b0111]
    advance(1)
    expect inputs([19, 14, 15]) == [1, 0b1000, 0b0110]
  })
}

test "after a low tank, a small order keeps only the chiller that it needs" with scenarios {
  with_server(() => {
    set_heat(600)
    give_order(0b1000, seconds: 65535)
    for hours in [6, 12] {
      advance_hours(hours)
      expect inputs([7, 14, 15, 19]) == [600, 0b1000, 0b1100, 1]
    }
  })
}

test "a short order keeps the least capacity that covers the last 60 seconds" with scenarios {
  with_server(() => {
    hold_heat(4500, seconds: 3600)
    set_heat(1800)
    give_order(0b1000, seconds: 65535)
    advance(59)
    expect running_chillers() == 0b1111
    advance(1)
    expect inputs([14, 15, 19]) == [0b1000, 0b1010, 1] and is_order_short()
  })
}

test "least run times delay a short order's releases, and don't change what it keeps"
    with scenarios {
  with_server(() => {
    set_least_run_time(3600)
    hold_heat(4500, seconds: 600)
    set_heat(1800)
    give_order(0b1000, seconds: 65535)
    for (seconds, running) in [(3036, 0b1111), (1, 0b1110), (59, 0b1110), (1, 0b1010)] {
      advance(u16(seconds))
      expect running_chillers() == running
    }
  })
}

test "a short order drops the starts that the building doesn't need" with scenarios {
  with_server(() => {
    advance(3600)
    give_order(0b1110, seconds: 65535)
    advance(1)
    set_order(0b0000)
    advance(60)
    expect inputs([10, 15]) == [400, 0b0001] and stages() == [5, 0, 0, 0]
  })
}

test "a short order gives up nothing until its own chillers are carrying load" with scenarios {
  with_server(() => {
    hold_heat(4400, seconds: 3600)
    give_order(0b0111, seconds: 65535)
    hold_heat(1400, seconds: 3600)
    set_order(0b1000)
    advance(67)
    expect stages() == [5, 5, 5, 5]
    advance(1)
    expect running_chillers() == 0b1100
  })
}

test "a short order gives up nothing while those carrying load couldn't cover a recent peak"
    with scenarios {
  with_server(() => {
    settle_with_all_four()
    give_order(0b1000, seconds: 65535)
    hold_heat(4901, seconds: 1)
    hold_heat(600, seconds: 59)
    expect running_chillers() == 0b1111
    advance(1)
    expect running_chillers() == 0b1100
  })
}

test "a start that began before an order may reach its compressor first, and is then held"
    with scenarios {
  with_server(() => {
    set_least_run_time(3600)
    advance(1)
    give_order(0b0110, seconds: 65535)
    advance(36)
    expect inputs([14, 15, 19, 108]) == [0b0110, 0b0001, 1, 3600]
    advance(3599)
    expect running_chillers() == 0b0111
    advance(1)
    expect running_chillers() == 0b0110
  })
}

test "an order that covers the heat waits out a recent peak, and a short one keeps a chiller for it"
    with scenarios {
  (heat, seconds, left) = each((1400, 59, 0b0010), (1401, 29, 0b1010))
  with_server(() => {
    hold_heat(4500, seconds: 3600)
    hold_heat(1800, seconds: 30)
    set_heat(u16(heat))
    give_order(0b0010, seconds: 65535)
    advance(u16(seconds))
    expect running_chillers() == 0b1111
    advance(1)
    expect running_chillers() == left
  })
}

test "a short order doesn't keep a chiller that's still loading" with scenarios {
  with_server(() => {
    advance(3600)
    give_order(0b0101, seconds: 65535)
    advance(60)
    expect inputs([15, 300]) == [0b0101, 4]
    set_order(0b0000)
    advance(1)
    expect inputs([14, 15, 300, 303]) == [0b0000, 0b0001, 6, 600]
  })
}
