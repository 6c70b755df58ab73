// These tests run the real main on a simulated network and clock. They use the addresses and codes
// that README.md gives, and none of the server's names for them.
import tasks
import server/scenarios { checkpoint, send_sigterm, wait, write_bytes }
import ./scenes/client {
  advance, advance_hours, alarms, ask, coils, discretes, frame, give_order, hold_heat, holding,
  holdings, input, input_run, inputs, is_order_short, is_tank_low, pdu, rests, running_chillers,
  send, set_coil, set_heat, set_least_run_time, set_order, set_order_time, set_register,
  set_registers, settle_with_all_four, sit_through_outage, stages, starts, take_out,
}

fn with_server(scenario: fn()) {
  scenarios.run(main, settings: ["--listen", "127.0.0.1:8090", "--speed", "0"], scenario)
}

test "every client sees the heat that one has set" with scenarios {
  with_server(() => {
    expect holding(0) == 1800
    set_heat(6000)
    expect ask(pdu(3, [0, 1]), "b") == [3, 2, 0x17, 0x70]
  })
}

test "a bad request gets an exception, and the connection stays open" with scenarios {
  with_server(() => {
    expect ask([43]) == [0xab, 1]
    expect ask(pdu(3, [65535, 2])) == [0x83, 2]
    expect ask(pdu(6, [0, 6001])) == [0x86, 3]
    expect holding(0) == 1800
  })
}

test "frames may be split or sent together" with scenarios {
  with_server(() => {
    request = frame(pdu(6, [0, 900]))
    expect send("a", request[..3]).is_empty()
    expect send("a", request[3..9]).is_empty()
    expect send("a", concat([request[9..], request])) == request + request
  })
}

test "another protocol's bytes close the connection" with scenarios {
  with_server(() => {
    reply = write_bytes("a", "hello, plant\n", 1s)
    expect reply.bytes().is_empty() and reply.is_closed()
  })
}

test "a connection is closed after a minute of silence, even partway through a frame"
    with scenarios {
  with_server(() => {
    _ = send("a", frame(pdu(3, [0, 1])).first_items(each(3, 9, 12)))
    expect not write_bytes("a", [], 58s).is_closed()
    expect write_bytes("a", [], 3s).is_closed()
  })
}

test "a shutdown doesn't wait for an idle client" with scenarios {
  with_server(() => {
    set_heat(900)
    since = checkpoint()
    send_sigterm()
    expect since.exit_codes() == [0]
    elapsed_ms = checkpoint().at - since.at
    expect elapsed_ms < 1000
  })
}

test "heat and weather are written together or not at all" with scenarios {
  with_server(() => {
    minus_five_degrees: u16 = 65486
    expect set_registers(0, [700, minus_five_degrees, 80]) == pdu(16, [0, 3])
    expect set_registers(0, [900, 300, 101]) == [0x90, 3]
    expect set_registers(0, [900, 551, 10]) == [0x90, 3]
    expect set_registers(0, [9999, 0, 0, 0, 0, 0, 0, 0, 0]) == [0x90, 2]
    expect holdings([0, 1, 2]) == [700, minus_five_degrees, 80]
  })
}

test "the registers show a settled plant" with scenarios {
  with_server(() => {
    advance(3600)
    expect input_run(0, 4) == [70, 100, 256, 179]
    expect input_run(4, 4) == [33, 65535, 1000, 1800]

    // By hand: 310 kW * (0.18 + 0.33 * 0.9 + 0.49 * 0.81) * (1 - 0.022 * 4.34) is 245.0 kW.
    expect input_run(8, 4) == [3110, 2450, 400, 260]
    expect input_run(12, 7) == [1800, 4900, 0b0001, 0b0001, 0b110, 0, 3600]
    expect input_run(100, 7) == [5, 1800, 2450, 0, 0, 2000, 600]
    expect input_run(400, 7) == [0, 0, 0, 0, 0, 500, 50]
    expect alarms() == []
  })
}

test "the humidity or the temperature alone changes which chiller runs" with scenarios {
  with_server(() => {
    expect set_registers(0, [1100, 300, 0, 3600]) == pdu(16, [0, 4])
    expect inputs([14, 15]) == [0b0010, 0b0010]
    set_register(2, 100)
    expect input(3) == 300 and inputs([14, 15]) == [0b0001, 0b0010]
    advance(3600)
    expect running_chillers() == 0b0001
    set_register(1, 50)
    advance(3600)
    expect input(3) == 50 and running_chillers() == 0b0010
  })
}

test "the discrete inputs show a start in order" with scenarios {
  with_server(() => {
    for (seconds, switches) in [
      (19, 0),
      (1, 0b1),
      (1, 0b11),
      (5, 0b111),
      (10, 0b1111),
      (1, 0b11111),
    ] {
      advance(u16(seconds))
      expect discretes(100, 5) == switches
    }
  })
}

test "an overload raises alarms as the reserve runs out" with scenarios {
  with_server(() => {
    set_heat(6000)
    expect inputs([4, 5]) == [10, 10] and alarms() == [:short_of_capacity]
    advance(1200)
    expect alarms() == [:short_of_capacity, :low_tank]
    advance(60 * input(5))
    expect input(0) == 70
    advance(120)
    expect input(0) > 70 and alarms() == [:short_of_capacity, :low_tank, :empty_tank]
  })
}

test "with no heat, the last chiller stops and the reserve has no limit" with scenarios {
  with_server(() => {
    advance(3600)
    hold_heat(0, seconds: 59)
    expect running_chillers() == 0b0001
    advance(60)
    expect inputs([4, 5, 6, 7, 8]) == [65535, 65535, 1000, 0, 0] and holding(3) == 0
    set_heat(1)
    expect inputs([4, 5]) == [60_000, 60_000]
  })
}

test "one second without heat releases nothing" with scenarios {
  with_server(() => {
    settle_with_all_four()
    hold_heat(0, seconds: 1)
    expect inputs([14, 15]) == [0b0000, 0b1111]
    hold_heat(4800, seconds: 1100)
    expect stages() == [5, 5, 5, 5] and rests() == [0, 0, 0, 0] and input(6) == 1000
  })
}

test "chillers are released once a lower heat has lasted for 60 seconds" with scenarios {
  with_server(() => {
    settle_with_all_four()
    hold_heat(0, seconds: 59)
    expect running_chillers() == 0b1111
    advance(1)
    expect running_chillers() == 0b0000
      and stages() == [6, 6, 6, 6]
      and rests() == [900, 300, 600, 180]
  })
}

test "a peak begins the wait again only if a second passes under it" with scenarios {
  with_server(() => {
    settle_with_all_four()
    hold_heat(0, seconds: 59)
    hold_heat(4800, seconds: 1)
    hold_heat(0, seconds: 59)
    expect running_chillers() == 0b1111
    set_heat(4800)
    hold_heat(0, seconds: 1)
    expect running_chillers() == 0b0000
  })
}

test "starts for a brief peak wait at proven flow until it's 60 seconds old" with scenarios {
  with_server(() => {
    advance(3600)
    hold_heat(4800, seconds: 1)
    hold_heat(1800, seconds: 59)
    expect stages() == [5, 3, 3, 3] and running_chillers() == 0b0001
    advance(1)
    expect stages() == [5, 7, 7, 7] and rests() == [0, 0, 0, 0]
  })
}

test "a read that strays outside the map is refused" with scenarios {
  with_server(() => {
    for address in [u16(22), 99, 108, 500, 65535] { expect ask(pdu(4, [address, 2])) == [0x84, 2] }
    expect ask(pdu(2, [0, 2000])) == [0x82, 2]
  })
}

test "the tank rides through an outage, and rested chillers restart first" with scenarios {
  with_server(() => {
    advance(3600)
    set_coil(0, false)
    expect coils(0, 1) == 0 and alarms() == [:outage, :short_of_capacity]
    expect inputs([7, 8]) == [0, 0]
    advance(300)
    expect inputs([4, 5, 6]) == [28, 28, 850]

    set_coil(0, true)
    advance(51)
    expect running_chillers() == 0b0000
    advance(1)
    expect running_chillers() == 0b0010
    advance(30)
    expect running_chillers() == 0b0110 and input(103) == 900 - 382
    advance(3600)
    expect running_chillers() == 0b0001 and input(6) == 1000
  })
}

test "an empty tank shows no minutes, even with no heat" with scenarios {
  with_server(() => {
    set_coil(0, false)
    advance(3600)
    set_heat(0)
    expect inputs([0, 4, 5]) == [185, 0, 0]
    set_coil(0, true)
    advance(3600)
    expect inputs([0, 4, 5]) == [70, 65535, 65535]
  })
}

test "a broken pump trips its chiller at once, and others take over" with scenarios {
  with_server(() => {
    advance(3600)
    set_coil(101, true)
    expect running_chillers() == 0b0000 and input(104) == 1 and alarms() == [:trip]
    advance(3600)
    expect running_chillers() == 0b0110 and coils(100, 3) == 0b011

    // One write mends the pump and resets the trip.
    expect ask([15, 0, 100, 0, 2, 1, 0]) == [15, 0, 100, 0, 2]
    advance(600)
    expect running_chillers() == 0b0001 and alarms() == []
  })
}

test "a chiller keeps running while its replacements fail to start" with scenarios {
  with_server(() => {
    advance(3600)
    set_coil(202, true)
    set_coil(301, true)
    set_coil(400, true)
    hold_heat(700, seconds: 600)
    expect inputs([204, 304, 404]) == [2, 1, 3]
    expect running_chillers() == 0b0001 and input(6) == 1000
  })
}

test "a write that strays outside the coils changes none of them" with scenarios {
  with_server(() => {
    expect ask([15, 0, 0, 0, 2, 1, 0]) == [0x8f, 2]
    expect coils(0, 1) == 1
  })
}

test "a chiller leaves service only if the rest can carry the heat" with scenarios {
  with_server(() => {
    set_heat(2901)
    expect not take_out(1) and coils(103, 1) == 0
    set_heat(2900)
    expect take_out(1) and coils(103, 1) == 1

    // Saying it again isn't a new request, and coming back is never refused.
    set_heat(6000)
    expect take_out(1)
    set_coil(103, false)
    expect input(13) == 4900
  })
}

fn overheat() {
  sit_through_outage(heat: 2900, seconds: 3600)
  advance(600)
  expect input(0) == 320
}

test "a chiller that an overheated building needs can't leave service" with scenarios {
  with_server(() => {
    overheat()
    expect not take_out(1) and coils(103, 1) == 0
    advance(3600)
    expect input(0) == 70 and input(6) == 263
  })
}

test "while the tank is low, the rest need 500 kW more than the heat" with scenarios {
  with_server(() => {
    overheat()
    set_heat(2401)
    expect not take_out(1)
    set_heat(2400)
    expect take_out(1)
    set_heat(2900)
    expect take_out(1)
    set_coil(103, false)
  })
}

test "half a tank needs no margin, and a later alarm undoes no request" with scenarios {
  with_server(() => {
    sit_through_outage(heat: 2500, seconds: 720)
    expect input(6) == 500 and not is_tank_low() and take_out(1)
    advance(60)
    expect is_tank_low() and coils(103, 1) == 1
  })
}

test "the margin is needed for as long as the low tank alarm is on" with scenarios {
  with_server(() => {
    sit_through_outage(heat: 2500, seconds: 721)
    expect input(6) == 499 and is_tank_low() and not take_out(1)
    advance(600)
    expect input(6) == 729 and is_tank_low() and not take_out(1)
  })
}

test "a chiller that couldn't start doesn't count among the rest" with scenarios {
  (coil, is_on) = each((0, false), (200, true), (201, true), (202, true), (203, true))
  with_server(() => {
    set_coil(u16(coil), is_on)
    expect not take_out(1)
  })
}

test "a resting chiller doesn't count until its rest is over" with scenarios {
  with_server(() => {
    advance(3600)
    set_coil(100, true)
    set_coil(100, false)
    advance(899)
    expect not take_out(2)
    advance(1)
    expect take_out(2)
  })
}

test "a chiller that was mended too late for its start doesn't count" with scenarios {
  with_server(() => {
    set_coil(101, true)
    advance(50)
    set_coil(101, false)
    expect not take_out(2)
    advance(3600)
    expect input(104) == 1 and input(7) == 1800
  })
}

test "a refusal undoes the rest of the write" with scenarios {
  with_server(() => {
    set_heat(4000)
    expect ask([15, 0, 100, 0, 4, 1, 0b1111]) == [0x8f, 4]
    expect coils(100, 4) == 0
  })
}

test "a chiller that's leaving service runs on for as long as the rest fall short" with scenarios {
  with_server(() => {
    advance(3600)
    expect take_out(1)
    hold_heat(3000, seconds: 3600)
    expect running_chillers() == 0b1111 and input(6) == 1000
    hold_heat(2900, seconds: 59)
    expect running_chillers() == 0b1111
    advance(1)
    expect running_chillers() == 0b1110
  })
}

// Leaves chiller 1 out of service but running, with the tank empty and the supply warm.
fn overheat_while_leaving() {
  advance(3600)
  expect take_out(1)
  hold_heat(6000, seconds: 3600)
}

test "a chiller that's leaving service runs on until an overheated building has cooled"
    with scenarios {
  with_server(() => {
    overheat_while_leaving()
    hold_heat(2900, seconds: 60)
    expect inputs([0, 15]) == [89, 0b1111]
    advance(1865)
    expect running_chillers() == 0b1111 and is_tank_low()
    advance(1)
    expect inputs([0, 6, 15]) == [70, 900, 0b1110] and not is_tank_low()
  })
}

test "while the tank is low, a release needs 500 kW more than the recent heat" with scenarios {
  with_server(() => {
    overheat_while_leaving()
    hold_heat(2400, seconds: 59)
    expect running_chillers() == 0b1111
    advance(1)
    expect running_chillers() == 0b1110
  })
}

test "while the tank is low, 499 kW to spare releases nothing" with scenarios {
  with_server(() => {
    overheat_while_leaving()
    hold_heat(2401, seconds: 600)
    expect running_chillers() == 0b1111
  })
}

test "a chiller leaves service though the heat wavers between two replacements" with scenarios {
  with_server(() => {
    advance(3600)
    expect take_out(1)
    for _ in 0..30 {
      for (heat, chosen) in [(255, 0b1000), (270, 0b0010)] {
        hold_heat(u16(heat), seconds: 10)
        if running_chillers() == 0b0001 { expect input(14) == chosen }
      }
    }

    expect input(100) == 0 and input(6) == 1000
  })
}

test "loads, reserve and service requests go by the present heat, and not a recent peak"
    with scenarios {
  with_server(() => {
    settle_with_all_four()
    hold_heat(2000, seconds: 1)
    expect input(7) == 2000 and input(4) == 30 and take_out(1)
  })
}

test "a trip, a broken pump or an outage doesn't wait for a lower heat to last" with scenarios {
  (coil, is_on, left) = each((100, true, 0b1110), (101, true, 0b1110), (0, false, 0b0000))
  with_server(() => {
    settle_with_all_four()
    hold_heat(0, seconds: 1)
    set_coil(u16(coil), is_on)
    expect running_chillers() == left
  })
}

test "a chiller that leaves service partway through a start never runs" with scenarios {
  with_server(() => {
    advance(36)
    expect discretes(100, 5) == 0b01111 and take_out(1)
    advance(1)
    expect discretes(100, 5) == 0
  })
}

test "an outage mends nothing, and puts no chiller back in service" with scenarios {
  with_server(() => {
    expect take_out(1)
    for address in [u16(200), 301, 402] { set_coil(address, true) }
    for has_power in [false, true] {
      set_coil(0, has_power)
      advance(20)
      expect [u16(100), 200, 300, 400].map(at => coils(at, 4)) == [0b1000, 0b0001, 0b0010, 0b0100]
    }

    advance(3600)
    expect running_chillers() == 0b0000
  })
}

test "of two callers who each count on the other's chiller, one is refused" with scenarios {
  with_server(() => {
    accepted = simulate(only: [], () => tasks.map_index(2, i => take_out(i + 1, "client-{i}")))
    expect accepted.sorted() == [false, true]
  })
}

test "a reader never sees part of another caller's write, or any of a refused one" with scenarios {
  with_server(() => {
    seen = simulate(only: [], () => tasks.map_index(3, i => {
      value = u16(99 + i)  // The last is too high for a humidity.
      reply = set_registers(0, [value, value, value], "client-{i}")
      expect reply == if value <= 100 { pdu(16, [0, 3]) } else { [0x90, 3] }
      ask(pdu(3, [0, 3]), "client-{i}")
    }))

    expect seen.all(
      reply => [[1800, 250, 50], [99, 99, 99], [100, 100, 100]].any(
        whole => reply[1..] == pdu(6, whole.map(value => u16(value)))
      )
    )
  })
}

test "a refused write lets no time pass" with scenarios {
  with_server(() => {
    expect set_registers(3, [3600, 3601]) == [0x90, 3]
    expect set_registers(3, [3601]) == [0x90, 3]
    expect input(18) == 0 and input(100) == 0
  })
}

test "the plant keeps real time unless it's told otherwise" with scenarios {
  scenarios.run(main, settings: ["--listen", "127.0.0.1:8090"], () => {
    wait(60.5s)
    expect input(18) == 60 and holding(4) == 1 and running_chillers() == 0b0001
  })
}

test "a caller can speed the plant up and pause it" with scenarios {
  with_server(() => {
    expect ask(pdu(6, [4, 3601])) == [0x86, 3]
    wait(5ms)  // This keeps the requests from landing on a beat of the clock.
    began = checkpoint()
    set_register(4, 3600)
    wait(20s - Duration.from_ms(checkpoint().at - began.at))
    set_register(4, 0)
    wait(10s)
    expect input_run(17, 2) == [1, 72_000 - 65_536]
  })
}

test "the order and its time are set apart, and only the time runs out" with scenarios {
  with_server(() => {
    expect holdings([5, 6]) == [0b0000, 0]
    set_order_time(65535)
    set_order(0b1111)
    expect ask(pdu(6, [5, each(16, 256, 65535)])) == [0x86, 3]
    expect holdings([5, 6]) == [0b1111, 65535]
    set_order_time(100)
    set_coil(0, false)
    advance(99)
    expect holdings([5, 6]) == [0b1111, 1]
    advance(2)
    expect holdings([5, 6]) == [0b1111, 0]
  })
}

test "a refused write changes neither the order nor its time" with scenarios {
  with_server(() => {
    expect set_registers(5, [0b0110, 600]) == pdu(16, [5, 2])
    expect set_registers(3, [100, 0, 16, 50]) == [0x90, 3]
    expect set_registers(5, [0b0001, 50, 0, 0]) == [0x90, 2]
    expect holdings([5, 6]) == [0b0110, 600] and input(18) == 0
  })
}

test "an order is followed for exactly its time" with scenarios {
  with_server(() => {
    set_order(0b0110)
    expect inputs([19, 14]) == [0, 0b0001]
    set_order_time(600)
    expect inputs([19, 14, 20]) == [1, 0b0110, 0b0001]
    expect ask(pdu(6, [5, 16])) == [0x86, 3]
    advance(599)
    expect holding(6) == 1 and inputs([19, 15]) == [1, 0b0110]
    advance(1)
    expect holdings([5, 6]) == [0b0110, 0] and inputs([19, 14, 100]) == [0, 0b0001, 0]
    advance(1)
    expect input(100) == 1
    advance(299)
    expect running_chillers() == 0b0001
  })
}

test "chillers that are ordered ahead of a load spare the tank" with scenarios {
  with_server(() => {
    advance(3600)
    give_order(0b1111, seconds: 3600)
    advance(600)
    expect inputs([15, 20]) == [0b1111, 0b0001]
    set_heat(4800)
    for _ in 0..600 {
      advance(1)
      expect input(6) == 1000
    }

    expect starts() == [1, 1, 1, 1]
  })
}

test "an order that's too small keeps what the heat needs, and a resting chiller joins later"
    with scenarios {
  with_server(() => {
    advance(3600)
    give_order(0b1000, seconds: 3600)
    advance(600)
    expect inputs([14, 15]) == [0b1000, 0b1001] and is_order_short()
    set_order(0b0110)
    expect not is_order_short()
    advance(187)
    expect running_chillers() == 0b1111
    advance(1)
    expect running_chillers() == 0b0110
    set_order(0b0001)
    expect input(14) == 0b0000 and is_order_short()
    advance(899)
    expect inputs([14, 15]) == [0b0000, 0b0110]
    advance(1)
    expect input(14) == 0b0001 and not is_order_short()
  })
}

test "an order is overruled while the tank is low, and then followed again" with scenarios {
  with_server(() => {
    set_order_time(65535)
    advance(1000)
    expect inputs([6, 15, 19]) == [500, 0b0000, 1]
    advance(1)
    expect is_tank_low() and inputs([19, 14]) == [2, 0b1111] and stages() == [1, 1, 1, 1]
    advance(1500)
    expect inputs([6, 19, 14, 15]) == [924, 1, 0b0000, 0b1010]
      and holding(6) == 63034
      and is_order_short()
  })
}

test "a short order is overruled until a chiller that's out of service has stopped" with scenarios {
  with_server(() => {
    give_order(0b0001, seconds: 65535)
    advance(3600)
    expect take_out(1) and inputs([19, 14]) == [3, 0b0110] and is_order_short()
    advance(600)
    expect inputs([19, 14, 15, 103]) == [1, 0b0000, 0b0110, 488]
  })
}

test "an order that covers the heat may replace a chiller that's out of service" with scenarios {
  with_server(() => {
    give_order(0b0001, seconds: 65535)
    advance(3600)
    set_order(0b0111)
    expect take_out(1) and inputs([19, 14]) == [1, 0b0110] and not is_order_short()
    advance(600)
    expect inputs([19, 14, 15]) == [1, 0b0110, 0b0110]
  })
}

test "an order outlasts an outage, and nothing outside it restarts" with scenarios {
  with_server(() => {
    give_order(0b0001, seconds: 3600)
    advance(600)
    sit_through_outage(heat: 1800, seconds: 15)
    advance(100)
    expect holding(6) == 2885 and inputs([19, 14, 20, 6]) == [1, 0b0000, 0b0110, 920]
    expect stages() == [0, 0, 0, 0]
    set_order(0b0110)
    advance(300)
    expect running_chillers() == 0b0110
    set_order_time(0)
    expect input(19) == 0
  })
}

test "a low tank is shown ahead of service, and a short order only while it has time"
    with scenarios {
  with_server(() => {
    sit_through_outage(heat: 1800, seconds: 1500)
    advance(100)
    expect take_out(1) and running_chillers() == 0b0011 and not is_order_short()
    set_order_time(1)
    expect input(19) == 2 and is_order_short()
    advance(1)
    expect input(19) == 0 and not is_order_short()
  })
}

test "an order that exactly covers the heat isn't short" with scenarios {
  with_server(() => {
    advance(3600)
    give_order(0b1010, seconds: 600)
    set_heat(1900)
    expect take_out(1) and input(19) == 1 and not is_order_short()
    set_heat(1901)
    expect input(19) == 3 and is_order_short()
  })
}

test "the seconds of a write pass before its order takes effect" with scenarios {
  with_server(() => {
    give_order(0b0110, seconds: 1000)
    expect set_registers(0, [1500, 250, 50, 600, 0, 0b0001, 700]) == pdu(16, [0, 7])
    expect holdings([5, 6]) == [0b0001, 700] and stages() == [0, 5, 5, 0]
    expect set_registers(3, [600, 0, 0b1000]) == pdu(16, [3, 3])
    expect holdings([5, 6]) == [0b1000, 100] and stages() == [5, 0, 0, 0]
  })
}

test "a start that began before an order is seen through only if the building is short"
    with scenarios {
  (heat, stage) = each((1800, 0), (2001, 5))
  with_server(() => {
    advance(3600)
    give_order(0b0010, seconds: 3600)
    hold_heat(u16(heat), seconds: 1)
    set_order(0b0000)
    advance(300)
    expect stages() == [5, u16(stage), 0, 0]
  })
}

test "of two controllers who order at once, one's order stands with its own time" with scenarios {
  with_server(() => {
    seen = simulate(only: [], () => tasks.map_index(2, i => {
      expect set_registers(5, [u16(i + 1), u16(100 * (i + 1))], "client-{i}") == pdu(16, [5, 2])
      ask(pdu(3, [5, 2]), "client-{i}")
    }))

    expect seen.all(reply => reply[1..] == pdu(4, [1, 100]) or reply[1..] == pdu(4, [2, 200]))
    expect input(14) == holding(5)
  })
}

test "only a start that reaches the compressor is counted, and nothing resets the count"
    with scenarios {
  with_server(() => {
    advance(36)
    expect starts() == [0, 0, 0, 0]
    advance(1)
    expect starts() == [1, 0, 0, 0]

    // One of these starts fails, and the others are dropped at proven flow.
    advance(3600)
    set_coil(201, true)
    hold_heat(4800, seconds: 1)
    hold_heat(1800, seconds: 600)
    expect input(204) == 1 and starts() == [1, 0, 0, 0]

    give_order(0b0001, seconds: 3600)
    set_coil(100, true)
    set_coil(100, false)
    sit_through_outage(heat: 1000, seconds: 900)
    advance(300)
    expect starts() == [2, 0, 0, 0]
  })
}

test "the meters count with no order, and the map ends after them" with scenarios {
  with_server(() => {
    advance(3600)
    expect inputs([21, 22, 107, 207]) == [0, 3126, 1, 0]
    set_heat(4800)
    advance_hours(7)
    expect input_run(21, 2) == [1, 1691]
    for (function, address) in [(4, 23), (4, 109), (3, 8), (2, 6)] {
      expect ask(pdu(u8(function), [u16(address), 1])) == [u8(0x80 + function), 2]
    }
  })
}

test "the least run time begins at 0, and may be up to an hour" with scenarios {
  with_server(() => {
    expect holding(7) == 0
    set_least_run_time(3600)
    expect ask(pdu(6, [7, each(3601, 65535)])) == [0x86, 3]
    expect set_registers(5, [0b0110, 600, 3601]) == [0x90, 3]
    advance(100)
    expect holding(7) == 3600 and holdings([5, 6]) == [0b0000, 0]
  })
}

test "the least run time counts down from the compressor's start" with scenarios {
  with_server(() => {
    set_least_run_time(600)
    advance(36)
    expect inputs([100, 108]) == [3, 0]
    advance(1)
    expect inputs([100, 108]) == [4, 600]
    advance(599)
    expect input(108) == 1
    for _ in 0..2 {
      advance(1)
      expect inputs([108, 15]) == [0, 0b0001]
    }
  })
}

// Leaves chiller 1 in the second that its compressor started.
fn start_for_600_seconds() {
  set_least_run_time(600)
  advance(37)
}

test "a trip, a broken pump or an outage ends the least run time, and a restart takes a new one"
    with scenarios {
  (coil, is_on) = each((100, true), (101, true), (0, false))
  with_server(() => {
    start_for_600_seconds()
    set_coil(u16(coil), is_on)
    expect inputs([15, 108, 103]) == [0b0000, 0, 900]

    set_coil(u16(coil), not is_on)
    set_coil(100, false)
    set_least_run_time(50)
    advance(900 + 37)
    expect inputs([107, 108]) == [2, 50]
  })
}

test "the seconds of a write pass before its least run time takes effect" with scenarios {
  with_server(() => {
    set_least_run_time(600)
    expect set_registers(3, [47, 0, 0, 0, 3600]) == pdu(16, [3, 5])
    expect holding(7) == 3600 and input(108) == 590
  })
}

test "a compressor takes the least run time as it starts, and not as its valves open"
    with scenarios {
  with_server(() => {
    set_least_run_time(600)
    advance(36)
    set_least_run_time(3600)
    advance(1)
    expect input(108) == 3600
  })
}

test "a chiller that isn't chosen shares the load until its least run time is up" with scenarios {
  with_server(() => {
    start_for_600_seconds()
    hold_heat(300, seconds: 300)
    expect inputs([14, 15, 101, 108]) == [0b0010, 0b0011, 600, 300]
    advance(299)
    expect inputs([15, 108]) == [0b0011, 1]
    advance(1)
    expect inputs([15, 108, 103]) == [0b0010, 0, 900]
  })
}

test "a held chiller that's chosen again carries on with no new start" with scenarios {
  with_server(() => {
    start_for_600_seconds()
    hold_heat(300, seconds: 300)
    hold_heat(1800, seconds: 600)
    expect inputs([14, 15, 107]) == [0b0001, 0b0001, 1]
  })
}

test "an order doesn't cut a least run time short" with scenarios {
  with_server(() => {
    start_for_600_seconds()
    give_order(0b0110, seconds: 3600)
    advance(599)
    expect inputs([19, 14, 15]) == [1, 0b0110, 0b0111]
    advance(1)
    expect running_chillers() == 0b0110
  })
}

test "a chiller that's taken out of service runs out its least run time" with scenarios {
  with_server(() => {
    start_for_600_seconds()
    expect take_out(1)
    advance(599)
    expect inputs([14, 15]) == [0b0110, 0b0111]
    advance(1)
    expect running_chillers() == 0b0110
  })
}

test "a new least run time changes no run that's under way" with scenarios {
  with_server(() => {
    start_for_600_seconds()
    set_least_run_time(0)
    set_heat(300)
    expect input(108) == 600
    advance(599)
    expect inputs([15, 207, 208]) == [0b0011, 1, 0]
    advance(1)
    expect running_chillers() == 0b0010
  })
}

test "a held chiller delays no other's release" with scenarios {
  with_server(() => {
    advance(3600)
    set_least_run_time(600)
    expect input(108) == 0
    give_order(0b1001, seconds: 3600)
    advance(100)
    expect inputs([15, 408]) == [0b1001, 537]
    set_order(0b0110)
    advance(188)
    expect inputs([15, 408]) == [0b1110, 349]
    advance(348)
    expect running_chillers() == 0b1110
    advance(1)
    expect running_chillers() == 0b0110
  })
}

test "a start that hasn't reached the compressor is dropped whatever the least run time"
    with scenarios {
  with_server(() => {
    set_least_run_time(600)
    advance(10)
    hold_heat(0, seconds: 300)
    expect inputs([107, 108, 15]) == [0, 0, 0b0000]
  })
}

test "the last chiller is held at its minimum with no heat, even while it's loading"
    with scenarios {
  least = u16(each(61, 100, 3600))
  with_server(() => {
    set_least_run_time(least)
    advance(37)
    hold_heat(0, seconds: least - 1)
    expect inputs([14, 15, 101]) == [0b0000, 0b0001, 600]
    advance(1)
    expect inputs([15, 103]) == [0b0000, 900]
  })
}

test "a peak just before the least run time is up still puts off the release" with scenarios {
  with_server(() => {
    start_for_600_seconds()
    hold_heat(300, seconds: 598)
    hold_heat(1800, seconds: 1)
    hold_heat(300, seconds: 59)
    expect inputs([15, 108]) == [0b0011, 0]
    advance(1)
    expect running_chillers() == 0b0010
  })
}

test "a short order is overruled for as long as a chiller that's out of service is held"
    with scenarios {
  with_server(() => {
    start_for_600_seconds()
    give_order(0b1000, seconds: 3600)
    expect take_out(1)
    advance(599)
    expect inputs([19, 14, 15]) == [3, 0b0110, 0b0111]
    advance(1)
    expect inputs([19, 14, 15]) == [1, 0b1000, 0b0110]
  })
}

test "after a low tank, a small order keeps only the chiller that it needs" with scenarios {
  with_server(() => {
    set_heat(600)
    give_order(0b1000, seconds: 65535)
    for hours in [6, 12] {
      advance_hours(hours)
      expect inputs([7, 14, 15, 19]) == [600, 0b1000, 0b1100, 1]
    }
  })
}

test "a short order keeps the least capacity that covers the last 60 seconds" with scenarios {
  with_server(() => {
    hold_heat(4500, seconds: 3600)
    set_heat(1800)
    give_order(0b1000, seconds: 65535)
    advance(59)
    expect running_chillers() == 0b1111
    advance(1)
    expect inputs([14, 15, 19]) == [0b1000, 0b1010, 1] and is_order_short()
  })
}

test "least run times delay a short order's releases, and don't change what it keeps"
    with scenarios {
  with_server(() => {
    set_least_run_time(3600)
    hold_heat(4500, seconds: 600)
    set_heat(1800)
    give_order(0b1000, seconds: 65535)
    for (seconds, running) in [(3036, 0b1111), (1, 0b1110), (59, 0b1110), (1, 0b1010)] {
      advance(u16(seconds))
      expect running_chillers() == running
    }
  })
}

test "a short order drops the starts that the building doesn't need" with scenarios {
  with_server(() => {
    advance(3600)
    give_order(0b1110, seconds: 65535)
    advance(1)
    set_order(0b0000)
    advance(60)
    expect inputs([10, 15]) == [400, 0b0001] and stages() == [5, 0, 0, 0]
  })
}

test "a short order gives up nothing until its own chillers are carrying load" with scenarios {
  with_server(() => {
    hold_heat(4400, seconds: 3600)
    give_order(0b0111, seconds: 65535)
    hold_heat(1400, seconds: 3600)
    set_order(0b1000)
    advance(67)
    expect stages() == [5, 5, 5, 5]
    advance(1)
    expect running_chillers() == 0b1100
  })
}

test "a short order gives up nothing while those carrying load couldn't cover a recent peak"
    with scenarios {
  with_server(() => {
    settle_with_all_four()
    give_order(0b1000, seconds: 65535)
    hold_heat(4901, seconds: 1)
    hold_heat(600, seconds: 59)
    expect running_chillers() == 0b1111
    advance(1)
    expect running_chillers() == 0b1100
  })
}

// A write to one chiller's coils, which may run past the last of them.
type UpToThree = Int where 0 <= it <= 3
type CoilValues = List<Bool> where 1 <= it.size <= 4
data CoilWrite { id: UpToThree, first: UpToThree, values: CoilValues }
type Action = write(CoilWrite) | mains(Bool) | heat(UpToThree)
type Actions = List<Action> where it.size <= 12

// The switches of a plant in which no time passes, so that nothing runs or rests.
data Panel { heat: Int = 1800, has_power: Bool = true, coils: [[Bool; 4]; 4] = [[false; 4]; 4] }

// Returns the exception's code, if the write is refused.
fn Panel.write(edit self, write: CoilWrite) -> u8? {
  if write.first + write.values.size > 4 { return 2 }
  var next = @coils
  for i, is_on in write.values { next[write.id][write.first + i] = is_on }
  usable = [0, 1, 2, 3].filter(id => @has_power and not next[id].has(true))
  is_leaving = next[write.id][3] and not @coils[write.id][3]
  if is_leaving and usable.sum(id => [2000, 1400, 1000, 500][id]) < @heat { return 4 }
  @coils = next
  none
}

fn packed(bits: [Bool]) -> u8 {
  var byte: u8 = 0
  for i, is_set in bits {
    if is_set { byte |= 1 << i }
  }

  byte
}

fn compare_with_panel(actions: [Action]) {
  var panel = Panel {}
  for action in actions {
    match action {
      :write(write) => {
        echo = pdu(15, [u16(100 * (write.id + 1) + write.first), u16(write.values.size)])
        refusal = panel.write(write)
        expect ask(echo + [1, packed(write.values)])
          == if refusal is some(code) { [0x8f, code] } else { echo }
      }
      :mains(is_on) => {
        panel.has_power = is_on
        set_coil(0, is_on)
      }
      :heat(level) => {
        panel.heat = [0, 1500, 2900, 3900][level]
        set_heat(u16(panel.heat))
      }
    }

    expect coils(0, 1) == packed([panel.has_power]) and holding(0) == panel.heat
    for id, block in panel.coils { expect coils(u16(100 * (id + 1)), 4) == packed(block) }
  }
}

test "the server agrees with a plain panel of switches" (actions: Actions) with scenarios {
  with_server(() => compare_with_panel(actions))
}

test "every run of a chiller's coils can be set and cleared in one write" with scenarios {
  var actions = List<Action>()
  for first in 0..4 {
    for count in 1..=4 - first {
      for is_on in [true, false] {
        actions.push(:write(CoilWrite { id: 2, first, values: List.filled(count, is_on) }))
      }
    }
  }

  with_server(() => compare_with_panel(actions))
}

test "a start that began before an order may reach its compressor first, and is then held"
    with scenarios {
  with_server(() => {
    set_least_run_time(3600)
    advance(1)
    give_order(0b0110, seconds: 65535)
    advance(36)
    expect inputs([14, 15, 19, 108]) == [0b0110, 0b0001, 1, 3600]
    advance(3599)
    expect running_chillers() == 0b0111
    advance(1)
    expect running_chillers() == 0b0110
  })
}

test "resetting a trip every second keeps the sound chillers from starting" with scenarios {
  with_server(() => {
    advance(3600)
    set_heat(1300)
    set_coil(201, true)
    expect take_out(1)
    for _ in 0..1000 {
      set_coil(200, false)
      advance(1)
    }

    expect inputs([15, 307, 407]) == [0b0001, 0, 0]
    advance(600)
    expect inputs([15, 204]) == [0b1100, 1]
  })
}

test "an order that covers the heat waits out a recent peak, and a short one keeps a chiller for it"
    with scenarios {
  (heat, seconds, left) = each((1400, 59, 0b0010), (1401, 29, 0b1010))
  with_server(() => {
    hold_heat(4500, seconds: 3600)
    hold_heat(1800, seconds: 30)
    set_heat(u16(heat))
    give_order(0b0010, seconds: 65535)
    advance(u16(seconds))
    expect running_chillers() == 0b1111
    advance(1)
    expect running_chillers() == left
  })
}

test "a short order doesn't keep a chiller that's still loading" with scenarios {
  with_server(() => {
    advance(3600)
    give_order(0b0101, seconds: 65535)
    advance(60)
    expect inputs([15, 300]) == [0b0101, 4]
    set_order(0b0000)
    advance(1)
    expect inputs([14, 15, 300, 303]) == [0b0000, 0b0001, 6, 600]
  })
}

test "a chiller with stuck valves doesn't count among the rest, even while it carries load"
    with scenarios {
  with_server(() => {
    advance(3600)
    set_coil(102, true)
    advance(600)
    expect inputs([15, 104]) == [0b0001, 0] and not take_out(2)
    set_coil(102, false)
    expect take_out(2)
  })
}

test "a trip shows its first cause until it's reset" with scenarios {
  with_server(() => {
    advance(3600)
    set_coil(101, true)
    expect input(104) == 1
    for (is_tripped, cause) in [(true, 1), (false, 0), (true, 3)] {
      set_coil(100, is_tripped)
      expect input(104) == cause
    }
  })
}

test "the supply warms no further than 60 C" with scenarios {
  with_server(() => {
    set_heat(6000)
    set_coil(0, false)
    for _ in 0..2 {
      advance(3600)
      expect inputs([0, 1]) == [600, 700]
    }
  })
}
