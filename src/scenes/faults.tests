// Outages, trips, broken pumps and stuck valves.
import server/scenarios
import ../main { with_server }
import ./client {
  advance, alarms, ask, coils, hold_heat, input, inputs, running_chillers, set_coil, set_heat,
  take_out,
}

test "the tank rides through an outage, and rested chillers restart first" with scenarios {
  with_server(() => {
    advance(3600)
    set_coil(0, false)
    expect coils(0, 1) == 0 and alarms() == [:outage, :short_of_capacity]
    expect inputs([7, 8]) == [0, 0]
    advance(300)
    expect inputs([4, 5, 6]) == [28, 28, 850]

    set_coil(0, true)
    advance(51)
    expect running_chillers() == 0b0000
    advance(1)
    expect running_chillers() == 0b0010
    advance(30)
    expect running_chillers() == 0b0110 and input(103) == 900 - 382
    advance(3600)
    expect running_chillers() == 0b0001 and input(6) == 1000
  })
}

test "an outage mends nothing, and puts no chiller back in service" with scenarios {
  with_server(() => {
    expect take_out(1)
    for address in [u16(200), 301, 402] { set_coil(address, true) }
    for has_power in [false, true] {
      set_coil(0, has_power)
      advance(20)
      expect [u16(100), 200, 300, 400].map(at => coils(at, 4)) == [0b1000, 0b0001, 0b0010, 0b0100]
    }

    advance(3600)
    expect running_chillers() == 0b0000
  })
}

test "a broken pump trips its chiller at once, and others take over" with scenarios {
  with_server(() => {
    advance(3600)
    set_coil(101, true)
    expect running_chillers() == 0b0000 and input(104) == 1 and alarms() == [:trip]
    advance(3600)
    expect running_chillers() == 0b0110 and coils(100, 3) == 0b011

    // One write mends the pump and resets the trip.
    expect ask([15, 0, 100, 0, 2, 1, 0]) == [15, 0, 100, 0, 2]
    advance(600)
    expect running_chillers() == 0b0001 and alarms() == []
  })
}

test "a trip shows its first cause until it's reset" with scenarios {
  with_server(() => {
    advance(3600)
    set_coil(101, true)
    expect input(104) == 1
    for (is_tripped, cause) in [(true, 1), (false, 0), (true, 3)] {
      set_coil(100, is_tripped)
      expect input(104) == cause
    }
  })
}

test "a chiller keeps running while its replacements fail to start" with scenarios {
  with_server(() => {
    advance(3600)
    set_coil(202, true)
    set_coil(301, true)
    set_coil(400, true)
    hold_heat(700, seconds: 600)
    expect inputs([204, 304, 404]) == [2, 1, 3]
    expect running_chillers() == 0b0001 and input(6) == 1000
  })
}

test "resetting a trip every second keeps the sound chillers from starting" with scenarios {
  with_server(() => {
    advance(3600)
    set_heat(1300)
    set_coil(201, true)
    expect take_out(1)
    for _ in 0..1000 {
      set_coil(200, false)
      advance(1)
    }

    expect inputs([15, 307, 407]) == [0b0001, 0, 0]
    advance(600)
    expect inputs([15, 204]) == [0b1100, 1]
  })
}
