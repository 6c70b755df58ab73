// Requests to take a chiller out of service, and when it then leaves.
import tasks
import server/scenarios
import ../main { with_server }
import ./client {
  advance, coils, discretes, hold_heat, input, inputs, is_tank_low, running_chillers, set_coil,
  set_heat, sit_through_outage, take_out,
}

fn overheat() {
  sit_through_outage(heat: 2900, seconds: 3600)
  advance(600)
  expect input(0) == 320
}

// Leaves chiller 1 out of service but running, with the tank empty and the supply warm.
fn overheat_while_leaving() {
  advance(3600)
  expect take_out(1)
  hold_heat(6000, seconds: 3600)
}

// Which requests are refused

test "a chiller leaves service only if the rest can carry the heat" with scenarios {
  with_server(() => {
    set_heat(2901)
    expect not take_out(1) and coils(103, 1) == 0
    set_heat(2900)
    expect take_out(1) and coils(103, 1) == 1

    // Saying it again isn't a new request, and coming back is never refused.
    set_heat(6000)
    expect take_out(1)
    set_coil(103, false)
    expect input(13) == 4900
  })
}

test "a chiller that couldn't start doesn't count among the rest" with scenarios {
  (coil, is_on) = each((0, false), (200, true), (201, true), (202, true), (203, true))
  with_server(() => {
    set_coil(u16(coil), is_on)
    expect not take_out(1)
  })
}

test "a chiller with stuck valves doesn't count among the rest, even while it carries load"
    with scenarios {
  with_server(() => {
    advance(3600)
    set_coil(102, true)
    advance(600)
    expect inputs([15, 104]) == [0b0001, 0] and not take_out(2)
    set_coil(102, false)
    expect take_out(2)
  })
}

test "a resting chiller doesn't count until its rest is over" with scenarios {
  with_server(() => {
    advance(3600)
    set_coil(100, true)
    set_coil(100, false)
    advance(899)
    expect not take_out(2)
    advance(1)
    expect take_out(2)
  })
}

test "a chiller that was mended too late for its start doesn't count" with scenarios {
  with_server(() => {
    set_coil(101, true)
    advance(50)
    set_coil(101, false)
    expect not take_out(2)
    advance(3600)
    expect input(104) == 1 and input(7) == 1800
  })
}

test "of two callers who each count on the other's chiller, one is refused" with scenarios {
  with_server(() => {
    accepted = simulate(only: [], () => tasks.map_index(2, i => take_out(i + 1, "client-{i}")))
    expect accepted.sorted() == [false, true]
  })
}

// Requests while the tank is low

test "a chiller that an overheated building needs can't leave service" with scenarios {
  with_server(() => {
    overheat()
    expect not take_out(1) and coils(103, 1) == 0
    advance(3600)
    expect input(0) == 70 and input(6) == 263
  })
}

test "while the tank is low, the rest need 500 kW more than the heat" with scenarios {
  with_server(() => {
    overheat()
    set_heat(2401)
    expect not take_out(1)
    set_heat(2400)
    expect take_out(1)
    set_heat(2900)
    expect take_out(1)
    set_coil(103, false)
  })
}

test "half a tank needs no margin, and a later alarm undoes no request" with scenarios {
  with_server(() => {
    sit_through_outage(heat: 2500, seconds: 720)
    expect input(6) == 500 and not is_tank_low() and take_out(1)
    advance(60)
    expect is_tank_low() and coils(103, 1) == 1
  })
}

test "the margin is needed for as long as the low tank alarm is on" with scenarios {
  with_server(() => {
    sit_through_outage(heat: 2500, seconds: 721)
    expect input(6) == 499 and is_tank_low() and not take_out(1)
    advance(600)
    expect input(6) == 729 and is_tank_low() and not take_out(1)
  })
}

// When an accepted chiller is released

test "a chiller that leaves service partway through a start never runs" with scenarios {
  with_server(() => {
    advance(36)
    expect discretes(100, 5) == 0b01111 and take_out(1)
    advance(1)
    expect discretes(100, 5) == 0
  })
}

test "a chiller leaves service though the heat wavers between two replacements" with scenarios {
  with_server(() => {
    advance(3600)
    expect take_out(1)
    for _ in 0..30 {
      for (heat, chosen) in [(255, 0b1000), (270, 0b0010)] {
        hold_heat(u16(heat), seconds: 10)
        if running_chillers() == 0b0001 { expect input(14) == chosen }
      }
    }

    expect input(100) == 0 and input(6) == 1000
  })
}

test "a chiller that's leaving service runs on for as long as the rest fall short" with scenarios {
  with_server(() => {
    advance(3600)
    expect take_out(1)
    hold_heat(3000, seconds: 3600)
    expect running_chillers() == 0b1111 and input(6) == 1000
    hold_heat(2900, seconds: 59)
    expect running_chillers() == 0b1111
    advance(1)
    expect running_chillers() == 0b1110
  })
}

test "a chiller that's leaving service runs on until an overheated building has cooled"
    with scenarios {
  with_server(() => {
    overheat_while_leaving()
    hold_heat(2900, seconds: 60)
    expect inputs([0, 15]) == [89, 0b1111]
    advance(1865)
    expect running_chillers() == 0b1111 and is_tank_low()
    advance(1)
    expect inputs([0, 6, 15]) == [70, 900, 0b1110] and not is_tank_low()
  })
}

test "while the tank is low, a release needs 500 kW more than the recent heat" with scenarios {
  with_server(() => {
    overheat_while_leaving()
    hold_heat(2400, seconds: 59)
    expect running_chillers() == 0b1111
    advance(1)
    expect running_chillers() == 0b1110
  })
}

test "while the tank is low, 499 kW to spare releases nothing" with scenarios {
  with_server(() => {
    overheat_while_leaving()
    hold_heat(2401, seconds: 600)
    expect running_chillers() == 0b1111
  })
}
