// A compressor that has started is held for its least run time.
import server/scenarios
import ../main { with_server }
import ./client {
  advance, ask, give_order, hold_heat, holding, holdings, input, inputs, pdu, running_chillers,
  set_coil, set_heat, set_least_run_time, set_order, set_registers, take_out,
}

// Leaves chiller 1 in the second that its compressor started.
fn start_for_600_seconds() {
  set_least_run_time(600)
  advance(37)
}

// Which time a compressor takes

test "the least run time begins at 0, and may be up to an hour" with scenarios {
  with_server(() => {
    expect holding(7) == 0
    set_least_run_time(3600)
    expect ask(pdu(6, [7, each(3601, 65535)])) == [0x86, 3]
    expect set_registers(5, [0b0110, 600, 3601]) == [0x90, 3]
    advance(100)
    expect holding(7) == 3600 and holdings([5, 6]) == [0b0000, 0]
  })
}

test "the least run time counts down from the compressor's start" with scenarios {
  with_server(() => {
    set_least_run_time(600)
    advance(36)
    expect inputs([100, 108]) == [3, 0]
    advance(1)
    expect inputs([100, 108]) == [4, 600]
    advance(599)
    expect input(108) == 1
    for _ in 0..2 {
      advance(1)
      expect inputs([108, 15]) == [0, 0b0001]
    }
  })
}

test "a compressor takes the least run time as it starts, and not as its valves open"
    with scenarios {
  with_server(() => {
    set_least_run_time(600)
    advance(36)
    set_least_run_time(3600)
    advance(1)
    expect input(108) == 3600
  })
}

test "the seconds of a write pass before its least run time takes effect" with scenarios {
  with_server(() => {
    set_least_run_time(600)
    expect set_registers(3, [47, 0, 0, 0, 3600]) == pdu(16, [3, 5])
    expect holding(7) == 3600 and input(108) == 590
  })
}

test "a new least run time changes no run that's under way" with scenarios {
  with_server(() => {
    start_for_600_seconds()
    set_least_run_time(0)
    set_heat(300)
    expect input(108) == 600
    advance(599)
    expect inputs([15, 207, 208]) == [0b0011, 1, 0]
    advance(1)
    expect running_chillers() == 0b0010
  })
}

test "a trip, a broken pump or an outage ends the least run time, and a restart takes a new one"
    with scenarios {
  (coil, is_on) = each((100, true), (101, true), (0, false))
  with_server(() => {
    start_for_600_seconds()
    set_coil(u16(coil), is_on)
    expect inputs([15, 108, 103]) == [0b0000, 0, 900]

    set_coil(u16(coil), not is_on)
    set_coil(100, false)
    set_least_run_time(50)
    advance(900 + 37)
    expect inputs([107, 108]) == [2, 50]
  })
}

// While a chiller is held

test "a chiller that isn't chosen shares the load until its least run time is up" with scenarios {
  with_server(() => {
    start_for_600_seconds()
    hold_heat(300, seconds: 300)
    expect inputs([14, 15, 101, 108]) == [0b0010, 0b0011, 600, 300]
    advance(299)
    expect inputs([15, 108]) == [0b0011, 1]
    advance(1)
    expect inputs([15, 108, 103]) == [0b0010, 0, 900]
  })
}

test "a held chiller that's chosen again carries on with no new start" with scenarios {
  with_server(() => {
    start_for_600_seconds()
    hold_heat(300, seconds: 300)
    hold_heat(1800, seconds: 600)
    expect inputs([14, 15, 107]) == [0b0001, 0b0001, 1]
  })
}

test "a held chiller delays no other's release" with scenarios {
  with_server(() => {
    advance(3600)
    set_least_run_time(600)
    expect input(108) == 0
    give_order(0b1001, seconds: 3600)
    advance(100)
    expect inputs([15, 408]) == [0b1001, 537]
    set_order(0b0110)
    advance(188)
    expect inputs([15, 408]) == [0b1110, 349]
    advance(348)
    expect running_chillers() == 0b1110
    advance(1)
    expect running_chillers() == 0b0110
  })
}

test "the last chiller is held at its minimum with no heat, even while it's loading"
    with scenarios {
  least = u16(each(61, 100, 3600))
  with_server(() => {
    set_least_run_time(least)
    advance(37)
    hold_heat(0, seconds: least - 1)
    expect inputs([14, 15, 101]) == [0b0000, 0b0001, 600]
    advance(1)
    expect inputs([15, 103]) == [0b0000, 900]
  })
}

test "a peak just before the least run time is up still puts off the release" with scenarios {
  with_server(() => {
    start_for_600_seconds()
    hold_heat(300, seconds: 598)
    hold_heat(1800, seconds: 1)
    hold_heat(300, seconds: 59)
    expect inputs([15, 108]) == [0b0011, 0]
    advance(1)
    expect running_chillers() == 0b0010
  })
}

test "a start that hasn't reached the compressor is dropped whatever the least run time"
    with scenarios {
  with_server(() => {
    set_least_run_time(600)
    advance(10)
    hold_heat(0, seconds: 300)
    expect inputs([107, 108, 15]) == [0, 0, 0b0000]
  })
}

// Orders and service requests

test "an order doesn't cut a least run time short" with scenarios {
  with_server(() => {
    start_for_600_seconds()
    give_order(0b0110, seconds: 3600)
    advance(599)
    expect inputs([19, 14, 15]) == [1, 0b0110, 0b0111]
    advance(1)
    expect running_chillers() == 0b0110
  })
}

test "a chiller that's taken out of service runs out its least run time" with scenarios {
  with_server(() => {
    start_for_600_seconds()
    expect take_out(1)
    advance(599)
    expect inputs([14, 15]) == [0b0110, 0b0111]
    advance(1)
    expect running_chillers() == 0b0110
  })
}

test "a short order is overruled for as long as a chiller that's out of service is held"
    with scenarios {
  with_server(() => {
    start_for_600_seconds()
    give_order(0b1000, seconds: 3600)
    expect take_out(1)
    advance(599)
    expect inputs([19, 14, 15]) == [3, 0b0110, 0b0111]
    advance(1)
    expect inputs([19, 14, 15]) == [1, 0b1000, 0b0110]
  })
}
