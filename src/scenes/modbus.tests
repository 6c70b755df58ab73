// Frames, connections and exceptions, and that a write is all or nothing.
import tasks
import server/scenarios { write_bytes }
import ../main { with_server }
import ./client { ask, coils, frame, holding, holdings, input, pdu, send, set_heat, set_registers }

test "every client sees the heat that one has set" with scenarios {
  with_server(() => {
    expect holding(0) == 1800
    set_heat(6000)
    expect ask(pdu(3, [0, 1]), "b") == [3, 2, 0x17, 0x70]
  })
}

test "a bad request gets an exception, and the connection stays open" with scenarios {
  with_server(() => {
    expect ask([43]) == [0xab, 1]
    expect ask(pdu(3, [65535, 2])) == [0x83, 2]
    expect ask(pdu(6, [0, 6001])) == [0x86, 3]
    expect holding(0) == 1800
  })
}

test "frames may be split or sent together" with scenarios {
  with_server(() => {
    request = frame(pdu(6, [0, 900]))
    expect send("a", request[..3]).is_empty()
    expect send("a", request[3..9]).is_empty()
    expect send("a", concat([request[9..], request])) == request + request
  })
}

test "another protocol's bytes close the connection" with scenarios {
  with_server(() => {
    reply = write_bytes("a", "hello, plant\n", 1s)
    expect reply.bytes().is_empty() and reply.is_closed()
  })
}

test "a connection is closed after a minute of silence, even partway through a frame"
    with scenarios {
  with_server(() => {
    _ = send("a", frame(pdu(3, [0, 1])).first_items(each(3, 9, 12)))
    expect not write_bytes("a", [], 58s).is_closed()
    expect write_bytes("a", [], 3s).is_closed()
  })
}

test "a read that strays outside the map is refused" with scenarios {
  with_server(() => {
    for address in [u16(22), 99, 108, 500, 65535] { expect ask(pdu(4, [address, 2])) == [0x84, 2] }
    expect ask(pdu(2, [0, 2000])) == [0x82, 2]
  })
}

test "a write that strays outside the coils changes none of them" with scenarios {
  with_server(() => {
    expect ask([15, 0, 0, 0, 2, 1, 0]) == [0x8f, 2]
    expect coils(0, 1) == 1
  })
}

test "heat and weather are written together or not at all" with scenarios {
  with_server(() => {
    minus_five_degrees: u16 = 65486
    expect set_registers(0, [700, minus_five_degrees, 80]) == pdu(16, [0, 3])
    expect set_registers(0, [900, 300, 101]) == [0x90, 3]
    expect set_registers(0, [900, 551, 10]) == [0x90, 3]
    expect set_registers(0, [9999, 0, 0, 0, 0, 0, 0, 0, 0]) == [0x90, 2]
    expect holdings([0, 1, 2]) == [700, minus_five_degrees, 80]
  })
}

test "a refused write lets no time pass" with scenarios {
  with_server(() => {
    expect set_registers(3, [3600, 3601]) == [0x90, 3]
    expect set_registers(3, [3601]) == [0x90, 3]
    expect input(18) == 0 and input(100) == 0
  })
}

test "a refusal undoes the rest of the write" with scenarios {
  with_server(() => {
    set_heat(4000)
    expect ask([15, 0, 100, 0, 4, 1, 0b1111]) == [0x8f, 4]
    expect coils(100, 4) == 0
  })
}

test "a reader never sees part of another caller's write, or any of a refused one" with scenarios {
  with_server(() => {
    seen = simulate(only: [], () => tasks.map_index(3, i => {
      value = u16(99 + i)  // The last is too high for a humidity.
      reply = set_registers(0, [value, value, value], "client-{i}")
      expect reply == if value <= 100 { pdu(16, [0, 3]) } else { [0x90, 3] }
      ask(pdu(3, [0, 3]), "client-{i}")
    }))

    expect seen.all(
      reply => [[1800, 250, 50], [99, 99, 99], [100, 100, 100]].any(
        whole => reply[1..] == pdu(6, whole.map(value => u16(value)))
      )
    )
  })
}
