// These tests run the real main on a simulated network and clock. They use the addresses and codes
// that README.md gives, and none of the server's names for them.
import server/scenarios { checkpoint, send_sigterm, write_bytes }

fn with_server(scenario: fn()) {
  scenarios.run(main, settings: ["--listen", "127.0.0.1:8090"], scenario)
}

fn pdu(function: u8, words: [u16]) -> List<u8> {
  var bytes: List<u8> = [function]
  for word in words { bytes.put_be16(word) }
  bytes
}

fn frame(request: [u8]) -> List<u8> {
  concat([[0xab, 0xcd, 0, 0, 0, u8(request.size + 1), 7], request])
}

fn send(connection: Str, bytes: [u8]) -> List<u8> { write_bytes(connection, bytes, 1s).bytes() }

// Sends a PDU, and returns the reply's.
fn ask(request: [u8], connection: Str = "a") -> List<u8> {
  reply = send(connection, frame(request))
  expect reply == frame(reply[7..])
  copy reply[7..]
}

fn read_register(function: u8, address: u16) -> u16 {
  ask(pdu(function, [address, 1])).be16(2) else panic("the read was refused")
}

fn holding(address: u16) -> u16 { read_register(3, address) }

fn set_register(address: u16, value: u16) {
  request = pdu(6, [address, value])
  expect ask(request) == request
}

test "every client sees the heat that one has set" with scenarios {
  with_server(() => {
    expect holding(0) == 1800
    set_register(0, 6000)
    expect ask(pdu(3, [0, 1]), "b") == [3, 2, 0x17, 0x70]
  })
}

test "a bad request gets an exception, and the connection stays open" with scenarios {
  with_server(() => {
    expect ask([43]) == [0xab, 1]
    expect ask(pdu(3, [65535, 2])) == [0x83, 2]
    expect ask(pdu(6, [0, 6001])) == [0x86, 3]
    expect holding(0) == 1800
  })
}

test "frames may be split or sent together" with scenarios {
  with_server(() => {
    request = frame(pdu(6, [0, 900]))
    expect send("a", request[..3]).is_empty()
    expect send("a", request[3..9]).is_empty()
    expect send("a", concat([request[9..], request])) == request + request
  })
}

test "another protocol's bytes close the connection" with scenarios {
  with_server(() => {
    reply = write_bytes("a", "hello, plant\n", 1s)
    expect reply.bytes().is_empty() and reply.is_closed()
  })
}

test "a shutdown doesn't wait for an idle client" with scenarios {
  with_server(() => {
    set_register(0, 900)
    since = checkpoint()
    send_sigterm()
    expect since.exit_codes() == [0]
    elapsed_ms = checkpoint().at - since.at
    expect elapsed_ms < 1000
  })
}

fn set_registers(start: u16, values: [u16]) -> List<u8> {
  ask(pdu(16, [start, u16(values.size)]) + pdu(u8(2 * values.size), values))
}

test "heat and weather are written together or not at all" with scenarios {
  with_server(() => {
    minus_five_degrees: u16 = 65486
    expect set_registers(0, [700, minus_five_degrees, 80]) == pdu(16, [0, 3])
    expect set_registers(0, [900, 300, 101]) == [0x90, 3]
    expect set_registers(0, [900, 551, 10]) == [0x90, 3]
    expect set_registers(0, [9999, 0, 0, 0, 0, 0]) == [0x90, 2]
    expect [holding(0), holding(1), holding(2)] == [700, minus_five_degrees, 80]
  })
}
