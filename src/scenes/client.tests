// The Modbus client that the scenes share. It uses the addresses and codes that README.md gives,
// and none of the server's names for them. A set of chillers is always four bits, with chiller 1 on
// the right.
import server/scenarios { write_bytes }
import ../register_map { Alarm }

// Requests and replies

pub fn pdu(function: u8, words: [u16]) -> List<u8> {
  var bytes: List<u8> = [function]
  for word in words { bytes.put_be16(word) }
  bytes
}

pub fn frame(request: [u8]) -> List<u8> {
  concat([[0xab, 0xcd, 0, 0, 0, u8(request.size + 1), 7], request])
}

pub fn send(connection: Str, bytes: [u8]) -> List<u8> { write_bytes(connection, bytes, 1s).bytes() }

// Sends a PDU, and returns the reply's.
pub fn ask(request: [u8], connection: Str = "a") -> List<u8> {
  reply = send(connection, frame(request))
  expect reply == frame(reply[7..])
  copy reply[7..]
}

fn read_register(function: u8, address: u16) -> u16 {
  ask(pdu(function, [address, 1])).be16(2) else panic("the read was refused")
}

// Reads up to eight coils or discrete inputs. The first is the lowest bit.
fn read_bits(function: u8, start: u16, count: u16) -> u8 { ask(pdu(function, [start, count]))[2] }

fn coil_request(address: u16, is_on: Bool) -> List<u8> {
  pdu(5, [address, if is_on { 0xff00 } else { 0 }])
}

// Holding registers

pub fn holding(address: u16) -> u16 { read_register(3, address) }

pub fn holdings(addresses: [u16]) -> List<u16> { addresses.map(holding) }

pub fn set_register(address: u16, value: u16) {
  request = pdu(6, [address, value])
  expect ask(request) == request
}

pub fn set_registers(start: u16, values: [u16], connection: Str = "a") -> List<u8> {
  ask(pdu(16, [start, u16(values.size)]) + pdu(u8(2 * values.size), values), connection)
}

pub fn set_heat(heat: u16) { set_register(0, heat) }

pub fn advance(seconds: u16) { set_register(3, seconds) }

pub fn advance_hours(hours: Int) {
  for _ in 0..hours { advance(3600) }
}

pub fn hold_heat(heat: u16, seconds: u16) {
  set_heat(heat)
  advance(seconds)
}

pub fn set_order(chillers: u16) { set_register(5, chillers) }

pub fn set_order_time(seconds: u16) { set_register(6, seconds) }

pub fn give_order(chillers: u16, seconds: u16) {
  set_order(chillers)
  set_order_time(seconds)
}

pub fn set_least_run_time(seconds: u16) { set_register(7, seconds) }

// Coils

pub fn coils(start: u16, count: u16) -> u8 { read_bits(1, start, count) }

pub fn set_coil(address: u16, is_on: Bool) {
  expect ask(coil_request(address, is_on)) == coil_request(address, is_on)
}

// Asks to take a chiller out of service, and returns whether that was accepted.
pub fn take_out(number: Int, connection: Str = "a") -> Bool {
  request = coil_request(u16(100 * number + 3), true)
  reply = ask(request, connection)
  expect reply == request or reply == [0x85, 4]
  reply == request
}

// Input registers and discrete inputs

pub fn input(address: u16) -> u16 { read_register(4, address) }

pub fn inputs(addresses: [u16]) -> List<u16> { addresses.map(input) }

// Reads a run of registers in one request, where that's what is tested.
pub fn input_run(start: u16, count: u16) -> List<u16> {
  reply = ask(pdu(4, [start, count]))
  List.filled_by(count, i => reply.be16(2 + 2 * i) else panic("the read was refused"))
}

pub fn running_chillers() -> u16 { input(15) }

pub fn stages() -> List<u16> { inputs([100, 200, 300, 400]) }

pub fn rests() -> List<u16> { inputs([103, 203, 303, 403]) }

pub fn starts() -> List<u16> { inputs([107, 207, 307, 407]) }

pub fn discretes(start: u16, count: u16) -> u8 { read_bits(2, start, count) }

// The alarms that are on, in the order of their addresses.
pub fn alarms() -> List<Alarm> {
  bits = discretes(0, 6)
  Alarm.all.filter(alarm => ((bits >> alarm.address) & 1) == 1)
}

pub fn is_tank_low() -> Bool { alarms().has(:low_tank) }

pub fn is_order_short() -> Bool { alarms().has(:short_order) }

// States that several subjects begin from

pub fn settle_with_all_four() {
  set_heat(4800)
  advance_hours(3)
}

pub fn sit_through_outage(heat: u16, seconds: u16) {
  set_heat(heat)
  set_coil(0, false)
  advance(seconds)
  set_coil(0, true)
}
