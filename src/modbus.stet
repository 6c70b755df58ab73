// The Modbus TCP wire format. A frame is a header and then a PDU, which is a function code and its
// data. Nothing here knows about the plant.

pub const header_size = 7
pub const max_pdu_size = 253
const max_bits_read = 2000
const max_bits_written = 1968
const max_registers_read = 125
const max_registers_written = 123
const coil_on = 0xff00
const exception_flag: u8 = 0x80

type PduSize = Int where 1 <= it <= max_pdu_size

pub data Header { transaction: u16, unit: u8, pdu_size: PduSize }

pub table Exception | code: u8 {
  illegal_function  | 1
  illegal_address   | 2
  illegal_value     | 3
  device_failure    | 4
}

// A run of addresses.
pub data Span { start: u16, count: u16 }

pub type Request =
  | read_coils(Span)
  | read_discrete_inputs(Span)
  | read_holding_registers(Span)
  | read_input_registers(Span)
  | write_coils(start: u16, values: List<Bool>)
  | write_registers(start: u16, values: List<u16>)

// Returns none if these bytes can't begin a Modbus frame.
pub fn parse_header(bytes: [u8]) -> Header? {
  protocol = try bytes.be16(2)
  if protocol != 0 { return none }
  length = Int(try bytes.be16(4))  // This counts the unit's byte too.
  Header {
    transaction: try bytes.be16(0),
    unit: try bytes.get(6),
    pdu_size: try PduSize.of(length - 1),
  }
}

pub fn parse_request(function: u8, body: [u8]) -> Request fails Exception {
  match function {
    1 => :read_coils(parse_read(body, max_bits_read))
    2 => :read_discrete_inputs(parse_read(body, max_bits_read))
    3 => :read_holding_registers(parse_read(body, max_registers_read))
    4 => :read_input_registers(parse_read(body, max_registers_read))
    5 => {
      (address, value) = parse_two_words(body)
      if value != coil_on and value != 0 { fail Exception.illegal_value }
      :write_coils(address, [value == coil_on])
    }
    6 => {
      (address, value) = parse_two_words(body)
      :write_registers(address, [value])
    }
    15 => {
      (span, bytes) = parse_write(body, max_bits_written, 1)
      :write_coils(
        span.start,
        List.filled_by(span.count, i => ((bytes[i / 8] >> (i % 8)) & 1) == 1),
      )
    }
    16 => {
      (span, bytes) = parse_write(body, max_registers_written, 16)
      :write_registers(span.start, List.filled_by(span.count, i => word_at(bytes, 2 * i)))
    }
    else => fail Exception.illegal_function
  }
}

fn word_at(bytes: [u8], at: Int) -> u16 fails Exception {
  bytes.be16(at) else fail Exception.illegal_value
}

fn parse_two_words(body: [u8]) -> (u16, u16) fails Exception {
  if body.size != 4 { fail Exception.illegal_value }
  (word_at(body, 0), word_at(body, 2))
}

fn parse_read(body: [u8], max_count: u16) -> Span fails Exception {
  (start, count) = parse_two_words(body)
  if not (1 <= count <= max_count) { fail Exception.illegal_value }
  Span { start, count }
}

// Returns where a write of several values goes, and the bytes that hold them.
fn parse_write(body: [u8], max_count: u16, bits_each: u8) -> (Span, [u8]) fails Exception {
  if body.size < 5 { fail Exception.illegal_value }
  span = parse_read(body[..4], max_count)
  size = (Int(span.count) * bits_each).ceil_div(8)
  if body[4] != size or body.size != 5 + size { fail Exception.illegal_value }
  (span, body[5..])
}

pub fn bits_reply(function: u8, bits: [Bool]) -> List<u8> {
  require bits.size <= max_bits_read
  claim result.size <= max_pdu_size

  var packed = List.filled(bits.size.ceil_div(8), u8(0))
  for i, is_set in bits {
    if is_set { packed[i / 8] |= 1 << (i % 8) }
  }

  concat([[function, u8(packed.size)], packed])
}

pub fn registers_reply(function: u8, values: [u16]) -> List<u8> {
  require values.size <= max_registers_read
  claim result.size == 2 + 2 * values.size

  var pdu: List<u8> = [function, u8(2 * values.size)]
  for value in values { pdu.put_be16(value) }
  pdu
}

// Every write is answered with its address, and its value or its count.
pub fn write_reply(function: u8, body: [u8]) -> List<u8> {
  concat([[function], body.first_items(4)])
}

pub fn exception_reply(function: u8, exception: Exception) -> List<u8> {
  [function | exception_flag, exception.code]
}

// Frames the reply to the request that had this header.
pub fn Header.frame(self, pdu: [u8]) -> List<u8> {
  require pdu.size <= max_pdu_size

  var frame = List<u8>()
  frame.put_be16(@transaction)
  frame.put_be16(0)
  frame.put_be16(u16(pdu.size + 1))
  frame.push(@unit)
  frame.extend(pdu)
  frame
}

// A register holds a signed number in two's complement.
pub fn from_signed(number: Int) -> u16 {
  require -32768 <= number <= 32767

  u16.wrap(number)
}

pub fn to_signed(register: u16) -> Int { i16.wrap(register) }
