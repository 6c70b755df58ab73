test "a header needs protocol 0 and a length that a PDU can have" {
  expect parse_header([1, 2, 0, 0, 0, 6, 9]) == Header { transaction: 0x102, unit: 9, pdu_size: 5 }
  expect parse_header([1, 2, 0, 0, 0, 254, 9])?.pdu_size == 253
  expect parse_header([1, 2, 0, 1, 0, 6, 9]) is none
  expect parse_header([1, 2, 0, 0, 0, each(0, 1, 255), 9]) is none
}

test "registers are read and written as in the standard's examples" {
  expect parse_request(3, [0, 0x6b, 0, 3]) == :read_holding_registers(Span { start: 107, count: 3 })
  expect registers_reply(3, [555, 0, 100]) == [3, 6, 2, 0x2b, 0, 0, 0, 0x64]
  expect parse_request(6, [0, 1, 0, 3]) == :write_registers(1, [3])
  expect parse_request(16, [0, 1, 0, 2, 4, 0, 10, 1, 2]) == :write_registers(1, [10, 0x102])
  expect write_reply(16, [0, 1, 0, 2, 4, 0, 10, 1, 2]) == [16, 0, 1, 0, 2]
}

test "a request with a wrong count or size is an illegal value" {
  expect parse_request(3, [0, 0, 0, each(0, 126)]) fails :illegal_value
  expect parse_request(each(3, 6, 16), [0, 0, 0]) fails :illegal_value
  expect parse_request(each(3, 6, 16), [0, 0, 0, 1, 2]) fails :illegal_value
  expect parse_request(16, [0, 0, 0, 1, 3, 0, 0]) fails :illegal_value
  expect parse_request(16, [0, 0, 0, 1, 2, 0, 0, 0]) fails :illegal_value
}

expect parse_request(43, []) fails :illegal_function

test "bits are packed lowest first" {
  expect parse_request(2, [0, 0xc4, 0, 10]) == :read_discrete_inputs(Span { start: 196, count: 10 })
  expect bits_reply(2, [0, 0, 1, 1, 0, 1, 0, 1, 1, 1].map(bit => bit == 1)) == [2, 2, 0xac, 3]
  expect parse_request(2, [0, 0, 0x07, 0xd1]) fails :illegal_value
}

test "coils are written as in the standard's examples" {
  expect parse_request(5, [0, 0xac, 0xff, 0]) == :write_coils(172, [true])
  expect parse_request(5, [0, 0xac, 0, 0]) == :write_coils(172, [false])
  expect parse_request(5, [0, 0xac, 0, 1]) fails :illegal_value
  values = [1, 0, 1, 1, 0, 0, 1, 1, 1, 0].map(bit => bit == 1)
  expect parse_request(15, [0, 0x13, 0, 10, 2, 0xcd, 1]) == :write_coils(19, values)
  expect parse_request(15, [0, 0x13, 0, 10, 1, 0xcd]) fails :illegal_value
}

test "a write may have as many values as the standard allows, and no more" {
  (function, most, bits_each) = each((15, 1968, 1), (16, 123, 16))
  count = each(most, most + 1)
  size = (count * bits_each).ceil_div(8)
  body = concat([[0, 0], u16(count).be_bytes(), [u8(size)], List.filled(size, u8(0))])
  if count == most {
    expect parse_request(u8(function), body) succeeds
  } else {
    expect parse_request(u8(function), body) fails :illegal_value
  }
}
