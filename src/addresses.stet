// How coils, discrete inputs and input registers are laid out: the plant's begin at address 0, and
// each chiller's at 100 times its number.
import ./equipment { ChillerId }
import ./modbus { Exception }

const block_size = 100

pub fn is_for_plant(address: Int) -> Bool { address < block_size }

pub fn chiller_at(address: Int) -> ChillerId fails Exception {
  ChillerId.of(address / block_size - 1) else fail Exception.illegal_address
}

// `fields` lists one block's values in the order of their addresses.
pub fn field_at<T: Plain>(fields: [T], address: Int) -> T fails Exception {
  fields.get(address % block_size) else fail Exception.illegal_address
}
