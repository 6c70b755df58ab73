// What is installed in the plant. Heat and cooling are in kW throughout, and times are in simulated
// seconds.

pub const chiller_count = 4

// A chiller's position, from 0.
pub type ChillerId = Int where 0 <= it < chiller_count

pub type Seconds = u16

// How long a chiller is held once its compressor has started.
pub type LeastRunTime = Seconds where it <= 3600

// After its compressor starts, what a chiller can make grows from `min_load` to `capacity` over
// `loading_time`. It has two pumps, and each draws `pump_kw`.
pub table Model | capacity: u16 | min_load: u16 | loading_time: Seconds | rest_time: Seconds
    | pump_kw: u8 | curve: Curve {
  centrifugal | 2000 | 600 | 180 | 900 | 20 | :best_near_full
  magnetic    | 1400 | 280 | 60  | 300 | 15 | :best_at_part_load
  screw       | 1000 | 250 | 120 | 600 | 9  | :middling
  scroll      | 500  | 50  | 30  | 180 | 5  | :flat
}

pub fn model_of(id: ChillerId) -> Model { Model.all[id] }

// An efficiency curve. At a fraction x of its capacity, a compressor draws
// `fixed + linear * x + square * x^2` thousandths of `full_kw`. That's with condenser water at 30
// C, and each degree more or less changes it by `per_degree` thousandths.
pub table Curve     | full_kw: u16 | fixed: u16 | linear: u16 | square: u16 | per_degree: u8 {
  best_near_full    | 310          | 180        | 330         | 490         | 22
  best_at_part_load | 240          | 70         | 280         | 650         | 32
  middling          | 175          | 160        | 540         | 300         | 20
  flat              | 105          | 40         | 860         | 100         | 16
}

// A tower's capacity is the cooling whose heat it can reject, compressors' heat included.
pub table Tower | capacity: u16 | fan_kw: u8 {
  large         | 2500          | 30
  medium        | 1600          | 18
  small         | 900           | 8
}

// A combination of chillers, with a bit for each.
pub data Lineup { bits: u8 = 0 } where bits < lineup_count

pub const lineup_count: u8 = 1 << chiller_count

pub fn Lineup.of(is_member: fn(ChillerId) -> Bool) -> Lineup {
  var bits: u8 = 0
  for id in 0..chiller_count {
    if is_member(id) { bits |= 1 << id }
  }

  Lineup { bits }
}

pub fn Lineup.has(self, id: ChillerId) -> Bool { ((@bits >> id) & 1) == 1 }

pub fn Lineup.capacity(self) -> Int {
  claim result
    == range_list(0, chiller_count).sum(id => if @has(id) { Int(model_of(id).capacity) } else { 0 })

  var total = 0
  for id in 0..chiller_count {
    if @has(id) { total += model_of(id).capacity }
  }

  total
}

pub fn Lineup.includes(self, other: Lineup) -> Bool {
  claim result == every id: ChillerId { @has(id) or not other.has(id) }

  (@bits & other.bits) == other.bits
}

// A combination of towers, with a bit for each.
pub data Towers { bits: u8 = 0 } where bits <= all_tower_bits

pub const all_tower_bits: u8 = 0b111

pub fn Towers.has(self, tower: Tower) -> Bool { ((@bits >> Int(tower)) & 1) == 1 }

pub fn Towers.capacity(self) -> Int {
  Tower.all.sum(tower => if @has(tower) { Int(tower.capacity) } else { 0 })
}

pub fn Towers.fan_kw(self) -> Int {
  Tower.all.sum(tower => if @has(tower) { Int(tower.fan_kw) } else { 0 })
}
