// What is installed in the plant. Heat and cooling are in kW throughout, and times are in simulated
// seconds.

pub const chiller_count = 4

// A chiller's position, from 0.
pub type ChillerId = Int where 0 <= it < chiller_count

pub type Seconds = u16

// A chiller's capacity grows from its minimum load over `loading_time`, after its compressor
// starts.
pub table Model | capacity: u16 | min_load: u16 | loading_time: Seconds | rest_time: Seconds {
  centrifugal   | 2000          | 600           | 180                   | 900
  magnetic      | 1400          | 280           | 60                    | 300
  screw         | 1000          | 250           | 120                   | 600
  scroll        | 500           | 50            | 30                    | 180
}

pub fn model_of(id: ChillerId) -> Model { Model.all[id] }
