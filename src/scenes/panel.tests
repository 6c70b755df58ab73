// Compares the server's coils with a plain model, which shares nothing with the code.
import server/scenarios
import ../main { with_server }
import ./client { ask, coils, holding, pdu, set_coil, set_heat }

// A write to one chiller's coils, which may run past the last of them.
type UpToThree = Int where 0 <= it <= 3
type CoilValues = List<Bool> where 1 <= it.size <= 4
data CoilWrite { id: UpToThree, first: UpToThree, values: CoilValues }
type Action = write(CoilWrite) | mains(Bool) | heat(UpToThree)
type Actions = List<Action> where it.size <= 12

// The switches of a plant in which no time passes, so that nothing runs or rests.
data Panel { heat: Int = 1800, has_power: Bool = true, coils: [[Bool; 4]; 4] = [[false; 4]; 4] }

// Returns the exception's code, if the write is refused.
fn Panel.write(edit self, write: CoilWrite) -> u8? {
  if write.first + write.values.size > 4 { return 2 }
  var next = @coils
  for i, is_on in write.values { next[write.id][write.first + i] = is_on }
  usable = [0, 1, 2, 3].filter(id => @has_power and not next[id].has(true))
  is_leaving = next[write.id][3] and not @coils[write.id][3]
  if is_leaving and usable.sum(id => [2000, 1400, 1000, 500][id]) < @heat { return 4 }
  @coils = next
  none
}

fn packed(bits: [Bool]) -> u8 {
  var byte: u8 = 0
  for i, is_set in bits {
    if is_set { byte |= 1 << i }
  }

  byte
}

fn compare_with_panel(actions: [Action]) {
  var panel = Panel {}
  for action in actions {
    match action {
      :write(write) => {
        echo = pdu(15, [u16(100 * (write.id + 1) + write.first), u16(write.values.size)])
        refusal = panel.write(write)
        expect ask(echo + [1, packed(write.values)])
          == if refusal is some(code) { [0x8f, code] } else { echo }
      }
      :mains(is_on) => {
        panel.has_power = is_on
        set_coil(0, is_on)
      }
      :heat(level) => {
        panel.heat = [0, 1500, 2900, 3900][level]
        set_heat(u16(panel.heat))
      }
    }

    expect coils(0, 1) == packed([panel.has_power]) and holding(0) == panel.heat
    for id, block in panel.coils { expect coils(u16(100 * (id + 1)), 4) == packed(block) }
  }
}

test "the server agrees with a plain panel of switches" (actions: Actions) with scenarios {
  with_server(() => compare_with_panel(actions))
}

test "every run of a chiller's coils can be set and cleared in one write" with scenarios {
  var actions = List<Action>()
  for first in 0..4 {
    for count in 1..=4 - first {
      for is_on in [true, false] {
        actions.push(:write(CoilWrite { id: 2, first, values: List.filled(count, is_on) }))
      }
    }
  }

  with_server(() => compare_with_panel(actions))
}
