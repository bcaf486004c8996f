// Makes up jobs that rotate a table and test its entries.

import random { Rng }
import witness
import /samples/jobs { rotation }
import ./model { Model }

// Each tests the entry in r1, and may keep a count or a log in the two words after the table.
const entry_tests: List<Text> = [
  "beq r1, -1, 99",
  "and r4, r1, 0xf00\nbeq r4, 1, 99",
  "set r7, 0xfff\nand r4, r1, r7\nbeq r4, -1, 99",
  "shr r4, r1, 11\nand r4, r4, 1\nbeq r4, 2, 99",
  "xor r6, r6, r1\nbeq r6, -1, 99",
  "load r4, [1]\nadd r4, r4, r1\nbeq r4, -1, 99",
  "beq r1, 0, tick\nload r6, [end]\nadd r6, r6, 1\nstore r6, [end]\nstore r5, [log]",
]

fn backward_rotation(slots: Int) -> Text {
  """
    tick: load r1, [{slots - 1}]
          set r2, {slots - 1}
    move: load r3, [r2 - 1]
          store r3, [r2]
          sub r2, r2, 1
          bne r2, 0, move
          store r1, [0]
    """
}

// Most of these look much the same after a few ticks, which is what leads to false matches.
fn any_table(edit rng: Rng, slots: Size) -> List<u32> {
  (kind, odd_one, turn) = (rng.below(8), rng.below(slots), rng.below(slots))
  (spacing, unit) = (2 + rng.below(7), [1, 256][rng.below(2)])
  List.filled_by(slots, slot => {
    at = (slot + turn) % slots
    u32(
      unit * match kind {
        0 => Int(at == odd_one)
        1 => Int(at <= odd_one)
        2 => Int(at == odd_one or at % spacing == 0)
        3 => Int(at == odd_one or (at > odd_one and (at - odd_one) % 2 == 1))
        4 => (at + 1).trailing_zeros()
        5 => Int(at.count_ones() == 1)
        6 => if rng.below(slots) < 4 { rng.below(4) } else { 0 }
        else => rng.below(16)
      }
    )
  })
}

pub fn any_rotating_model(edit rng: Rng, most_slots: Int) -> Model {
  slots = 2 + rng.below(most_slots - 1)
  count = if rng.chance(0.5) { "add r5, r5, 1" } else { "" }
  turn = if rng.chance(0.5) { rotation(slots) } else { backward_rotation(slots) }
  entry_test =
    entry_tests[rng.below(entry_tests.size)].replace("end", "{slots}").replace("log", "{slots + 1}")
  var memory = any_table(edit rng, slots)
  memory.grow_by(2, 0)
  Model { program: witness.assemble("{turn}\n{count}\n{entry_test}\njump tick"), memory }
}
