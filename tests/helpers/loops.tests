// Builds and reads the `Loop` of a verdict.

import witness { Loop, Place, Register }
import /samples/jobs { passes_until_flag }

pub fn loop_of(period: Int, registers: [Register] = [], addresses: [u32] = []) -> Loop {
  Loop { period, registers_set_aside: copy registers, addresses_set_aside: copy addresses }
}

// Each place that's listed, and the number of bits that it keeps, which is 0 if it's set aside
// whole. The lists have to be in order, with nothing in them twice.
pub fn kept_bits(found: Loop) -> Map<Place, Int> {
  all = found.registers_set_aside.map(index => (Place.register(index), 0))
    + found.addresses_set_aside.map(address => (Place.address(address), 0))
    + found.set_aside_in_part.map(partly => (partly.place, Int(partly.kept_bits)))
  kept = Map.of_pairs(all)
  expect found.registers_set_aside.is_sorted() and found.addresses_set_aside.is_sorted()
  expect found.set_aside_in_part.map(partly => cell_of(partly.place)).is_sorted()
  expect kept.size == all.size
  kept
}

// The model's number for that place.
pub fn cell_of(place: Place) -> Int {
  match place {
    :register(index) => index
    :address(address) => 16 + Int(address)
  }
}

// A job that the tests of writes share, and its loop, which is found at step 52,771.
pub const passes = passes_until_flag(10_000)
pub const one_pass = loop_of(20_004, [2])
