// What a replay knows of a value: how many of its low bits are the same on every lap, and which
// changed cell is to blame for the rest.
//
// README.md's table goes backward, from the bits of a result to the bits that they were made from.
// This goes forward, so that a replay needs no record of its steps.

part proofs/mark

import ./bits { Bits, all_bits, common_bits, low_mask }
import ./control { counted_in_left, counted_in_right }
import ./machine { Operation }

// A shift uses this many bits of its count.
const count_bits = 5

// There's one of these for each word of memory, so it has to stay small.
pub type Mark {
  // The lower this is, the more of the value may change. Up to 31, it's the bits that are kept.
  pub readonly rank: u8,
  // A changed cell that the other bits come from. There may be more, but one can refute a repeat.
  pub readonly origin: u32 = 0,
  // Up to this many of those bits, from the lowest, each need one more of the origin's changed
  // bits. So a single refutation can tell the search to watch them all.
  pub readonly span: Bits = 0,
}
  claim @rank >= all_bits or 1 <= @span <= all_bits - @rank

// The value is made from something that changes, but only from bits of it that don't.
pub const masked = Mark { rank: all_bits }

// The value isn't made from anything that changes.
pub const steady = Mark { rank: all_bits + 1 }

// The mark of a cell that's set aside apart from that many bits, and is its own origin.
pub fn Mark.keeping(kept: Bits, cell: u32) -> Mark {
  require kept < all_bits

  Mark { rank: kept, origin: cell, span: all_bits - kept }
}

pub fn Mark.of_change(cell: u32, before: u32, after: u32) -> Mark {
  if before == after { steady } else { Mark.keeping(common_bits(before, after), cell) }
}

// How many low bits are the same on every lap.
pub inline fn Mark.kept(self) -> Bits { min(@rank, all_bits) }

pub inline fn Mark.varies(self) -> Bool { @rank < all_bits }
pub inline fn Mark.is_steady(self) -> Bool { @rank > all_bits }

pub inline fn lower(first: Mark, second: Mark) -> Mark {
  if second.rank < first.rank { second } else { first }
}

// The mark of an operation's result, given those of its operands. `x` is the right one's value.
pub inline fn result_mark(operation: Operation, left: Mark, right: Mark, x: u32) -> Mark {
  claim never panics
  claim result.is_steady() == (left.is_steady() and right.is_steady())

  lowest = lower(left, right)
  if not lowest.varies() { return lowest }

  match operation {
    :add | :sub | :mul | :bit_or | :bit_xor => lowest
    :bit_and => after_and(left, right, x)
    :shl | :shr if right.rank < count_bits => right.moved_to(0, count_bits - right.rank)
    :shl => left.moved_to(left.kept() + Int(x & 31))
    :shr => left.shifted_down(x & 31)
    :div | :rem if right.varies() => right.moved_to(0)
    :div if x.is_power_of_two() => left.shifted_down(x.trailing_zeros())
    :rem if x.is_power_of_two() => left.moved_to(left.kept(), x.trailing_zeros())
    :div | :rem => left.moved_to(0)
  }
}

fn after_and(left: Mark, right: Mark, x: u32) -> Mark {
  claim never panics

  // These are the ones that x has on every lap, and that let a varying bit through.
  ones = x & low_mask(right.kept()) & ~low_mask(left.kept())
  if ones == 0 { return lower(right, masked) }

  // The span ends with the lowest run of them, which is where this sum carries to.
  first = ones.trailing_zeros()
  left.moved_to(first, (ones +% (u32(1) << first)).trailing_zeros())
}

fn Mark.shifted_down(self, places: Int) -> Mark {
  require places >= 0

  @moved_to(max(@kept() - places, 0))
}

// The bits that vary now begin at `first`, and their span is cut off at `end`.
fn Mark.moved_to(self, first: Int, end: Int = all_bits) -> Mark {
  require first >= 0, end <= all_bits

  if not @varies() or first >= end { return masked }
  Mark { rank: u8(first), origin: @origin, span: u8(min(@span, end - first)) }
}

// How finely a replay's marks are read: bit by bit, or with any cell that isn't steady set aside
// whole.
pub type Grain = by_bit | by_cell

pub fn Grain.bits_to_keep(self, mark: Mark) -> Bits {
  if self == :by_cell and not mark.is_steady() { 0 } else { mark.kept() }
}
