// Why going forward with marks gives the same answers as going backward by the table.

part of mark

// The bits that a result keeps are only made from bits that are kept.
pub proof fn keeps_no_more(operation: Operation, left: Mark, right: Mark, x: u32) {
  spec kept = result_mark(operation, left, right, x).kept()
  claim kept == 0 or counted_in_left(operation, x, kept) <= left.kept()
  claim kept == 0 or counted_in_right(operation, kept) <= right.kept()

  if operation == :bit_and and lower(left, right).varies() { and_keeps_no_more(left, right, x) }
}

proof fn and_keeps_no_more(left: Mark, right: Mark, x: u32) {
  spec kept = after_and(left, right, x).kept()
  claim kept <= right.kept() and (x & low_mask(kept)).bit_width() <= left.kept()

  ones = x & low_mask(right.kept()) & ~low_mask(left.kept())
  if ones != 0 { run_is_not_empty(ones) }
  ones_below(x, left.kept(), right.kept(), kept)
}

proof fn run_is_not_empty(ones: u32) {
  require ones != 0
  claim ones.trailing_zeros() < (ones +% (u32(1) << ones.trailing_zeros())).trailing_zeros()
}

// Below the first one that lets a varying bit through, x only has ones where the bits are kept.
proof fn ones_below(x: u32, left: Bits, right: Bits, k: Bits) {
  spec ones = x & low_mask(right) & ~low_mask(left)
  claim if ones != 0 { left <= ones.trailing_zeros() < right }
  claim if k <= right and (ones == 0 or k <= ones.trailing_zeros()) {
    (x & low_mask(k)).bit_width() <= left
  }
}

// Each one in the lowest run is also in y, and lets one more bit through.
proof fn run_of_ones(x: u32, y: u32, left: Bits, right: Bits, k: Bits) {
  spec ones = x & low_mask(right) & ~low_mask(left)

  require (x ^ y) & low_mask(right) == 0, ones != 0
  require ones.trailing_zeros() < k <= (ones +% (u32(1) << ones.trailing_zeros())).trailing_zeros()

  claim left <= ones.trailing_zeros() and (y & low_mask(k)).bit_width() == k

  ones_below(x, left, right, k)
  run_has_bit(ones, k)
  top_bit_gives_width(ones, y, k)
}

proof fn run_has_bit(ones: u32, k: Bits) {
  require ones != 0
  require ones.trailing_zeros() < k <= (ones +% (u32(1) << ones.trailing_zeros())).trailing_zeros()
  claim (ones >> (k - 1)) & 1 == 1
}

proof fn top_bit_gives_width(ones: u32, y: u32, k: Bits) {
  require k >= 1, (ones >> (k - 1)) & 1 == 1, ones & ~y == 0
  claim (y & low_mask(k)).bit_width() == k
}

// Whether a result that varies has its right operand's origin.
pub spec fn blames_right(operation: Operation, left: Mark, right: Mark, x: u32) -> Bool {
  opaque

  match operation {
    :add | :sub | :mul | :bit_or | :bit_xor => right.rank < left.rank
    :bit_and => x & low_mask(right.kept()) & ~low_mask(left.kept()) == 0
    :shl | :shr => right.rank < count_bits
    :div | :rem => right.varies()
  }
}

// If some bits of a result's span count, so do as many of the span that it came from. That holds
// on any lap, in which x may be y.
pub proof fn blame_is_fair(
  operation: Operation,
  left: Mark,
  right: Mark,
  x: u32,
  y: u32,
  bits: Int,
) {
  spec made = result_mark(operation, left, right, x)

  require made.varies(), 1 <= bits <= made.span, (x ^ y) & low_mask(right.kept()) == 0

  spec is_right = blames_right(operation, left, right, x)
  spec source = if is_right { right } else { left }
  spec k = u8(made.kept() + bits)
  claim source.varies() and source.origin == made.origin and bits <= source.span
  claim source.kept() + bits
    <= if is_right { counted_in_right(operation, k) } else { counted_in_left(operation, y, k) }

  match operation {
    :bit_and => if not is_right { run_of_ones(x, y, left.kept(), right.kept(), k) }
    :shl | :shr => prove is_right or x & 31 == y & 31
    :div | :rem => prove is_right or x == y
    else => {}
  }
}
