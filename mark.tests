// A counter in r1 that keeps 8 bits.
const counter = Mark.keeping(8, 1)

fn kept_and_span(mark: Mark) -> (Int, Int) { (mark.kept(), mark.span) }

fn of_counter(operation: Operation, x: u32) -> (Int, Int) {
  kept_and_span(result_mark(operation, counter, steady, x))
}

test "a changed cell keeps the bits below the lowest one that changed" {
  expect Mark.of_change(1, 0x155, 0x455) == counter
  expect Mark.of_change(1, 0, 0x8000_0000).kept() == 31
  expect Mark.of_change(1, 7, 7) == steady
}

test "most operations keep what both operands keep, even a multiplication by zero" {
  operation = each(Operation.add, :sub, :mul, :bit_or, :bit_xor)
  expect result_mark(operation, counter, Mark.keeping(9, 2), 0) == counter
  expect result_mark(operation, steady, counter, 0) == counter
}

test "`and` keeps the bits up to the first varying one that its mask lets through" {
  expect of_counter(:bit_and, 0x3ff) == (8, 2)
  expect of_counter(:bit_and, 0xb0ff) == (12, 2)
  expect result_mark(:bit_and, counter, steady, 0xff) == masked
  expect result_mark(:bit_and, steady, counter, 0) == counter
}

test "a shift moves the bits that vary" {
  expect of_counter(:shl, 4) == (12, 20) and of_counter(:shl, 32 + 23) == (31, 1)
  expect result_mark(:shl, counter, steady, 24) == masked
  expect of_counter(:shr, 3) == (5, 24) and of_counter(:shr, 31) == (0, 24)
}

test "only the low five bits of a shift's count matter" {
  shift = each(Operation.shl, :shr)
  expect result_mark(shift, steady, Mark.keeping(5, 1), 0) == masked
  expect kept_and_span(result_mark(shift, steady, Mark.keeping(3, 1), 0)) == (0, 2)
}

test "a division keeps bits only if it's by a power of two that doesn't vary" {
  expect of_counter(:div, 8) == (5, 24) and of_counter(:rem, 1024) == (8, 2)
  expect result_mark(:rem, counter, steady, 256) == masked

  division = each(Operation.div, :rem)
  expect of_counter(division, each<u32>(0, 3, 1000)) == (0, 24)
  expect result_mark(division, steady, counter, 256).kept() == 0
}

fn keeping(kept: Bits) -> Mark {
  if kept == all_bits { steady } else { Mark.keeping(kept, 0) }
}

test "the bits that a result keeps don't depend on those that vary" (
  operation: Operation,
  values: [u32; 4],
  left_kept: Bits,
  right_kept: Bits,
) {
  [left, any_x, left_noise, right_noise] = values
  for x in [any_x, u32(1) << (any_x & 31), low_mask(u8(any_x & 31))] {
    other = operation.apply(
      left ^ (left_noise & ~low_mask(left_kept)),
      x ^ (right_noise & ~low_mask(right_kept)),
    )

    mark = result_mark(operation, keeping(left_kept), keeping(right_kept), x)
    expect common_bits(operation.apply(left, x), other) >= mark.kept()
  }
}
