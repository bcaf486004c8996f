test "a cell that keeps some bits goes in the third list, and in no other" {
  cells: List<(u32, Bits)> = [(1, 10), (2, 0), (15, 31), (16, 1), (17, 0)]
  set_aside = cells.map(((cell, kept)) => SetAsideCell { cell, kept })
  expect describe(Lap { period: 5, set_aside, reads_input: false }) == Loop {
    period: 5,
    registers_set_aside: [2],
    addresses_set_aside: [1],
    set_aside_in_part: [
      PartlySetAside { place: :register(1), kept_bits: 10 },
      PartlySetAside { place: :register(15), kept_bits: 31 },
      PartlySetAside { place: :address(0), kept_bits: 1 },
    ],
  }
}
