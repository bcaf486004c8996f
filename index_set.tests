type Index = u32 where it < 6
type Change = add(Index) | clear

test "an index set holds what was added since it was cleared, once each" (changes: List<Change>) {
  var set = IndexSet.new(6), expected = List<u32>()
  for change in changes {
    match change {
      :add(index) => {
        set.add(index)
        expected.push_unique(index)
      }
      :clear => {
        set.clear()
        expected.clear()
      }
    }

    expect set.members == expected
    expect set.flags == List.filled_by(6, index => expected.has(u32(index)))
  }
}

test "an index set reads the items at its indexes, in the order that they were added" {
  var set = IndexSet.new(4)
  set.add(3)
  set.add(1)
  expect set.items_of([5, 6, 7, 8]) == [8, 6]
}
