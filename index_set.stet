// A set of indexes into a long list. Once it's made, it only takes time for the indexes in it.

pub type IndexSet {
  // Whether each index is in the set.
  pub readonly flags: List<Bool>,
  pub readonly members: List<u32> = [],
}
  claim every index in @members { index < @flags.size and @flags[index] }
  claim every index in 0..@flags.size {
    if @flags[index] {
      any member in @members { member == index }
    }
  }
  claim every j in 0..@members.size {
    every i in 0..j { @members[i] != @members[j] }
  }

// An empty set, for the indexes of a list of that size.
pub fn IndexSet.new(size: Size) -> IndexSet { IndexSet { flags: List.filled(size, false) } }

pub inline fn IndexSet.add(edit self, index: u32) {
  require index < @flags.size
  claim @flags == (old @flags).with_item_at(index, true)
  claim @members == if (old @flags)[index] { old @members } else { old @members + [index] }

  if @flags[index] { return }
  @flags[index] = true
  @members.push(index)
}

pub fn IndexSet.clear(edit self) {
  claim @members.is_empty() and @flags.size == old @flags.size
  claim every flag in @flags { not flag }

  for index in @members { @flags[index] = false }
  @members.clear()
}

// The items at its indexes, in the order of `members`.
pub fn IndexSet.items_of<T: Plain + Equal>(self, items: [T]) -> List<T> {
  require items.size == @flags.size
  claim result.size == @members.size
  claim every at, index in @members { result[at] == items[index] }

  @members.map(index => items[index])
}

pub spec fn IndexSet.includes(self, other: IndexSet) -> Bool {
  @flags.size == other.flags.size and every index, flag in other.flags { not flag or @flags[index] }
}
