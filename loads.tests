// That's two blocks, and part of a third.
const words = 130

type Address = u32 where it < words
type Change = add(Address) | clear

test "a set of loads holds just what was added since it was cleared" (changes: List<Change>) {
  var loads = Loads.new(words), expected = List<u32>()
  for change in changes {
    match change {
      :add(address) => {
        loads.add(address)
        expected.push(address)
      }
      :clear => {
        loads.clear()
        expected.clear()
      }
    }

    for address in 0..words { expect loads.has(u32(address)) == expected.has(u32(address)) }
  }
}
