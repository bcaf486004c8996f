// The bytes that a job has been fed, and hasn't read yet.
//
// They're kept in blocks, since one long queue would have to move them all whenever it grew.

const block_size = 1 << 16

// The block that's being read is kept apart, since a job may read a byte every few steps.
pub type Inbox { front: Deque<u8> = Deque(), later: Deque<Deque<u8>> = Deque() }
  claim every block in @later.items() { not block.is_empty() }
  claim @later.is_empty() or not @front.is_empty()

pub fn Inbox.new() -> Inbox {
  claim result.items().is_empty()

  Inbox {}
}

pub fn Inbox.is_empty(self) -> Bool {
  claim result == @items().is_empty()

  @front.is_empty()
}

pub inline fn Inbox.push(edit self, byte: u8) {
  claim @items() == (old self).items() + [byte]

  if @later.is_empty() and @front.size < block_size {
    @front.push_back(byte)
  } else if edit @later.last() is some(block) and block.size < block_size {
    block.push_back(byte)
  } else {
    @later.push_back(Deque.of([byte]))
  }
}

// Takes out the byte that has been there longest.
pub inline fn Inbox.pop(edit self) -> u8? {
  claim never panics
  claim result == (old self).items().first()
  claim @items() == (old self).items()[Int(result is not none)..]

  byte = @front.pop_front()
  if @front.is_empty() { move_up(edit @front, edit @later) }
  byte
}

fn move_up(edit front: Deque<u8>, edit later: Deque<Deque<u8>>) {
  proof first_comes_first(later.items())
  if later.pop_front() is some(next) { front = next }
}

// The claims are written in terms of these definitions, which are never compiled.

pub spec fn Inbox.items(self) -> [u8] { @front.items() + joined(@later.items()) }

spec fn joined(blocks: [Deque<u8>]) -> [u8] {
  last = blocks.last() else return []
  joined(blocks[..blocks.size - 1]) + last.items()
}

proof fn first_comes_first(blocks: [Deque<u8>]) {
  claim if blocks.first() is some(first) { joined(blocks) == first.items() + joined(blocks[1..]) }

  if blocks.size > 1 { first_comes_first(blocks[..blocks.size - 1]) }
}
