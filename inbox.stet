// The bytes that a job has been fed, and hasn't read yet.
//
// They're kept in blocks, since one long queue would have to move them all whenever it grew.

const block_size = 1 << 16

pub type Inbox {
  // The block that's being read is kept apart, since a job may read a byte every few steps.
  front: List<u8> = [],
  position: Size = 0,
  later: Deque<List<u8>> = Deque(),
}
  claim @position < @front.size or (@position == 0 and @front.is_empty() and @later.is_empty())
  claim @front.size <= block_size
  claim every block in @later.items() { 1 <= block.size <= block_size }

pub fn Inbox.new() -> Inbox {
  claim result.items().is_empty()

  Inbox {}
}

pub fn Inbox.is_empty(self) -> Bool {
  claim result == @items().is_empty()

  @front.is_empty()
}

pub fn Inbox.extend(edit self, bytes: [u8]) {
  claim @items() == (old self).items() + bytes

  var done = @fill_last_block(bytes)
  while done < bytes.size {
    // The bytes so far are queued, in order.
    invariant @items() == (old self).items() + bytes[..done]
    decreases bytes.size - done

    block = bytes[done..].first_items(block_size)
    @later.push_back(copy block)
    done += block.size
  }
}

// Returns how many of the bytes it had room for.
fn Inbox.fill_last_block(edit self, bytes: [u8]) -> Size {
  claim result <= bytes.size and (result == bytes.size or not @front.is_empty())
  claim @items() == (old self).items() + bytes[..result]

  edit block = @later.last() else @front
  taken = bytes.first_items(block_size - block.size)
  block.extend(taken)
  taken.size
}

// Takes out the byte that has been there longest.
pub inline fn Inbox.pop(edit self) -> u8? {
  claim never panics
  claim result == (old self).items().first()
  claim @items() == (old self).items()[Int(result is not none)..]

  byte = try @front.get(@position)
  @position += 1
  if @position == @front.size {
    move_up(edit @front, edit @later)
    @position = 0
  }

  byte
}

fn move_up(edit front: List<u8>, edit later: Deque<List<u8>>) {
  proof first_comes_first(later.items())
  if later.pop_front() is some(next) { front = next } else { front.clear() }
}

// The claims are written in terms of these definitions, which are never compiled.

pub spec fn Inbox.items(self) -> [u8] { @front[@position..] + joined(@later.items()) }

spec fn joined(blocks: [List<u8>]) -> [u8] {
  last = blocks.last() else return []
  joined(blocks[..blocks.size - 1]) + last
}

proof fn first_comes_first(blocks: [List<u8>]) {
  claim if blocks.first() is some(first) { joined(blocks) == first + joined(blocks[1..]) }

  if blocks.size > 1 { first_comes_first(blocks[..blocks.size - 1]) }
}
