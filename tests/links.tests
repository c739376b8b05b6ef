import promised { Block, BlockHeap, Link, Plan, link_size }
import sim
import tasks
import ./helpers { allocate_nodes, four_block_heap, heap_of, must_allocate, narrow, wide }

fn stored_in(heap: BlockHeap<2>, holder: Block<2>, offset: Size) -> Block<2>? {
  heap.follow(Link.load(heap.bytes(holder), offset))
}

fn bytes_of(link: Link) -> [u8; link_size] {
  var bytes = [u8(0x55); link_size]
  link.store(edit bytes, 0)
  bytes
}

fn all_four(edit heap: BlockHeap<2>) -> List<Block<2>> {
  [narrow, narrow, wide, wide].map(class => must_allocate(edit heap, class))
}

test "a stored link never reaches the next owner's block, however often its memory is reused" {
  var heap = four_block_heap()
  a = must_allocate(edit heap, narrow)
  _ = must_allocate(edit heap, narrow)
  c = must_allocate(edit heap, wide)
  a.link().store(edit heap.bytes(c), 3)
  expect stored_in(heap, c, 3) == a
  heap.free(a)
  expect stored_in(heap, c, 3) is none

  var ticket = heap.reserve(Plan.block(narrow))
  d = heap.draw(edit ticket, narrow)
  heap.close(take ticket)
  expect d.index == a.index and stored_in(heap, c, 3) is none
  expect heap.follow(d.link()) == d and heap.block_at(narrow, a.index) == d

  heap.free(d)
  expect stored_in(heap, c, 3) is none and heap.follow(d.link()) is none
  for _ in 0..70_000 {
    next = must_allocate(edit heap, narrow)
    next.link().store(edit heap.bytes(c), 32)
    expect next.index == a.index and stored_in(heap, c, 32) == next
    expect stored_in(heap, c, 3) is none and heap.follow(d.link()) is none
    heap.free(next)
    expect stored_in(heap, c, 3) is none and heap.follow(d.link()) is none
  }
}

test "zeros, 255s and bytes that nobody has written lead nowhere" {
  var heap = four_block_heap()
  blocks = all_four(edit heap)
  expect heap.follow(Link.load([0; link_size], 0)) is none
  expect heap.follow(Link.load([255; link_size], 0)) is none
  expect stored_in(heap, blocks[each(2, 3)], each(0..=48)) is none
}

test "a key and its value don't pass for a link" {
  set_time_limit(120s)
  var heap = heap_of(1000), bytes = [u8(0); link_size]
  _ = allocate_nodes(edit heap, 1000)
  for a in 0..1000 {
    for b in 0..1000 {
      bytes.store_le64(0, u64(a))
      bytes.store_le64(8, u64(b))
      as_two = heap.follow(Link.load(bytes, 0))

      // These are the 32-bit numbers 0, a, b and 0.
      bytes.store_le32(0, 0)
      bytes.store_le32(4, u32(a))
      as_four = heap.follow(Link.load(bytes, 0))
      expect as_two is none and as_four is none
    }
  }
}

test "every block's link holds a number beyond a billion, and gives that block" {
  var heap = heap_of(1000)
  for block in allocate_nodes(edit heap, 1000) {
    block.link().store(edit heap.bytes(block), 0)
    expect stored_in(heap, block, 0) == block
    numbers = [0, 4, 8, 12].map(offset => i32.wrap(heap.bytes(block).load_le32(offset)))
    expect numbers.any(number => number < -1_000_000_000 or number > 1_000_000_000)
  }
}

test "the link to nothing is all zeros, and leads nowhere in a new heap or a full one" {
  var heap = four_block_heap()
  expect bytes_of(Link.nothing()) == [0; link_size]
  expect heap.follow(Link.nothing()) is none
  _ = all_four(edit heap)
  expect heap.follow(Link.nothing()) is none
}

test "a link is stored as its marked class, its index and its generation" {
  var heap = four_block_heap()
  _ = must_allocate(edit heap, wide)
  second = must_allocate(edit heap, wide)
  expect bytes_of(second.link()) == [1, 0, 55, 158, 1, 0, 0, 0, 3, 0, 0, 0, 0, 0, 0, 0]
}

test "each block has a link of its own" {
  var heap = four_block_heap()
  blocks = all_four(edit heap)
  expect Set.of(blocks.map(block => bytes_of(block.link()))).size == 4
  for block in blocks { expect heap.follow(block.link()) == block }
}

test "a link still works after it's copied, and its first holder is freed" {
  var heap = four_block_heap()
  a = must_allocate(edit heap, narrow)
  c = must_allocate(edit heap, wide)
  e = must_allocate(edit heap, wide)
  a.link().store(edit heap.bytes(c), 40)
  heap.copy_bytes(c, 40, e, 0, 24)
  heap.free(c)
  expect stored_in(heap, e, 0) == a
}

test "a link can be stored at any offset, and takes just its own 16 bytes" {
  var heap = four_block_heap()
  c = must_allocate(edit heap, wide)
  offset = each(0..=48)
  heap.bytes(c).fill(7)
  c.link().store(edit heap.bytes(c), offset)
  expect link_size == 16 and stored_in(heap, c, offset) == c
  expect heap.bytes(c)[..offset].all(byte => byte == 7)
  expect heap.bytes(c)[offset + 16..].all(byte => byte == 7)
}

// A link with one byte changed may be another block's, or name a class or index that isn't there.
test "bytes that are nearly a link give a block only if they're exactly its link" {
  var heap = four_block_heap()
  blocks = all_four(edit heap)
  heap.free(blocks[1])
  in_use = [blocks[0], blocks[2], blocks[3]]
  var bytes = bytes_of(blocks[each(0..4)].link())
  at = each(0..link_size)
  for byte in 0..256 {
    bytes[at] = u8(byte)
    expected = in_use.filter(block => bytes_of(block.link()) == bytes)
    expect heap.follow(Link.load(bytes, 0)) == expected.first()
  }
}

test "storing or reading a link that doesn't fit panics" {
  sim.allow_panics(1)
  (class, offset) = each((narrow, 0), (wide, 49), (wide, 64), (wide, 1 << 56))
  is_store = each(true, false)
  expect tasks.isolated(() => {
    var heap = four_block_heap()
    holder = must_allocate(edit heap, class)
    if is_store {
      holder.link().store(edit heap.bytes(holder), offset)
    } else {
      _ = Link.load(heap.bytes(holder), offset)
    }
  }) fails tasks.StopReport { reason: :panic, .. }
}
