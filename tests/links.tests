import promised { Block, BlockHeap, Class, Link, Plan, SizeClass, link_size }
import sim
import tasks
import ./helpers { allocate_many, bytes_of, heap_with, medium, must_allocate, small }

fn stored_in(heap: BlockHeap<3>, holder: Block<3>, offset: Size) -> Block<3>? {
  heap.follow(Link.load(heap.bytes(holder), offset))
}

fn all_four(edit heap: BlockHeap<3>) -> List<Block<3>> {
  [small, small, medium, medium].map(class => must_allocate(edit heap, class))
}

test "a stored link never reaches the next owner's block, however often its memory is reused" {
  var heap = heap_with(2, 2)
  a = must_allocate(edit heap, small)
  _ = must_allocate(edit heap, small)
  c = must_allocate(edit heap, medium)
  a.link().store(edit heap.bytes(c), 3)
  expect stored_in(heap, c, 3) == a
  heap.free(a)
  expect stored_in(heap, c, 3) is none

  var ticket = heap.reserve(Plan.block(small))
  d = heap.draw(edit ticket, small)
  heap.close(take ticket)
  expect d.index == a.index and stored_in(heap, c, 3) is none
  expect heap.follow(d.link()) == d and heap.block_at(small, a.index) == d

  heap.free(d)
  expect stored_in(heap, c, 3) is none and heap.follow(d.link()) is none
  for _ in 0..70_000 {
    next = must_allocate(edit heap, small)
    next.link().store(edit heap.bytes(c), 32)
    expect next.index == a.index and stored_in(heap, c, 32) == next
    expect stored_in(heap, c, 3) is none and heap.follow(d.link()) is none
    heap.free(next)
    expect stored_in(heap, c, 3) is none and heap.follow(d.link()) is none
  }
}

test "zeros, 255s and bytes that nobody has written lead nowhere" {
  var heap = heap_with(2, 2)
  blocks = all_four(edit heap)
  expect heap.follow(Link.load([0; link_size], 0)) is none
  expect heap.follow(Link.load([255; link_size], 0)) is none
  expect stored_in(heap, blocks[each(2, 3)], each(0..=48)) is none
}

test "a key and its value don't pass for a link" {
  set_time_limit(120s)
  var heap = heap_with(smalls: 1000), bytes = [u8(0); link_size]
  _ = allocate_many(edit heap, small, 1000)
  for a in 0..1000 {
    for b in 0..1000 {
      bytes.store_le64(0, u64(a))
      bytes.store_le64(8, u64(b))
      as_two = heap.follow(Link.load(bytes, 0))

      // These are the 32-bit numbers 0, a, b and 0.
      bytes.store_le32(0, 0)
      bytes.store_le32(4, u32(a))
      as_four = heap.follow(Link.load(bytes, 0))
      expect as_two is none and as_four is none
    }
  }
}

test "every block's link holds a number beyond a billion, and gives that block" {
  var heap = heap_with(smalls: 1000)
  for block in allocate_many(edit heap, small, 1000) {
    bytes = bytes_of(block.link())
    expect heap.follow(Link.load(bytes, 0)) == block
    numbers = [0, 4, 8, 12].map(offset => i32.wrap(bytes.load_le32(offset)))
    expect numbers.any(number => number < -1_000_000_000 or number > 1_000_000_000)
  }
}

test "the link to nothing is all zeros, and leads nowhere in a new heap or a full one" {
  var heap = heap_with(2, 2)
  expect bytes_of(Link.nothing()) == [0; link_size]
  expect heap.follow(Link.nothing()) is none
  _ = all_four(edit heap)
  expect heap.follow(Link.nothing()) is none
}

test "a link is stored as its marked class, its index and its generation" {
  var heap = BlockHeap.new([SizeClass { block_size: 64, block_count: 2 }; 2])
  second = allocate_many(edit heap, Class<2>.at(1), 2)[1]
  expect bytes_of(second.link()) == [1, 0, 55, 158, 1, 0, 0, 0, 3, 0, 0, 0, 0, 0, 0, 0]
}

test "each block has a link of its own" {
  var heap = heap_with(2, 2)
  blocks = all_four(edit heap)
  expect Set.of(blocks.map(block => bytes_of(block.link()))).size == 4
  for block in blocks { expect heap.follow(block.link()) == block }
}

test "a link still works after it's copied, and its first holder is freed" {
  var heap = heap_with(2, 2)
  a = must_allocate(edit heap, small)
  c = must_allocate(edit heap, medium)
  e = must_allocate(edit heap, medium)
  a.link().store(edit heap.bytes(c), 40)
  heap.copy_bytes(c, 40, e, 0, 24)
  heap.free(c)
  expect stored_in(heap, e, 0) == a
}

test "a link can be stored at any offset, and takes just its own 16 bytes" {
  var heap = heap_with(2, 2)
  c = must_allocate(edit heap, medium)
  offset = each(0..=48)
  heap.bytes(c).fill(7)
  c.link().store(edit heap.bytes(c), offset)
  expect link_size == 16 and stored_in(heap, c, offset) == c
  expect heap.bytes(c)[..offset].all(byte => byte == 7)
  expect heap.bytes(c)[offset + 16..].all(byte => byte == 7)
}

// A link with one byte changed may be another block's, or name a class or index that isn't there.
test "bytes that are nearly a link give a block only if they're exactly its link" {
  var heap = heap_with(2, 2)
  blocks = all_four(edit heap)
  heap.free(blocks[1])
  in_use = [blocks[0], blocks[2], blocks[3]]
  var bytes = bytes_of(blocks[each(0..4)].link())
  at = each(0..link_size)
  for byte in 0..256 {
    bytes[at] = u8(byte)
    expected = in_use.filter(block => bytes_of(block.link()) == bytes)
    expect heap.follow(Link.load(bytes, 0)) == expected.first()
  }
}

test "storing or reading a link that doesn't fit panics" {
  sim.allow_panics(1)
  (class, offset) = each((small, 0), (medium, 49), (medium, 64), (medium, 1 << 56))
  is_store = each(true, false)
  expect tasks.isolated(() => {
    var heap = heap_with(2, 2)
    holder = must_allocate(edit heap, class)
    if is_store {
      holder.link().store(edit heap.bytes(holder), offset)
    } else {
      _ = Link.load(heap.bytes(holder), offset)
    }
  }) fails tasks.StopReport { reason: :panic, .. }
}
