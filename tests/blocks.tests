import promised { BlockHeap, Class, SizeClass }
import sim
import tasks
import ./helpers { availability, heap_with, large, limits, medium, small }

test "a class gives out each of its blocks, and then none" {
  var heap = heap_with(2, 1, 0)
  first = try heap.allocate(small)
  second = try heap.allocate(small)
  expect first.index != second.index
  expect heap.allocate(small) is none and heap.allocate(large) is none
  expect availability(heap) == [0, 1, 0]

  heap.free(first)
  expect availability(heap) == [1, 1, 0]
  expect heap.allocate(small) is not none
}

test "blocks have their class's size, and share no bytes" {
  var heap = heap_with(2, 2, 0)
  blocks = [small, small, medium, medium].filter_map(class => heap.allocate(class))
  for mark, block in blocks { heap.bytes(block).fill(u8(mark)) }
  expect blocks.map(block => heap.bytes(block).size) == [8, 8, 64, 64]
  for mark, block in blocks { expect heap.bytes(block).all(byte => byte == mark) }
}

test "a freed block isn't mistaken for the one that reuses its memory" {
  var heap = heap_with(1, 0, 0)
  stale = try heap.allocate(small)
  heap.free(stale)
  expect not heap.has(stale) and heap.block_at(small, stale.index) is none

  fresh = try heap.allocate(small)
  expect fresh.index == stale.index and heap.has(fresh) and not heap.has(stale)
  expect heap.block_at(small, fresh.index) == fresh and heap.block_at(small, 1) is none
}

type BlockMisuse = free_twice | read_after_free | free_foreign | read_foreign

test "a stale or foreign block panics" {
  sim.allow_panics(1)
  misuse = each(BlockMisuse.all)
  expect tasks.isolated(() => {
    var heap = heap_with(1, 0, 0), other = heap_with(1, 0, 0)
    block = heap.allocate(small) else return
    foreign = other.allocate(small) else return
    if misuse is :free_twice | :read_after_free { heap.free(block) }
    match misuse {
      :free_twice => heap.free(block)
      :read_after_free => _ = heap.bytes(block)[0]
      :free_foreign => heap.free(foreign)
      :read_foreign => _ = heap.bytes(foreign)[0]
    }
  }) fails tasks.StopReport { .. }
}

test "a size gets the smallest class that fits, in whatever order they were given" {
  heap = BlockHeap.new([
    SizeClass { block_size: 100, block_count: 1 },
    SizeClass { block_size: 24, block_count: 0 },
    SizeClass { block_size: 100, block_count: 1 },
    SizeClass { block_size: 50, block_count: 1 },
  ])

  for (bytes, index) in [(0, 1), (24, 1), (25, 3), (50, 3), (51, 0), (100, 0)] {
    expect heap.class_for(bytes) == Class<4>.at(index)
  }

  expect heap.class_for(101) is none
}

test "making a heap takes little more memory than the heap keeps" {
  available = tasks.isolated(limits: tasks.Limits { memory: 12 << 20 }, () => {
    heap = BlockHeap.new([SizeClass { block_size: 1 << 20, block_count: 8 }])
    heap.available(Class<1>.at(0))
  })

  expect available == 8
}
