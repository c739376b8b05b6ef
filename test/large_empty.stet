// Runs a series of jobs in a heap of four million blocks, and checks that emptying a heap is no
// slower for large blocks.

import promised { BlockHeap, Class, SizeClass }
import ./stopwatch { fastest_micros }

const only = Class<1>.at(0)
const many = 4_000_000

// Going through the bytes of the large blocks would take thousands of times as long.
const most_slowdown = 10

fn run_jobs() {
  var heap = BlockHeap.new([SizeClass { block_size: 4, block_count: many }])
  for used in [many, 1, many / 2, many] {
    blocks = List.filled_by(used, _ => heap.allocate(only) else panic("a block was lost"))
    for mark, block in blocks { heap.bytes(block).store_le32(0, u32(mark)) }
    for mark, block in blocks {
      if heap.bytes(block).load_le32(0) != mark { panic("a block was given out twice") }
      if mark % 3 == 1 { heap.free(block) }
    }

    freed = heap.free_all()
    if freed != used - (used + 1) / 3 { panic("{freed} of {used} blocks were counted") }
    if heap.available(only) != many { panic("some blocks aren't available") }
    if blocks.any(block => heap.has(block)) { panic("a block is still in use") }
  }
}

fn emptying_micros(block_size: Size) -> Int {
  var heap = BlockHeap.new([SizeClass { block_size, block_count: 64 }])
  fastest_micros(() => {
    for _ in 0..100 {
      while heap.allocate(only) is not none {}
      heap.free_all()
    }
  })
}

fn main() {
  run_jobs()

  baseline = max(emptying_micros(1), 1)
  micros = emptying_micros(1 << 20)
  Console.print("filling and emptying large blocks: {micros} us, against {baseline} us")
  if micros > most_slowdown * baseline { panic("emptying gets slower as the blocks get larger") }
}
