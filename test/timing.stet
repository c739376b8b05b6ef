// Times the same few draws in heaps of very different sizes, and at different levels of fullness.
// It reaches larger heaps than tests/steps.tests, and doesn't rely on what counts as a step.

import promised { Block, BlockHeap, Class, Plan, SizeClass }
import ./stopwatch { fastest_micros }

const only = Class<1>.at(0)
const batch = 100

// The batch stays in the cache, so an honest draw takes about the same time in every heap. One that
// goes through the blocks takes thousands of times as long in the larger ones.
const most_slowdown = 10

fn new_heap(block_count: u32) -> BlockHeap<1> {
  BlockHeap.new([SizeClass { block_size: 1, block_count }])
}

fn batch_micros(edit heap: BlockHeap<1>) -> Int {
  var blocks = List<Block<1>>()
  fastest_micros(() => {
    for _ in 0..10 {
      var ticket = heap.reserve(Plan.repeat(batch, Plan.block(only)))
      for _ in 0..batch / 2 {
        blocks.push(heap.draw(edit ticket, only))
        blocks.push(heap.try_draw(edit ticket, only) else panic("the ticket has a block left"))
      }

      heap.close(take ticket)
      while blocks.pop() is some(block) { heap.free(block) }
    }
  })
}

fn main() {
  var smallest = new_heap(batch)
  baseline = max(batch_micros(edit smallest), 1)
  for block_count in [u32(50_000), 900_000, 4_000_000] {
    var heap = new_heap(block_count)
    for available in [block_count, block_count / 2, batch] {
      while heap.available(only) > available { _ = heap.allocate(only) }
      micros = batch_micros(edit heap)
      Console.print("{available} of {block_count} blocks free: {micros} us, against {baseline} us")
      if micros > most_slowdown * baseline { panic("draws get slower as the heap gets larger") }
    }
  }
}
