// Times the heap's calls, on heaps of very different sizes. The argument is the number of blocks in
// the largest.

import promised { Block, BlockHeap, Class, Plan, SizeClass }
import random

const small = Class<3>.at(0)
const medium = Class<3>.at(1)
const large = Class<3>.at(2)

const calls = 20_000_000

fn new_heap(smalls: u32) -> BlockHeap<3> {
  BlockHeap.new([
    SizeClass { block_size: 16, block_count: smalls },
    SizeClass { block_size: 256, block_count: 100 },
    SizeClass { block_size: 4096, block_count: 100 },
  ])
}

fn nanoseconds_each(elapsed: Duration, count: Int) -> Text {
  (elapsed.float_seconds() * 1e9 / F64(count)).to_fixed(1)
}

// Empties the heap through one ticket, again and again. The blocks are freed in a scattered order,
// as they would be in a heap that has been in use for a long time.
fn time_draws(block_count: u32) {
  var heap = new_heap(block_count), elapsed = 0s, drawn = 0
  var blocks = List<Block<3>>(), rng = random.new(1)
  for round in 0..=calls.ceil_div(block_count) {
    var ticket = heap.reserve(Plan.repeat(block_count, Plan.block(small)))
    start = Clock.monotonic()
    for _ in 0..block_count { blocks.push(heap.draw(edit ticket, small)) }

    // The first round only scatters the blocks.
    if round > 0 {
      elapsed += Clock.monotonic() - start
      drawn += block_count
    }

    heap.close(take ticket)
    if heap.available(small) != 0 { panic("the ticket should have drawn every block") }
    if round == 0 { rng.shuffle(edit blocks) }
    for block in blocks { heap.free(block) }
    blocks.clear()
  }

  Console.print("draw from {block_count} blocks: {nanoseconds_each(elapsed, drawn)} ns")
}

// Describes an operation, reserves for it, draws two blocks, closes the ticket and frees them.
fn time_operations() {
  var heap = new_heap(100), unused = 0
  start = Clock.monotonic()
  for number in 0..calls {
    split = Plan.alternatives([Plan.block(medium), Plan.block(large)])
    plan = Plan.sequence([Plan.block(small), Plan.repeat(1 + number % 8, split)])
    var ticket = heap.reserve(plan)
    first = heap.draw(edit ticket, small)
    second = heap.draw(edit ticket, if number % 3 == 0 { medium } else { large })
    unused += heap.close(take ticket).unused_bytes()
    heap.free(first)
    heap.free(second)
  }

  each = nanoseconds_each(Clock.monotonic() - start, calls)
  Console.print("whole operation: {each} ns, leaving {unused / calls} bytes unused on average")
}

fn main() -> u8 {
  [argument] = Env.args() else return usage()
  largest = u32.of(argument.to_int() else return usage()) else return usage()
  if largest == 0 { return usage() }

  for block_count in [u32(1000), 100_000, largest] { time_draws(block_count) }
  time_operations()
  0
}

fn usage() -> u8 {
  Log.line("usage: bench BLOCKS")
  2
}
