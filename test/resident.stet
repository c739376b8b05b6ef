// Checks with the system that a heap's memory is really there from the start. Memory that was only
// promised on credit would become resident later, as the blocks were drawn and written.

import promised { BlockHeap, Class, Plan, SizeClass }
import runtime
import tasks

const classes = [
  SizeClass { block_size: 16, block_count: 4_000_000 },
  SizeClass { block_size: 4096, block_count: 8192 },
  SizeClass { block_size: 16 << 20, block_count: 2 },
]

// This allows for the runtime's own memory. The smallest of the heap's large lists has 16 MB.
const slack = 4 << 20

// The runtime's reading may be 10 ms old.
fn resident_bytes() -> Int {
  _ = tasks.sleep(100ms)
  runtime.read(:resident) else panic("the runtime doesn't know its resident memory")
}

// Draws every block of a class, writes all of their bytes, and frees them.
fn use_all(edit heap: BlockHeap<3>, class: Class<3>) {
  count = heap.available(class)
  var ticket = heap.reserve(Plan.repeat(count, Plan.block(class)))
  for _ in 0..count {
    block = heap.draw(edit ticket, class)
    heap.bytes(block).fill(1)
  }

  heap.close(take ticket)
  for index in 0..count {
    heap.free(heap.block_at(class, u32(index)) else panic("block {index} wasn't drawn"))
  }
}

fn main() {
  at_start = resident_bytes()
  var heap = BlockHeap.new(classes)
  when_made = resident_bytes()
  for index in 0..classes.size { use_all(edit heap, Class<3>.at(index)) }
  when_used = resident_bytes()

  // This also keeps the heap alive until after the last reading.
  if heap.available(Class<3>.at(0)) != classes[0].block_count { panic("some blocks were lost") }

  expected = classes.sum(class => (class.block_size + 12) * class.block_count)
  taken = when_made - at_start
  late = when_used - when_made
  Console.print("a heap of {expected} bytes took {taken} when it was made, and {late} in use")
  if late > slack {
    panic("the system was asked for memory while the heap was in use")
  }

  if taken < expected - slack { panic("some of a new heap's memory isn't resident") }
  if taken > expected + slack { panic("a block takes more than 12 bytes of bookkeeping") }
}
