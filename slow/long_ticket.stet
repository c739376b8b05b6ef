// Draws and recycles one block more than 2^32 times on one ticket. That takes seconds after
// `stet build`, but over a minute as a test script.

import promised { BlockHeap, Class, Plan, SizeClass }

const passes = (1 << 32) + 5
const only = Class<1>.at(0)

fn main() {
  var heap = BlockHeap.new([SizeClass { block_size: 64, block_count: 1 }])
  pass = Plan.sequence([Plan.block(only), Plan.recycle(1, only)])
  var ticket = heap.reserve(Plan.repeat(passes, pass))
  for _ in 0..passes {
    block = heap.draw(edit ticket, only)
    heap.recycle(edit ticket, block)
  }

  report = heap.close(take ticket)
  counts = "drew {passes}, recycled {passes}"
  if "{report}" != "peaked at 1 of 1 x 64 B ({counts}), and left 0 of 64 bytes unused" {
    panic("the report reads: {report}")
  }

  if report.drawn_bytes() != 64 * passes { panic("{report.drawn_bytes()} bytes were drawn") }
  if report.usage(only).released != 1 or heap.available(only) != 1 {
    panic("the block didn't come back")
  }
}
