// Promises a heap of four million blocks to a million tickets that are all open at once.

import promised { BlockHeap, Class, Plan, SizeClass, Ticket }

const ticket_count = 1_000_000
const blocks_each = 4
const only = Class<1>.at(0)

fn main() {
  var heap = BlockHeap.new([SizeClass { block_size: 4, block_count: ticket_count * blocks_each }])
  plan = Plan.repeat(blocks_each, Plan.block(only))
  var tickets = List<Ticket<1>>()
  loop {
    tickets.push(heap.reserve(plan) catch _ { break })
  }

  if tickets.size != ticket_count { panic("{tickets.size} plans were accepted") }
  if heap.allocate(only) is not none { panic("a promised block was given away") }

  // The tickets take turns, and each leaves one block unused.
  var indexes = List<u32>()
  for _ in 1..blocks_each {
    for edit ticket in tickets {
      block = heap.draw(edit ticket, only)
      heap.bytes(block).store_le32(0, u32(indexes.size))
      indexes.push(block.index)
    }
  }

  while tickets.pop() is some(ticket) { heap.close(take ticket) }
  tickets.drop_empty()
  if heap.available(only) != ticket_count { panic("the unused blocks didn't come back") }

  for mark, index in indexes {
    block = heap.block_at(only, index) else panic("block {index} isn't in use")
    if heap.bytes(block).load_le32(0) != mark { panic("block {index} was given out twice") }
  }
}
