// Links four million blocks into a chain, and then gives all of their memory to new owners.

import promised { BlockHeap, Class, Link, SizeClass, link_size }

const block_count = 4_000_000
const only = Class<1>.at(0)

fn main() {
  var heap = BlockHeap.new([SizeClass { block_size: link_size, block_count }])
  var head = Link.nothing()
  while heap.allocate(only) is some(block) {
    head.store(edit heap.bytes(block), 0)
    head = block.link()
  }

  var stale = List<Link>()
  while heap.follow(head) is some(block) {
    stale.push(head)
    head = Link.load(heap.bytes(block), 0)
    heap.free(block)
  }

  if stale.size != block_count { panic("the chain had {stale.size} blocks") }
  while heap.allocate(only) is not none {}
  if stale.any(link => heap.follow(link) is not none) { panic("a stale link gave a block") }
}
