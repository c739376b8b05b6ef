// Rebuilds a chain of four million linked blocks, in a heap that has one block to spare.

import promised { BlockHeap, Class, Link, Plan, SizeClass, link_size }

const length = 4_000_000
const node = Class<1>.at(0)

// A node is a link to the next one, and then its number.
const node_size = link_size + 4

fn rebuild(edit heap: BlockHeap<1>, edit head: Link) {
  claim never allocates

  pass = Plan.sequence([Plan.block(node), Plan.recycle(1, node)])
  var ticket = heap.reserve(Plan.repeat(length, pass))
  var next = head, previous = Link.nothing()
  while heap.follow(next) is some(original) {
    block = heap.draw(edit ticket, node)
    heap.copy_bytes(original, 0, block, 0, node_size)
    if heap.follow(previous) is some(parent) {
      block.link().store(edit heap.bytes(parent), 0)
    } else {
      head = block.link()
    }

    heap.recycle(edit ticket, original)
    if heap.allocate(node) is not none { panic("a recycled block was given away") }
    previous = block.link()
    next = Link.load(heap.bytes(block), 0)
  }

  usage = heap.close(take ticket).usage(node)
  if usage.drawn != length or usage.peak != 1 { panic("the report is wrong") }
}

fn main() {
  var heap = BlockHeap.new([SizeClass { block_size: node_size, block_count: length + 1 }])
  var head = Link.nothing(), stale = List<Link>()
  for number in reverse 0..length {
    block = heap.allocate(node) else panic("there's room")
    head.store(edit heap.bytes(block), 0)
    heap.bytes(block).store_le32(link_size, u32(number))
    head = block.link()
    stale.push(head)
  }

  rebuild(edit heap, edit head)
  for number in 0..length {
    block = heap.follow(head) else panic("the chain ends after {number} blocks")
    if heap.bytes(block).load_le32(link_size) != number { panic("block {number} has changed") }
    head = Link.load(heap.bytes(block), 0)
  }

  if stale.any(link => heap.follow(link) is not none) { panic("a stale link gave a block") }
  if heap.available(node) != 1 { panic("the spare block didn't come back") }
}
