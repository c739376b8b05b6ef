// A block is its owner's until it's freed, is refused ever after, and is never lost.

part of proved

// A block has all the bytes that its class was made with.
pub fn size_of<n>(heap: BlockHeap<n>, block: Block<n>) -> Size {
  require heap.has(block)

  claim never panics
  claim result == heap.block_size(block.class)

  heap.bytes(block).size
}

// Writing to a block changes none of another block's bytes.
pub fn overwrite<n>(edit heap: BlockHeap<n>, block: Block<n>, other: Block<n>, at: Size, byte: u8) {
  require heap.has(block), heap.has(other), block != other

  claim heap.bytes(block)[at] == byte
  claim heap.has(other) and heap.bytes(other) == (old heap).bytes(other)

  heap.bytes(block)[at] = byte
}

// My block stays in use and keeps its bytes, whatever others do with theirs. So nobody else is
// given it, since each call only gives out a block that wasn't in use.
pub fn keep<n>(
  edit heap: BlockHeap<n>,
  edit others: List<Ticket<n>>,
  mine: Block<n>,
  actions: [Action<n>],
) {
  proved require backs(heap, others) and heap.has(mine)

  claim backs(heap, others)
  claim if every action in actions { not touches(action, mine) } {
    heap.has(mine) and heap.bytes(mine) == (old heap).bytes(mine)
  }

  for done, action in actions {
    invariant if every earlier in actions[..done] { not touches(earlier, mine) } {
      heap.has(mine) and heap.bytes(mine) == (old heap).bytes(mine)
    }

    act(edit heap, edit others, action)
  }
}

// While my ticket is open, a block that I drew or mean to recycle stays in use and keeps its bytes,
// unless a call names that very block. Emptying is no exception.
pub fn keep_during_update<n>(
  edit heap: BlockHeap<n>,
  edit others: List<Ticket<n>>,
  ticket: Ticket<n>,
  mine: Block<n>,
  actions: [Action<n>],
) {
  proved require backs_mine_too(heap, others, ticket) and heap.has(mine)

  claim backs_mine_too(heap, others, ticket)
  claim if every action in actions { not targets(action, mine) } {
    heap.has(mine) and heap.bytes(mine) == (old heap).bytes(mine)
  }

  for done, action in actions {
    invariant if every earlier in actions[..done] { not targets(earlier, mine) } {
      heap.has(mine) and heap.bytes(mine) == (old heap).bytes(mine)
    }

    act(edit heap, edit others, action)
  }
}

// Once a block is freed, or recycled into one of the tickets, its handle is refused for good and
// its link gives nothing, however often its memory is reused.
pub fn free_for_good<n>(
  edit heap: BlockHeap<n>,
  edit others: List<Ticket<n>>,
  block: Block<n>,
  into: Size?,
  actions: [Action<n>],
) {
  proved require backs(heap, others)

  claim backs(heap, others) and not heap.has(block)
  claim heap.follow(block.link()) is none

  if into is some(at) { heap.recycle(edit others[at], block) } else { heap.free(block) }
  for action in actions {
    invariant backs(heap, others) and heap.has_freed(block)

    act(edit heap, edit others, action)
  }
}

// No block is ever lost. Once all tickets are closed, every block that isn't in use is available.
pub fn close_all<n>(edit heap: BlockHeap<n>, take tickets: List<Ticket<n>>) {
  proved require backs(heap, tickets)

  claim every class: Class<n> {
    heap.available(class) == (old heap).block_count(class) - (old heap).in_use(class)
  }

  while tickets.pop() is some(ticket) {
    invariant backs(heap, tickets)

    heap.close(take ticket)
  }

  tickets.drop_empty()
}
