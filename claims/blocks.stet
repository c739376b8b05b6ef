// A block is its owner's until it's freed, is refused ever after, and is never lost.

part of proved

// A block has all the bytes that its class was made with.
pub fn has_its_class_size<n>(heap: BlockHeap<n>, block: Block<n>) -> Size {
  require heap.has(block)

  claim never panics
  claim result == heap.block_size(block.class)

  heap.bytes(block).size
}

// Writing to a block changes none of another block's bytes.
pub fn write_spares_other_blocks<n>(
  edit heap: BlockHeap<n>,
  block: Block<n>,
  other: Block<n>,
  at: Size,
  byte: u8,
) {
  require heap.has(block), heap.has(other), block != other

  claim heap.bytes(block)[at] == byte
  claim heap.has(other) and heap.bytes(other) == (old heap).bytes(other)

  heap.bytes(block)[at] = byte
}

// Without a ticket, my block stays in use and keeps its bytes, unless a call names that very block
// or empties the heap. So nobody else is given it, since each call only gives out a block that
// wasn't in use.
pub fn kept_unless_emptied<n>(
  edit heap: BlockHeap<n>,
  edit others: List<Ticket<n>>,
  mine: Block<n>,
  actions: [Action<n>],
) {
  proved require owes_only(heap, others) and heap.has(mine)

  claim owes_only(heap, others)
  claim if leave_alone(actions, mine) and not try_emptying(actions) {
    heap.has(mine) and heap.bytes(mine) == (old heap).bytes(mine)
  }

  for done, action in actions {
    invariant if leave_alone(actions[..done], mine) and not try_emptying(actions[..done]) {
      heap.has(mine) and heap.bytes(mine) == (old heap).bytes(mine)
    }

    act(edit heap, edit others, action)
  }
}

// While my ticket is open, a block that I drew or mean to recycle stays in use and keeps its bytes,
// unless a call names that very block. Emptying is no exception.
pub fn kept_while_my_ticket_is_open<n>(
  edit heap: BlockHeap<n>,
  edit others: List<Ticket<n>>,
  ticket: Ticket<n>,
  mine: Block<n>,
  actions: [Action<n>],
) {
  proved require owes_others_and_me(heap, others, ticket) and heap.has(mine)

  claim owes_others_and_me(heap, others, ticket)
  claim if leave_alone(actions, mine) {
    heap.has(mine) and heap.bytes(mine) == (old heap).bytes(mine)
  }

  for done, action in actions {
    invariant if leave_alone(actions[..done], mine) {
      heap.has(mine) and heap.bytes(mine) == (old heap).bytes(mine)
    }

    act(edit heap, edit others, action)
  }
}

// Once a block is freed, or recycled into one of the tickets, its handle is refused for good and
// its link gives nothing, however often its memory is reused.
pub fn free_for_good<n>(
  edit heap: BlockHeap<n>,
  edit others: List<Ticket<n>>,
  block: Block<n>,
  into: Size?,
  actions: [Action<n>],
) {
  proved require owes_only(heap, others)

  claim owes_only(heap, others) and not heap.has(block)
  claim heap.follow(block.link()) is none

  if into is some(at) { heap.recycle(edit others[at], block) } else { heap.free(block) }
  for action in actions {
    invariant owes_only(heap, others) and heap.has_freed(block)

    act(edit heap, edit others, action)
  }
}

// No block is ever lost. Once all tickets are closed, every block that isn't in use is available.
pub fn no_block_is_lost<n>(edit heap: BlockHeap<n>, take tickets: List<Ticket<n>>) {
  proved require owes_only(heap, tickets)

  claim every class: Class<n> {
    heap.available(class) == (old heap).block_count(class) - (old heap).in_use(class)
  }

  while tickets.pop() is some(ticket) {
    invariant owes_only(heap, tickets)

    heap.close(take ticket)
  }

  tickets.drop_empty()
}
