// When a heap can be emptied, and what that leaves.

part of proved

// Emptying is refused just if a ticket is open, and then says how many are and changes nothing.
// Otherwise the counts are those of a new heap.
pub fn empties_unless_a_ticket_is_open<n>(edit heap: BlockHeap<n>, tickets: [Ticket<n>]) {
  proved require owes_only(heap, tickets)

  claim never panics except [worn_out]
  claim terminates
  claim owes_only(heap, tickets)
  claim succeeds == tickets.is_empty()
  claim if fails TicketsOpen { count } { count == tickets.size and identical(heap, old heap) }
  claim if succeeds {
    every class: Class<n> {
      heap.available(class) == (old heap).block_count(class) and heap.reserved(class) == 0
    }
  }

  heap.free_all()
}

// A block from before the heap was emptied never reaches a later job's, by its handle or its link.
pub fn empty_for_good<n>(
  edit heap: BlockHeap<n>,
  edit others: List<Ticket<n>>,
  block: Block<n>,
  actions: [Action<n>],
) {
  proved require owes_only(heap, others) and heap.has(block)

  claim owes_only(heap, others)
  claim if succeeds { not heap.has(block) and heap.follow(block.link()) is none }

  heap.free_all()
  for action in actions {
    invariant owes_only(heap, others) and heap.has_freed(block)

    act(edit heap, edit others, action)
  }
}
