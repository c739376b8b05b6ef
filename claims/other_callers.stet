// All that other callers can do between my calls, and what the heap owes their tickets.

part of proved

// What any other caller can do to the heap. A Size picks one of their open tickets.
pub type Action<n> =
  | reserve(Plan<n>)
  | draw(Size, Class<n>)
  | recycle(Size, Block<n>)
  | close(Size)
  | allocate(Class<n>)
  | free(Block<n>)
  | free_all
  | overwrite(Block<n>, u8)
  | copy_bytes(Copying<n>)

pub data Copying<n> {
  from: Block<n>,
  from_offset: Size,
  to: Block<n>,
  to_offset: Size,
  length: Size,
}

// Whether both blocks are this heap's and in use, and each range is wholly inside its block.
fn is_allowed<n>(heap: BlockHeap<n>, copying: Copying<n>) -> Bool {
  Copying { from, from_offset, to, to_offset, length } = copying
  heap.has(from)
    and heap.has(to)
    and from_offset + length <= heap.bytes(from).size
    and to_offset + length <= heap.bytes(to).size
}

// Whether an action names this block, and frees it, recycles it or writes to it. Only its owner
// should do those.
pub spec fn frees_or_writes<n>(action: Action<n>, block: Block<n>) -> Bool {
  (action is :free(target) | :recycle(_, target) | :overwrite(target, _) and target == block)
    or (action is :copy_bytes(copying) and copying.to == block)
}

pub spec fn leave_alone<n>(actions: [Action<n>], block: Block<n>) -> Bool {
  every action in actions { not frees_or_writes(action, block) }
}

pub spec fn try_emptying<n>(actions: [Action<n>]) -> Bool {
  any action in actions { action is :free_all }
}

pub spec fn owed<n>(tickets: [Ticket<n>], class: Class<n>) -> Int {
  claim result >= 0 and every ticket in tickets { ticket.left(class) <= result }

  tickets.sum(ticket => Int(ticket.left(class)))
}

// Whether these are the heap's open tickets, and it holds blocks for them.
pub spec fn owes_only<n>(heap: BlockHeap<n>, tickets: [Ticket<n>]) -> Bool {
  heap.open_tickets == tickets.size
    and (every ticket in tickets { heap.issued(ticket) })
    and every class: Class<n> { heap.reserved(class) == owed(tickets, class) }
}

// The same, where one more ticket is mine, and nobody else can use it or close it.
pub spec fn owes_others_and_me<n>(
  heap: BlockHeap<n>,
  others: [Ticket<n>],
  mine: Ticket<n>,
) -> Bool {
  heap.open_tickets == others.size + 1
    and heap.issued(mine)
    and (every ticket in others { heap.issued(ticket) })
    and every class: Class<n> {
      heap.reserved(class) == owed(others, class) + mine.left(class)
    }
}

// The prover only applies a fact about every class to the ones that a step names. Steps use this to
// name them by position, which is how close goes through them.
spec fn holds<n>(heap: BlockHeap<n>, ticket: Ticket<n>, class: Class<n>) -> Bool {
  ticket.left(class) <= heap.reserved(class)
}

// A call that would break its `require` is left out, since it panics before it changes anything.
fn act<n>(edit heap: BlockHeap<n>, edit tickets: List<Ticket<n>>, action: Action<n>) {
  proved require every ticket in tickets { heap.issued(ticket) }
  proved require every class: Class<n> { owed(tickets, class) <= heap.reserved(class) }
  proved require tickets.size <= heap.open_tickets

  claim never panics except [worn_out, count_is_full, too_many_tickets]
  claim heap.open_tickets - tickets.size == (old heap).open_tickets - (old tickets).size
  claim every ticket in tickets { heap.issued(ticket) }
  claim every ticket: Ticket<n> { heap.issued(ticket) == (old heap).issued(ticket) }
  claim every class: Class<n> {
    heap.reserved(class) - owed(tickets, class)
      == (old heap).reserved(class) - owed(old tickets, class)
  }

  claim every block: Block<n> {
    if (old heap).has_freed(block) { heap.has_freed(block) }
  }

  claim every block: Block<n> {
    if (old heap).has(block)
        and not frees_or_writes(action, block)
        and (action is not :free_all or (old heap).open_tickets > 0) {
      heap.has(block) and heap.bytes(block) == (old heap).bytes(block)
    }
  }

  match action {
    :reserve(plan) => tickets.push(heap.reserve(plan) catch _ { return })
    :draw(at, class) => if at < tickets.size { _ = heap.try_draw(edit tickets[at], class) }
    :recycle(at, block) => if at < tickets.size and heap.has(block) {
      heap.recycle(edit tickets[at], block)
    }
    :close(at) => if at < tickets.size {
      prove every index in 0..n { holds(heap, tickets[at], Class<n>.at(index)) }

      heap.close(tickets.remove(at))
    }
    :allocate(class) => _ = heap.allocate(class)
    :free(block) => if heap.has(block) { heap.free(block) }
    :free_all => _ = heap.free_all() catch _ {}
    :overwrite(block, byte) => if heap.has(block) { heap.bytes(block).fill(byte) }
    :copy_bytes(copying) => if is_allowed(heap, copying) {
      Copying { from, from_offset, to, to_offset, length } = copying
      heap.copy_bytes(from, from_offset, to, to_offset, length)
    }
  }
}
