// A BlockHeap panics on each misuse. These are also the claims that its simplest calls never do.

part of proved

// No two heaps accept the same ticket, or the same block.
pub fn one_heap_only<n>(heap: BlockHeap<n>, other: BlockHeap<n>) {
  claim heap.is_same_heap(other)
    or every ticket: Ticket<n> { not (heap.issued(ticket) and other.issued(ticket)) }

  claim heap.is_same_heap(other)
    or every block: Block<n> { not (heap.has(block) and other.has(block)) }
}

pub type Use<n> =
  | bytes(Block<n>)
  | free(Block<n>)
  | copy_bytes(Copying<n>)
  | draw(Class<n>)
  | try_draw(Class<n>)
  | recycle(Block<n>)
  | close

// A misuse never gets through. Nothing is checked here, and a claim is about the calls that return.
pub fn misuse_never_returns<n>(
  edit heap: BlockHeap<n>,
  edit tickets: List<Ticket<n>>,
  use: Use<n>,
) {
  require not tickets.is_empty()

  claim if owes_only(old heap, old tickets) { owes_only(heap, tickets) }
  claim match use {
    :bytes(block) | :free(block) => (old heap).has(block)
    :copy_bytes(copying) => is_allowed(old heap, copying)
    :draw(class) => (old heap).issued((old tickets)[0]) and (old tickets)[0].left(class) > 0
    :recycle(block) => (old heap).issued((old tickets)[0]) and (old heap).has(block)
    :try_draw(_) | :close => (old heap).issued((old tickets)[0])
  }

  match use {
    :bytes(block) => _ = heap.bytes(block).size
    :free(block) => heap.free(block)
    :copy_bytes(Copying { from, from_offset, to, to_offset, length }) =>
      heap.copy_bytes(from, from_offset, to, to_offset, length)
    :draw(class) => _ = heap.draw(edit tickets[0], class)
    :try_draw(class) => _ = heap.try_draw(edit tickets[0], class)
    :recycle(block) => heap.recycle(edit tickets[0], block)
    :close => heap.close(tickets.remove(0))
  }
}

// A heap can be made from any classes whose memory a List can hold.
pub fn new_never_panics<n>(classes: [SizeClass; n]) -> BlockHeap<n> {
  require n > 0,
    classes.all(class => Size.of(i128(class.block_size) * class.block_count) is not none)

  claim never panics

  BlockHeap.new(classes)
}

// A claim about a call's result says nothing if the call never returns. Whatever they're given, the
// calls that describe an update return a plan or fail, and need no memory.
pub fn plans_never_panic<n>(class: Class<n>, plans: [Plan<n>], at_most: Size, body: Plan<n>) {
  claim never panics
  claim never allocates
  claim terminates

  _ = Plan<n>.nothing()
  _ = Plan.block(class).need(class)
  _ = Plan.recycle(at_most, class) catch _ {}
  _ = Plan.alternatives(plans)
  _ = Plan.sequence(plans) catch _ {}
  _ = Plan.repeat(at_most, body) catch _ {}
}

// The same goes for the questions that an update may ask when it's halfway through.
pub fn questions_never_panic<n>(
  heap: BlockHeap<n>,
  ticket: Ticket<n>,
  class: Class<n>,
  bytes: Size,
  index: u32,
) {
  claim never panics
  claim never allocates
  claim terminates

  _ = (heap.class_for(bytes), heap.available(class), heap.reserved(class))
  _ = (heap.issued(ticket), ticket.left(class))
  if heap.block_at(class, index) is some(block) and heap.has(block) { _ = heap.bytes(block).size }
}
