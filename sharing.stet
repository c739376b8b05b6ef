// A heap that jobs can share, behind a lock. A panic there ends the process.

pub module

import tasks
import ./pool { worn_out }
import ./promised {
  Block, BlockHeap, Class, Link, Plan, Promise, Report, Shortage, SizeClass, TicketsOpen,
  count_is_full, too_many_tickets,
}

// Make a port from this, as in `locked port Memory = SharedHeap<1>`.
pub port type SharedHeap<n> { heap: BlockHeap<n>, open: Map<TicketId, Promise<n>> = Map() }
  // No block is lost: the heap holds blocks for just the tickets that can still be closed.
  claim @heap.open_tickets == @open.size and every _, promise in @open { @heap.made(promise) }
  claim every class: Class<n> { @heap.reserved(class) == owed(@open, class) }

// No two are ever the same, even in different heaps.
type TicketId = tasks.Notify

// Names a ticket that the heap keeps. `with_ticket` only lends it, so it can't be lost.
pub unique type SharedTicket { id: TicketId }

// Takes all of the blocks' memory from the system, as BlockHeap.new does.
pub fn SharedHeap.new<n>(classes: [SizeClass; n]) -> SharedHeap<n> uses tasks {
  SharedHeap { heap: BlockHeap.new(classes) }
}

// Reserves a plan's worst case and runs an update with the ticket, or else fails with a Shortage.
// The ticket is closed when the update returns or fails, if the update hasn't closed it.
pub fn with_ticket<n, R: Owned, E>(
  memory: port SharedHeap<n>,
  plan: Plan<n>,
  update: fn(SharedTicket) -> R fails E,
) -> R fails Shortage | E uses tasks {
  ticket = SharedTicket { id: TicketId.new() }
  memory.reserve(ticket, plan)
  result = update(ticket) catch failure {
    memory.release(ticket)
    fail failure
  }

  memory.release(ticket)
  result
}

internal fn SharedHeap.reserve<n>(edit self, ticket: SharedTicket, plan: Plan<n>) fails Shortage {
  claim never panics except [too_many_tickets]

  @release(ticket)
  @open[ticket.id] = @heap.reserve(plan).into_promise()
}

// Closes a ticket, unless it's closed already.
internal fn SharedHeap.release<n>(edit self, ticket: SharedTicket) {
  if @open.has(ticket.id) { @close(ticket) }
}

// Returns one of a ticket's blocks. Its bytes aren't cleared.
pub fn SharedHeap.draw<n>(edit self, ticket: SharedTicket, class: Class<n>) -> Block<n> {
  claim never panics
  claim never allocates

  edit promise = @open.get(ticket.id) else panic("the ticket isn't open")
  prove holds(@heap, promise, class)
  @heap.draw_on(edit promise, class)
}

// Frees any block that's in use, and gives the ticket one more of its class to draw.
pub fn SharedHeap.recycle<n>(edit self, ticket: SharedTicket, block: Block<n>) {
  claim never panics except [worn_out, count_is_full]
  claim never allocates

  edit promise = @open.get(ticket.id) else panic("the ticket isn't open")
  @heap.recycle_into(edit promise, block)
}

// Gives back all that a ticket has left, and reports what it did.
pub fn SharedHeap.close<n>(edit self, ticket: SharedTicket) -> ignorable Report<n> {
  claim never panics
  claim never allocates

  promise = @open.swap_remove(ticket.id) else panic("the ticket isn't open")
  prove every class: Class<n> { holds(@heap, promise, class) }
  prove every index in 0..n { holds(@heap, promise, Class<n>.at(index)) }

  @heap.close(promise.into_ticket())
}

// Returns a block without a ticket, or none if the class has none available.
pub fn SharedHeap.allocate<n>(edit self, class: Class<n>) -> Block<n>? {
  claim never panics

  @heap.allocate(class)
}

pub fn SharedHeap.free<n>(edit self, block: Block<n>) {
  claim never panics except [worn_out]
  claim never allocates

  @heap.free(block)
}

// Frees every block that's in use and returns how many there were, unless a ticket is open.
pub fn SharedHeap.free_all<n>(edit self) -> ignorable Int fails TicketsOpen {
  claim never panics except [worn_out]

  @heap.free_all()
}

// Fills a buffer with a block's bytes, starting at an offset.
pub fn SharedHeap.read_bytes<n>(self, block: Block<n>, offset: Int, edit buffer: [u8]) {
  claim never panics
  claim never allocates

  buffer.copy_from(@heap.bytes(block)[offset..offset + buffer.size])
}

pub fn SharedHeap.write_bytes<n>(edit self, block: Block<n>, offset: Int, bytes: [u8]) {
  claim never panics
  claim never allocates

  @heap.bytes(block)[offset..offset + bytes.size].copy_from(bytes)
}

// Copies bytes from one block to another, or within one, as if they had all been read first.
pub fn SharedHeap.copy_bytes<n>(
  edit self,
  from: Block<n>,
  from_offset: Int,
  to: Block<n>,
  to_offset: Int,
  length: Int,
) {
  claim never panics
  claim never allocates

  @heap.copy_bytes(from, from_offset, to, to_offset, length)
}

// These answer as a BlockHeap does.

pub fn SharedHeap.available<n>(self, class: Class<n>) -> u32 { @heap.available(class) }

pub fn SharedHeap.reserved<n>(self, class: Class<n>) -> u32 { @heap.reserved(class) }

pub fn SharedHeap.class_for<n>(self, bytes: Size) -> Class<n>? { @heap.class_for(bytes) }

pub fn SharedHeap.follow<n>(self, target: Link) -> Block<n>? { @heap.follow(target) }

pub fn SharedHeap.block_at<n>(self, class: Class<n>, index: u32) -> Block<n>? {
  @heap.block_at(class, index)
}

spec fn owed<n>(open: Map<TicketId, Promise<n>>, class: Class<n>) -> Int {
  claim result >= 0 and every _, promise in open { promise.left(class) <= result }

  open.values().sum(promise => Int(promise.left(class)))
}

// The prover only applies a fact about every class to the ones that a step names.
spec fn holds<n>(heap: BlockHeap<n>, promise: Promise<n>, class: Class<n>) -> Bool {
  promise.left(class) <= heap.reserved(class)
}
