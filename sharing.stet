// A heap that jobs can share, and that none of them can spoil for the others.
//
// A panic behind a lock ends the process, so every call here refuses a misuse before it reaches the
// heap. A job that's stopped can't close its tickets, so they stay in here, and are closed for it
// before any call whose answer could depend on them.

pub module

import tasks
import ./pool { worn_out }
import ./promised {
  Block, BlockHeap, Class, Link, Plan, Promise, Report, Shortage, SizeClass, TicketsOpen,
  count_is_full, too_many_tickets,
}

// Make a port from this, as in `locked port Memory = SharedHeap<1>`.
pub port type SharedHeap<n> {
  heap: BlockHeap<n>,
  open: Map<TicketId, OpenTicket<n>> = Map(),

  // What tasks.end_wake_count was when stopped jobs were last looked for.
  stops_seen: Int = 0,
}
  // No block is lost: the heap holds blocks for just the tickets that can still be closed.
  claim @heap.open_tickets == @open.size
  claim every _, each in @open { each.promise.heap == @heap.id }
  claim every class: Class<n> { @heap.reserved(class) == owed(@open, class) }

// The job is the unit of work, such as a `tasks.isolated` call, whose task reserved the ticket.
type OpenTicket<n> { promise: Promise<n>, job: tasks.UnitId }

// No two are ever the same, even in different heaps.
type TicketId = tasks.Notify

// Names a ticket that the heap keeps. `with_ticket` only lends it, so it can't be lost.
pub unique type SharedTicket { id: TicketId }

// Why a call was refused. It changed nothing.
pub type Misuse = ticket_not_open | no_block_left | block_not_in_use | outside_block

Misuse is Shown {
  fn text(self) -> Text {
    match self {
      :ticket_not_open => "the ticket was closed, or is another heap's"
      :no_block_left => "the ticket has no block left in that class"
      :block_not_in_use => "the block was freed, or is another heap's"
      :outside_block => "the range isn't inside its block"
    }
  }
}

// Takes all of the blocks' memory from the system, as BlockHeap.new does.
pub fn SharedHeap.new<n>(classes: [SizeClass; n]) -> SharedHeap<n> uses tasks {
  SharedHeap { heap: BlockHeap.new(classes) }
}

// Reserves a plan's worst case and runs an update with the ticket, or else fails with a Shortage.
// If the update doesn't close the ticket, that's done when it returns, fails or is stopped.
pub fn with_ticket<n, R: Owned, E>(
  memory: port SharedHeap<n>,
  plan: Plan<n>,
  update: fn(SharedTicket) -> R fails E,
) -> R fails Shortage | E uses tasks {
  ticket = SharedTicket { id: TicketId.new() }

  // Nothing waits for this wake. If the job is stopped, it changes tasks.end_wake_count.
  wake = ticket.id.wake_one_at_end()
  result = {
    memory.reserve(ticket, plan)
    update(ticket)
  } catch failure {
    end_update(memory, ticket, wake)
    fail failure
  }

  end_update(memory, ticket, wake)
  result
}

// Ends an update that has returned or failed. If it's stopped, close_for_stopped_jobs does instead.
fn end_update<n>(memory: port SharedHeap<n>, ticket: SharedTicket, wake: tasks.EndWake) {
  memory.release(ticket)
  wake.cancel()
}

internal fn SharedHeap.reserve<n>(edit self, ticket: SharedTicket, plan: Plan<n>) fails Shortage
    uses tasks {
  claim never panics except [too_many_tickets]

  @close_for_stopped_jobs()

  // The id is new, so this does nothing. But it lets the proof see that no ticket is overwritten.
  @release(ticket)
  promise = Promise.reserve(edit @heap, plan)
  @open[ticket.id] = OpenTicket { promise, job: tasks.current_unit() }
}

// Closes a ticket, unless it's closed already.
internal fn SharedHeap.release<n>(edit self, ticket: SharedTicket) {
  _ = @close(ticket) catch _ {}
}

// This takes constant time, unless a job with a ticket has been stopped since the last call.
fn SharedHeap.close_for_stopped_jobs<n>(edit self) {
  claim never panics

  stops = tasks.end_wake_count()
  if stops == @stops_seen { return }
  @stops_seen = stops

  // Closing a ticket moves the last one into its place, so this starts from the end.
  for at in reverse 0..@open.size {
    invariant at <= @open.size

    if @open.value_at(at).job.has_ended() { @release(SharedTicket { id: @open.key_at(at) }) }
  }
}

// Returns one of a ticket's blocks. Its bytes aren't cleared.
pub fn SharedHeap.draw<n>(edit self, ticket: SharedTicket, class: Class<n>) -> Block<n>
    fails Misuse {
  claim never panics
  claim never allocates
  claim fails == ((old self).left(ticket, class) == 0)
  claim if fails { identical(self, old self) }

  edit found = @open.get(ticket.id) else fail :ticket_not_open
  if found.promise.remaining[class.index] == 0 { fail :no_block_left }
  found.promise.draw(edit @heap, class)
}

// Frees any block that's in use, and gives the ticket one more of its class to draw.
pub fn SharedHeap.recycle<n>(edit self, ticket: SharedTicket, block: Block<n>) fails Misuse {
  claim never panics except [worn_out, count_is_full]
  claim never allocates
  claim succeeds == ((old @open).has(ticket.id) and (old @heap).has(block))
  claim if fails { identical(self, old self) }

  edit found = @open.get(ticket.id) else fail :ticket_not_open
  if not @heap.has(block) { fail :block_not_in_use }
  found.promise.recycle(edit @heap, block)
}

// Gives back all that a ticket has left, and reports what it did.
pub fn SharedHeap.close<n>(edit self, ticket: SharedTicket) -> Report<n> fails Misuse {
  claim never panics
  claim never allocates
  claim succeeds == (old @open).has(ticket.id) and not @open.has(ticket.id)
  claim if fails { identical(self, old self) }

  OpenTicket { promise, .. } = @open.swap_remove(ticket.id) else fail :ticket_not_open
  prove every index in 0..n { holds(@heap, promise, Class<n>.at(index)) }

  promise.close(edit @heap)
}

// Returns a block without a ticket, or none if the class has none available.
pub fn SharedHeap.allocate<n>(edit self, class: Class<n>) -> Block<n>? uses tasks {
  claim never panics

  @close_for_stopped_jobs()
  @heap.allocate(class)
}

pub fn SharedHeap.free<n>(edit self, block: Block<n>) fails Misuse {
  claim never panics except [worn_out]
  claim never allocates
  claim succeeds == (old @heap).has(block)
  claim if fails { identical(self, old self) }

  if not @heap.has(block) { fail :block_not_in_use }
  @heap.free(block)
}

// Frees every block that's in use and returns how many there were, unless a ticket is open.
pub fn SharedHeap.free_all<n>(edit self) -> Int fails TicketsOpen uses tasks {
  claim never panics except [worn_out]
  claim succeeds == @open.is_empty()
  claim if fails TicketsOpen { count } { count == @open.size }

  @close_for_stopped_jobs()
  @heap.free_all()
}

// Fills a buffer with a block's bytes, starting at an offset.
pub fn SharedHeap.read_bytes<n>(self, block: Block<n>, offset: Int, edit buffer: [u8])
    fails Misuse {
  claim never panics
  claim never allocates
  claim succeeds == is_inside(@heap, block, offset, buffer.size)
  claim buffer
    == if succeeds { @heap.bytes(block)[offset..offset + buffer.size] } else { old buffer }

  check_range(@heap, block, offset, buffer.size)
  buffer.copy_from(@heap.bytes(block)[offset..offset + buffer.size])
}

pub fn SharedHeap.write_bytes<n>(edit self, block: Block<n>, offset: Int, bytes: [u8])
    fails Misuse {
  claim never panics
  claim never allocates
  claim succeeds == is_inside(old @heap, block, offset, bytes.size)
  claim if fails { identical(self, old self) }

  check_range(@heap, block, offset, bytes.size)
  @heap.bytes(block)[offset..offset + bytes.size].copy_from(bytes)
}

// Copies bytes from one block to another, or within one, as if they had all been read first.
pub fn SharedHeap.copy_bytes<n>(
  edit self,
  from: Block<n>,
  from_offset: Int,
  to: Block<n>,
  to_offset: Int,
  length: Int,
) fails Misuse {
  claim never panics
  claim never allocates
  claim succeeds
    == (is_inside(old @heap, from, from_offset, length)
      and is_inside(old @heap, to, to_offset, length))
  claim if fails { identical(self, old self) }

  check_range(@heap, from, from_offset, length)
  check_range(@heap, to, to_offset, length)
  @heap.copy_bytes(from, from_offset, to, to_offset, length)
}

// Offsets and lengths aren't Sizes, so that a negative one is refused and doesn't panic.
fn check_range<n>(heap: BlockHeap<n>, block: Block<n>, offset: Int, length: Int) fails Misuse {
  if not heap.has(block) { fail :block_not_in_use }
  if offset < 0 or length < 0 or offset > heap.bytes(block).size - length { fail :outside_block }
}

// These answer as a BlockHeap does.

pub fn SharedHeap.available<n>(edit self, class: Class<n>) -> u32 uses tasks {
  @close_for_stopped_jobs()
  @heap.available(class)
}

pub fn SharedHeap.reserved<n>(edit self, class: Class<n>) -> u32 uses tasks {
  @close_for_stopped_jobs()
  @heap.reserved(class)
}

pub fn SharedHeap.class_for<n>(self, bytes: Size) -> Class<n>? { @heap.class_for(bytes) }

pub fn SharedHeap.follow<n>(self, target: Link) -> Block<n>? { @heap.follow(target) }

pub fn SharedHeap.block_at<n>(self, class: Class<n>, index: u32) -> Block<n>? {
  @heap.block_at(class, index)
}

// How many more blocks of a class a ticket can draw, which is none unless it's open in this heap.
spec fn SharedHeap.left<n>(self, ticket: SharedTicket, class: Class<n>) -> Int {
  if @open.get(ticket.id) is some(found) { found.promise.remaining[class.index] } else { 0 }
}

// Whether a block is this heap's and in use, and a range is wholly inside it.
spec fn is_inside<n>(heap: BlockHeap<n>, block: Block<n>, offset: Int, length: Int) -> Bool {
  heap.has(block) and 0 <= offset <= offset + length <= heap.block_size(block.class)
}

spec fn owed<n>(open: Map<TicketId, OpenTicket<n>>, class: Class<n>) -> Int {
  open.values().sum(each => Int(each.promise.remaining[class.index]))
}

// The prover only applies a fact about every class to the ones that a step names.
spec fn holds<n>(heap: BlockHeap<n>, promise: Promise<n>, class: Class<n>) -> Bool {
  promise.remaining[class.index] <= heap.reserved(class)
}
