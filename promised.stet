// A heap that sets aside an operation's worst case in advance, so that the middle of a delicate
// update can't run out of memory.

pub module

part ticket

import tasks
import ./class
import ./link
import ./plan
import ./pool { Pool }
import ./report

pub type Class<n> = class.Class<n>
pub type Link = link.Link
pub type Plan<n> = plan.Plan<n>
pub type TooManyBlocks = plan.TooManyBlocks
pub type Report<n> = report.Report<n>
pub type Usage = report.Usage

pub const link_size = link.link_size

// One size class of a new heap: how many bytes a block has, and how many blocks there are.
pub data SizeClass { block_size: Size, block_count: u32 }

// A heap with n size classes. It can't be copied, since its blocks would then belong to two heaps.
pub unique type BlockHeap<n> {
  internal readonly id: HeapId,
  pools: [Pool; n],

  // This counts the tickets that have nothing left, and those that a stopped task lost.
  internal readonly open_tickets: Int = 0,
} where n > 0
  claim every method except [bytes] { @can_follow(old self) }

// Nothing waits on this key. It's used because no two are ever the same.
type HeapId = tasks.Notify

// Refers to a block until that's freed. After that it's refused, even once the memory is reused.
pub type Block<n> {
  pub readonly class: Class<n>,

  // The block's number within its class. Unlike a link, it can go stale: see block_at.
  pub readonly index: u32,
  generation: u64,
  heap: HeapId,
}

Block is Equal

// Why a reservation was refused. If several classes were short, this is the first of them.
pub data Shortage { class_index: Size, needed: u32, available: u32 }

Shortage is Shown {
  fn text(self) -> Text {
    "the plan needs {@needed} of class {@class_index}'s blocks, with {@available} available"
  }
}

// Why emptying was refused.
pub data TicketsOpen { count: Int }

TicketsOpen is Shown {
  fn text(self) -> Text {
    "the heap can't be emptied with {@count.with_noun("ticket", "tickets")} open"
  }
}

// Takes all of the heap's memory from the system. None of its other calls asks for any.
pub fn BlockHeap.new<n>(classes: [SizeClass; n]) -> BlockHeap<n> uses tasks {
  require n > 0

  claim result.open_tickets == 0
  claim every class: Class<n> {
    result.available(class) == classes[class.index].block_count
      and result.reserved(class) == 0
      and result.block_size(class) == classes[class.index].block_size
      and result.block_count(class) == classes[class.index].block_count
  }

  // The array starts as copies of one pool, so that one is empty.
  var pools = [Pool.new(0, 0); n]
  for index, each in classes { pools[index] = Pool.new(each.block_size, each.block_count) }

  BlockHeap { id: HeapId.new(), pools }
}

pub spec fn BlockHeap.block_size<n>(self, class: Class<n>) -> Size {
  @pools[class.index].block_size
}

pub spec fn BlockHeap.block_count<n>(self, class: Class<n>) -> Int {
  @pools[class.index].block_count()
}

// How many blocks of a class have been given out, and not freed or recycled.
pub spec fn BlockHeap.in_use<n>(self, class: Class<n>) -> Int { @pools[class.index].in_use() }

// Returns the class with the smallest blocks that hold this many bytes, or the first of a tie.
pub fn BlockHeap.class_for<n>(self, bytes: Size) -> Class<n>? {
  claim (result is none) == every index in 0..n { @pools[index].block_size < bytes }
  claim if result is some(chosen) {
    @block_size(chosen) >= bytes and every index in 0..n {
      size = @pools[index].block_size
      size < bytes
        or size > @block_size(chosen)
        or (size == @block_size(chosen) and index >= chosen.index)
    }
  }

  var best: Size? = none
  for index, pool in @pools {
    if pool.block_size < bytes { continue }
    if best is some(other) and @pools[other].block_size <= pool.block_size { continue }
    best = index
  }

  Class<n>.at(try best)
}

// How many blocks of a class are free, and promised to nobody.
pub fn BlockHeap.available<n>(self, class: Class<n>) -> u32 { @pools[class.index].available() }

// How many blocks of a class the open tickets may still draw.
pub fn BlockHeap.reserved<n>(self, class: Class<n>) -> u32 { @pools[class.index].reserved }

// Sets aside a plan's worst case in every class, or else fails and changes nothing.
pub fn BlockHeap.reserve<n>(edit self, plan: Plan<n>) -> Ticket<n> fails Shortage {
  claim fails == any index in 0..n { plan.needs[index] > (old @pools)[index].available() }
  claim if fails { identical(self, old self) }

  // A shortage names the first class that's short, and gives its numbers.
  claim if fails Shortage { class_index, needed, available } {
    class_index < n
      and needed == plan.needs[class_index]
      and available == @pools[class_index].available()
      and needed > available
      and every index in 0..class_index { plan.needs[index] <= @pools[index].available() }
  }

  claim if succeeds { @issued(result) }
  claim if succeeds {
    every class: Class<n> {
      result.promised(class) == plan.need(class)
        and result.left(class) == plan.need(class)
        and result.recycled(class) == 0
        and result.peak(class) == 0
    }
  }

  claim if succeeds {
    every index in 0..n {
      @pools[index].is_rebooked((old @pools)[index], plan.needs[index])
    }
  }

  claim @open_tickets == old @open_tickets + Int(succeeds)
  claim never panics except [too_many_tickets]
  claim never allocates

  Ticket { promise: Promise.reserve(edit self, plan) }
}

// Whether these are one heap, perhaps at two different times.
pub spec fn BlockHeap.is_same_heap<n>(self, other: BlockHeap<n>) -> Bool { @id == other.id }

// Whether a ticket came from this heap. No other heap accepts it.
pub fn BlockHeap.issued<n>(self, ticket: Ticket<n>) -> Bool { ticket.promise.heap == @id }

// Returns one of a ticket's blocks, in constant time. Its bytes aren't cleared. It panics if the
// ticket has none left in that class, which means that the caller didn't follow its plan.
//
// The proofs in claims/ need this, try_draw, recycle and close to be inline.
pub inline fn BlockHeap.draw<n>(edit self, edit ticket: Ticket<n>, class: Class<n>) -> Block<n> {
  require @issued(ticket), ticket.left(class) > 0

  claim never allocates
  claim @issued(ticket) and ticket.has_drawn_one(old ticket, class)
  claim result.class == class and @has_handed_over(old self, result)

  ticket.promise.draw(edit self, class)
}

// Like draw, but returns none if the ticket has no block left in that class.
pub inline fn BlockHeap.try_draw<n>(
  edit self,
  edit ticket: Ticket<n>,
  class: Class<n>,
) -> Block<n>? {
  require @issued(ticket)

  claim never allocates
  claim (result is none) == ((old ticket).left(class) == 0)
  claim if result is none { identical(self, old self) and identical(ticket, old ticket) }
  claim @issued(ticket)
  claim if result is some(block) {
    ticket.has_drawn_one(old ticket, class)
      and block.class == class
      and @has_handed_over(old self, block)
  }

  if ticket.left(class) > 0 { @draw(edit ticket, class) } else { none }
}

// Frees any block that's in use, and gives the ticket one more of its class to draw, in constant
// time. It panics if the block was already freed, or if it or the ticket is another heap's.
pub inline fn BlockHeap.recycle<n>(edit self, edit ticket: Ticket<n>, block: Block<n>) {
  require @issued(ticket), @has(block)

  claim never allocates
  claim @issued(ticket)
  claim @has_freed(block) and not @has(block) and @differs_only_in(old self, block)
  claim every class: Class<n> {
    added = Int(class == block.class)
    ticket.left(class) == (old ticket).left(class) + added
      and ticket.promised(class) == (old ticket).promised(class)
      and ticket.recycled(class) == (old ticket).recycled(class) + added
      and ticket.peak(class) == (old ticket).peak(class)
      and @reserved(class) == (old self).reserved(class) + added
      and @available(class) == (old self).available(class)
  }

  ticket.promise.recycle(edit self, block)
}

// Gives back all that a ticket has left, including recycled blocks, and reports what it did. The
// blocks that it drew stay in use until they're freed or recycled.
pub inline fn BlockHeap.close<n>(edit self, take ticket: Ticket<n>) -> ignorable Report<n> {
  require @issued(ticket)

  claim never allocates
  claim @open_tickets == old @open_tickets - 1
  claim every class: Class<n> {
    @pools[class.index].is_rebooked((old @pools)[class.index], -Int((old ticket).left(class)))
  }

  claim every class: Class<n> {
    result.usage(class).released == (old ticket).left(class)
      and result.usage(class).reserved == (old ticket).promised(class)
      and result.usage(class).recycled == (old ticket).recycled(class)
      and result.usage(class).peak == (old ticket).peak(class)
      and result.usage(class).block_size == @block_size(class)
  }

  // Without recycling, what's unused is just what wasn't drawn.
  claim every class: Class<n> {
    usage = result.usage(class)
    usage.drawn == usage.reserved + usage.recycled - (old ticket).left(class)
      and usage.unused() == usage.reserved - (old ticket).peak(class)
      and (usage.recycled > 0 or usage.unused() == (old ticket).left(class))
  }

  Ticket { promise } = take ticket
  promise.close(edit self)
}

// Returns a block without a ticket, or none if the class has none available. It never takes a
// promised block. The bytes aren't cleared.
pub fn BlockHeap.allocate<n>(edit self, class: Class<n>) -> Block<n>? {
  claim never allocates
  claim (result is none) == ((old self).available(class) == 0)
  claim if result is none { identical(self, old self) }
  claim if result is some(block) {
    block.class == class
      and @has(block)
      and not (old self).has(block)
      and @differs_only_in(old self, block)
  }

  claim every other: Class<n> {
    @available(other) == (old self).available(other) - Int(result is not none and other == class)
      and @reserved(other) == (old self).reserved(other)
  }

  edit pool = @pools[class.index]
  if pool.available() == 0 { return none }
  pool.reserve(1)
  (index, generation) = pool.draw()
  Block { class, index, generation, heap: @id }
}

// Whether a block came from this heap, and hasn't been freed.
pub fn BlockHeap.has<n>(self, block: Block<n>) -> Bool {
  block.heap == @id and @pools[block.class.index].generation_in_use(block.index) == block.generation
}

// Whether a block came from this heap, and has been freed since. No call can undo that.
pub spec fn BlockHeap.has_freed<n>(self, block: Block<n>) -> Bool {
  block.heap == @id and @pools[block.class.index].is_past(block.index, block.generation)
}

// Makes a block available again. It panics if the block was already freed or is another heap's.
pub fn BlockHeap.free<n>(edit self, block: Block<n>) {
  require @has(block)

  claim never allocates
  claim @has_freed(block) and not @has(block) and @differs_only_in(old self, block)
  claim every class: Class<n> {
    @available(class) == (old self).available(class) + Int(class == block.class)
      and @reserved(class) == (old self).reserved(class)
  }

  @pools[block.class.index].free(block.index)
}

// Empties the heap, as if each block in use had been given to `free`, and returns how many there
// were. While any ticket is open, it fails and changes nothing, since that update may still need
// the blocks that it drew or means to recycle.
pub fn BlockHeap.free_all<n>(edit self) -> ignorable Int fails TicketsOpen {
  claim never allocates
  claim fails == (old @open_tickets > 0)
  claim if fails TicketsOpen { count } { count == @open_tickets and identical(self, old self) }
  claim if succeeds { result == (old @pools).sum(pool => pool.in_use()) }
  claim if succeeds {
    every index in 0..n { @pools[index].is_emptied((old @pools)[index]) }
  }

  claim if succeeds {
    every block: Block<n> {
      not @has(block) and if (old self).has(block) { @has_freed(block) }
    }
  }

  claim if succeeds {
    every class: Class<n> {
      @reserved(class) == (old self).reserved(class)
        and @available(class) == @block_count(class) - @reserved(class)
        and @available(class) == (old self).available(class) + (old self).in_use(class)
    }
  }

  if @open_tickets > 0 { fail TicketsOpen { count: @open_tickets } }
  var freed = 0
  for index in 0..n {
    invariant freed == (old @pools)[..index].sum(pool => pool.in_use())

    freed += @pools[index].free_all()
  }

  freed
}

// Returns a block's memory itself, which you can change if you can change the heap. It panics if
// the block was freed or is another heap's.
pub fn BlockHeap.bytes<n>(self, block: Block<n>) -> edit [u8] {
  require @has(block)

  @pools[block.class.index].bytes(block.index)
}

// Copies bytes from one block to another, or within one, as if they had all been read first. It
// panics if either block was freed or is another heap's, or if a range isn't inside its block.
pub fn BlockHeap.copy_bytes<n>(
  edit self,
  from: Block<n>,
  from_offset: Size,
  to: Block<n>,
  to_offset: Size,
  length: Size,
) {
  require @has(from), from_offset + length <= @pools[from.class.index].block_size
  require @has(to), to_offset + length <= @pools[to.class.index].block_size

  claim never panics
  claim never allocates
  claim terminates
  claim @has(to) and @differs_only_in(old self, to)
  claim every at in 0..@bytes(to).size {
    @bytes(to)[at]
      == if to_offset <= at < to_offset + length {
        (old self).bytes(from)[from_offset + at - to_offset]
      } else {
        (old self).bytes(to)[at]
      }
  }

  // Nothing else changes either, not even the bytes of a free block.
  claim every class: Class<n> {
    written = if class == to.class { length } else { 0 }
    @pools[class.index].is_overwritten((old @pools)[class.index], to.index, to_offset, written)
  }

  if from.class == to.class {
    @pools[to.class.index].copy_bytes(from.index, from_offset, to.index, to_offset, length)
  } else {
    @pools.edit_two(from.class.index, to.class.index, (from_pool, to_pool) => {
      source = from_pool.bytes(from.index)[from_offset..from_offset + length]
      to_pool.bytes(to.index)[to_offset..to_offset + length].copy_from(source)
    })
  }
}

// Returns a link to this block, which only means anything to the block's own heap.
pub fn Block.link<n>(self) -> Link {
  Link { class_index: u32(@class.index), index: @index, generation: @generation }
}

// Returns the very block that a link was made from, or none if that has been freed since.
pub fn BlockHeap.follow<n>(self, target: Link) -> Block<n>? {
  claim every block: Block<n> {
    (result == block) == (@has(block) and block.link() == target)
  }

  // One byte repeated leads nowhere. That covers zeros, and what a new heap is filled with.
  claim every byte: u8 {
    if target == Link.load([byte; link_size], 0) { result is none }
  }

  if target.class_index >= n { return none }
  block = try @block_at(Class<n>.at(target.class_index), target.index)
  if block.generation == target.generation { block } else { none }
}

// Returns the block that's now in use at an index. Like a raw pointer, an index can't tell that its
// block was freed and given to someone else.
pub fn BlockHeap.block_at<n>(self, class: Class<n>, index: u32) -> Block<n>? {
  claim every block: Block<n> {
    (result == block) == (@has(block) and block.class == class and block.index == index)
  }

  Block { class, index, generation: try @pools[class.index].generation_in_use(index), heap: @id }
}

// Whether every other block is in use just if it was before, and still has the same bytes.
pub spec fn BlockHeap.differs_only_in<n>(self, before: BlockHeap<n>, block: Block<n>) -> Bool {
  every other: Block<n> {
    other == block
      or (@has(other) == before.has(other)
        and (not @has(other) or @bytes(other) == before.bytes(other)))
  }
}

// Whether one of the reserved blocks has been given out as this block, and no other block or count
// has changed.
pub spec fn BlockHeap.has_handed_over<n>(self, before: BlockHeap<n>, block: Block<n>) -> Bool {
  @has(block)
    and not before.has(block)
    and @differs_only_in(before, block)
    and every class: Class<n> {
      @reserved(class) == before.reserved(class) - Int(class == block.class)
        and @available(class) == before.available(class)
    }
}

// Whether this is the same heap with the same classes, and each block that had been freed still is.
spec fn BlockHeap.can_follow<n>(self, before: BlockHeap<n>) -> Bool {
  @is_same_heap(before)
    and (every class: Class<n> { @block_size(class) == before.block_size(class) })
    and (every class: Class<n> { @block_count(class) == before.block_count(class) })
    and every block: Block<n> {
      if before.has_freed(block) { @has_freed(block) }
    }
}
