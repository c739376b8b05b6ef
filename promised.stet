// A heap that sets aside an operation's worst case in advance, so that the middle of a delicate
// update can't run out of memory.

pub module

import tasks
import ./class
import ./link
import ./plan
import ./pool { Pool }
import ./report

pub type Class<n> = class.Class<n>
pub type Link = link.Link
pub type Plan<n> = plan.Plan<n>
pub type TooManyBlocks = plan.TooManyBlocks
pub type Report<n> = report.Report<n>
pub type Usage = report.Usage

pub const link_size = link.link_size

// One size class of a new heap: how many bytes a block has, and how many blocks there are.
pub data SizeClass { block_size: Size, block_count: u32 }

// A heap with n size classes. It can't be copied, since its blocks would then belong to two heaps.
pub unique type BlockHeap<n> {
  id: HeapId,
  pools: [Pool; n],

  // This counts the tickets that have nothing left, and those that a stopped task lost.
  internal readonly open_tickets: Int = 0,
} where n > 0
  claim every method except [bytes] { @can_follow(old self) }

// Nothing waits on this key. It's used because no two are ever the same.
type HeapId = tasks.Notify

// Refers to a block until that's freed. After that it's refused, even once the memory is reused.
pub type Block<n> {
  pub readonly class: Class<n>,

  // The block's number within its class. Unlike a link, it can go stale: see block_at.
  pub readonly index: u32,
  generation: u64,
  heap: HeapId,
}

Block is Equal

// The right to draw the blocks that were set aside for a plan. It can't be copied or dropped, so a
// program that would spend it twice or forget to close it doesn't compile.
pub unique type Ticket<n> { promise: Promise<n> } must finish

// All that a ticket holds. A shared heap keeps these and not tickets, since it couldn't otherwise
// be dropped at the end of its `with`.
internal type Promise<n> {
  heap: HeapId,
  reserved: [u32; n],
  remaining: [u32; n],

  // How many blocks it has had in all, reserved or recycled. Those that don't remain were drawn.
  received: [Int; n],

  // The fewest that remained at first or just before any recycle. Only a recycle adds to what
  // remains, so a draw needn't keep track of the peak.
  fewest: [u32; n],
}
  claim every index in 0..n {
    @fewest[index] <= @reserved[index] <= @received[index] and @remaining[index] <= @received[index]
  }
  claim every index in 0..n {
    @received[index] > @reserved[index] or @fewest[index] == @reserved[index]
  }

// Why a reservation was refused. If several classes were short, this is the first of them.
pub data Shortage { class_index: Size, needed: u32, available: u32 }

Shortage is Shown {
  fn text(self) -> Text {
    "the plan needs {@needed} of class {@class_index}'s blocks, with {@available} available"
  }
}

// Why emptying was refused.
pub data TicketsOpen { count: Int }

TicketsOpen is Shown {
  fn text(self) -> Text {
    "the heap can't be emptied with {@count.with_noun("ticket", "tickets")} open"
  }
}

// Takes all of the heap's memory from the system. None of its other calls asks for any.
pub fn BlockHeap.new<n>(classes: [SizeClass; n]) -> BlockHeap<n> uses tasks {
  require n > 0

  claim result.open_tickets == 0
  claim every class: Class<n> {
    result.available(class) == classes[class.index].block_count
      and result.reserved(class) == 0
      and result.block_size(class) == classes[class.index].block_size
      and result.block_count(class) == classes[class.index].block_count
  }

  // The array starts as copies of one pool, so that one is empty.
  var pools = [Pool.new(0, 0); n]
  for index, each in classes { pools[index] = Pool.new(each.block_size, each.block_count) }

  BlockHeap { id: HeapId.new(), pools }
}

pub spec fn BlockHeap.block_size<n>(self, class: Class<n>) -> Size {
  @pools[class.index].block_size
}

pub spec fn BlockHeap.block_count<n>(self, class: Class<n>) -> Int {
  @pools[class.index].block_count()
}

// How many blocks of a class have been given out, and not freed or recycled.
pub spec fn BlockHeap.in_use<n>(self, class: Class<n>) -> Int { @pools[class.index].in_use() }

// Returns the class with the smallest blocks that hold this many bytes, or the first of a tie.
pub fn BlockHeap.class_for<n>(self, bytes: Size) -> Class<n>? {
  claim (result is none) == every index in 0..n { @pools[index].block_size < bytes }
  claim if result is some(chosen) {
    @block_size(chosen) >= bytes and every index in 0..n {
      size = @pools[index].block_size
      size < bytes
        or size > @block_size(chosen)
        or (size == @block_size(chosen) and index >= chosen.index)
    }
  }

  var best: Size? = none
  for index, pool in @pools {
    if pool.block_size < bytes { continue }
    if best is some(other) and @pools[other].block_size <= pool.block_size { continue }
    best = index
  }

  Class<n>.at(try best)
}

// How many blocks of a class are free, and promised to nobody.
pub fn BlockHeap.available<n>(self, class: Class<n>) -> u32 { @pools[class.index].available() }

// How many blocks of a class the open tickets may still draw.
pub fn BlockHeap.reserved<n>(self, class: Class<n>) -> u32 { @pools[class.index].reserved }

// Sets aside a plan's worst case in every class, or else fails and changes nothing.
pub fn BlockHeap.reserve<n>(edit self, plan: Plan<n>) -> Ticket<n> fails Shortage {
  claim fails == any index in 0..n { plan.needs[index] > (old @pools)[index].available() }
  claim if fails { identical(self, old self) }

  // A shortage names the first class that's short, and gives its numbers.
  claim if fails Shortage { class_index, needed, available } {
    class_index < n
      and needed == plan.needs[class_index]
      and available == @pools[class_index].available()
      and needed > available
      and every index in 0..class_index { plan.needs[index] <= @pools[index].available() }
  }

  claim if succeeds {
    @issued(result)
      and result.promise.reserved == plan.needs
      and result.promise.remaining == plan.needs
  }

  claim if succeeds {
    every class: Class<n> { result.recycled(class) == 0 and result.peak(class) == 0 }
  }

  claim if succeeds {
    every index in 0..n {
      @pools[index].is_rebooked((old @pools)[index], plan.needs[index])
    }
  }

  claim @open_tickets == old @open_tickets + Int(succeeds)
  claim never panics except [too_many_tickets]
  claim never allocates

  for index, needed in plan.needs {
    available = @pools[index].available()
    if needed > available { fail Shortage { class_index: index, needed, available } }
  }

  @open_tickets = @open_tickets.checked_add(1) else too_many_tickets()
  var received = [0; n]
  for index, needed in plan.needs {
    @pools[index].reserve(needed)
    received[index] = needed
  }

  Ticket {
    promise: Promise {
      heap: @id,
      reserved: plan.needs,
      remaining: plan.needs,
      received,
      fewest: plan.needs,
    },
  }
}

// This has a name so that claims can allow this one panic.
internal fn too_many_tickets() -> never { panic("one heap has 2^63 tickets open") }

// Whether these are one heap, perhaps at two different times.
pub spec fn BlockHeap.is_same_heap<n>(self, other: BlockHeap<n>) -> Bool { @id == other.id }

// Whether a ticket came from this heap. No other heap accepts it.
pub fn BlockHeap.issued<n>(self, ticket: Ticket<n>) -> Bool { @made(ticket.promise) }

internal fn BlockHeap.made<n>(self, promise: Promise<n>) -> Bool { promise.heap == @id }

internal fn Ticket.into_promise<n>(take self) -> Promise<n> {
  Ticket { promise } = take self
  promise
}

internal fn Promise.into_ticket<n>(take self) -> Ticket<n> { Ticket { promise: self } }

// How many more blocks of a class the ticket can draw.
pub fn Ticket.left<n>(self, class: Class<n>) -> u32 { @promise.left(class) }

internal fn Promise.left<n>(self, class: Class<n>) -> u32 { @remaining[class.index] }

// How many blocks of a class the ticket could draw at first.
pub spec fn Ticket.promised<n>(self, class: Class<n>) -> u32 { @promise.reserved[class.index] }

// How many blocks of a class have been recycled into the ticket.
pub spec fn Ticket.recycled<n>(self, class: Class<n>) -> Int {
  @promise.received[class.index] - @promised(class)
}

// How far the ticket's draws are ahead of its recycles.
pub spec fn Ticket.level<n>(self, class: Class<n>) -> Int { @promised(class) - @left(class) }

// The highest that its level has been.
pub spec fn Ticket.peak<n>(self, class: Class<n>) -> Int {
  max(@promised(class) - @promise.fewest[class.index], @level(class))
}

// Returns one of a ticket's blocks, in constant time. Its bytes aren't cleared. It panics if the
// ticket has none left in that class, which means that the caller didn't follow its plan.
//
// The proofs in proofs/ need this, try_draw, recycle and close to be inline.
pub inline fn BlockHeap.draw<n>(edit self, edit ticket: Ticket<n>, class: Class<n>) -> Block<n> {
  require @issued(ticket), ticket.left(class) > 0

  claim never allocates
  claim @issued(ticket) and ticket.promise.reserved == (old ticket).promise.reserved
  claim ticket.promise.received == (old ticket).promise.received
    and ticket.promise.fewest == (old ticket).promise.fewest
  claim result.class == class and @has(result) and not (old self).has(result)
  claim @differs_only_in(old self, result)
  claim every other: Class<n> {
    ticket.left(other) == (old ticket).left(other) - Int(other == class)
      and @reserved(other) == (old self).reserved(other) - Int(other == class)
      and @available(other) == (old self).available(other)
  }

  @draw_on(edit ticket.promise, class)
}

internal inline fn BlockHeap.draw_on<n>(
  edit self,
  edit promise: Promise<n>,
  class: Class<n>,
) -> Block<n> {
  proved require @made(promise) and promise.left(class) > 0

  promise.remaining[class.index] -= 1
  (index, generation) = @pools[class.index].draw()
  Block { class, index, generation, heap: @id }
}

// Like draw, but returns none if the ticket has no block left in that class.
pub inline fn BlockHeap.try_draw<n>(
  edit self,
  edit ticket: Ticket<n>,
  class: Class<n>,
) -> Block<n>? {
  require @issued(ticket)

  claim never allocates
  claim (result is none) == ((old ticket).left(class) == 0)
  claim if result is none { identical(self, old self) and identical(ticket, old ticket) }
  claim @issued(ticket) and ticket.promise.reserved == (old ticket).promise.reserved
  claim ticket.promise.received == (old ticket).promise.received
    and ticket.promise.fewest == (old ticket).promise.fewest
  claim if result is some(block) {
    block.class == class
      and @has(block)
      and not (old self).has(block)
      and @differs_only_in(old self, block)
  }

  claim every other: Class<n> {
    taken = Int(result is not none and other == class)
    ticket.left(other) == (old ticket).left(other) - taken
      and @reserved(other) == (old self).reserved(other) - taken
      and @available(other) == (old self).available(other)
  }

  if ticket.left(class) > 0 { @draw(edit ticket, class) } else { none }
}

// Frees any block that's in use, and gives the ticket one more of its class to draw, in constant
// time. It panics if the block was already freed, or if it or the ticket is another heap's.
pub inline fn BlockHeap.recycle<n>(edit self, edit ticket: Ticket<n>, block: Block<n>) {
  require @issued(ticket), @has(block)

  claim never allocates
  claim @issued(ticket) and ticket.promise.reserved == (old ticket).promise.reserved
  claim @has_freed(block) and not @has(block) and @differs_only_in(old self, block)
  claim every class: Class<n> {
    added = Int(class == block.class)
    ticket.left(class) == (old ticket).left(class) + added
      and ticket.recycled(class) == (old ticket).recycled(class) + added
      and ticket.peak(class) == (old ticket).peak(class)
      and @reserved(class) == (old self).reserved(class) + added
      and @available(class) == (old self).available(class)
  }

  @recycle_into(edit ticket.promise, block)
}

internal inline fn BlockHeap.recycle_into<n>(edit self, edit promise: Promise<n>, block: Block<n>) {
  proved require @made(promise) and @has(block)

  index = block.class.index
  received = promise.received[index].checked_add(1) else count_is_full()
  @pools[index].free(block.index)
  @pools[index].reserve(1)
  promise.received[index] = received
  promise.fewest[index] = min(promise.fewest[index], promise.remaining[index])
  promise.remaining[index] += 1
}

// This has a name so that claims can allow this one panic.
internal fn count_is_full() -> never { panic("one ticket has had 2^63 blocks of a class") }

// Gives back all that a ticket has left, including recycled blocks, and reports what it did. The
// blocks that it drew stay in use until they're freed or recycled.
pub inline fn BlockHeap.close<n>(edit self, take ticket: Ticket<n>) -> ignorable Report<n> {
  require @issued(ticket)

  claim never allocates
  claim @open_tickets == old @open_tickets - 1
  claim every index in 0..n {
    @pools[index].is_rebooked((old @pools)[index], -Int((old ticket).promise.remaining[index]))
  }

  claim every class: Class<n> {
    result.usage(class).released == (old ticket).left(class)
      and result.usage(class).reserved == (old ticket).promised(class)
      and result.usage(class).recycled == (old ticket).recycled(class)
      and result.usage(class).peak == (old ticket).peak(class)
      and result.usage(class).block_size == @block_size(class)
  }

  // Without recycling, what's unused is just what wasn't drawn.
  claim every class: Class<n> {
    usage = result.usage(class)
    usage.drawn == usage.reserved + usage.recycled - (old ticket).left(class)
      and usage.unused() == usage.reserved - (old ticket).peak(class)
      and (usage.recycled > 0 or usage.unused() == (old ticket).left(class))
  }

  Promise { reserved, remaining, received, fewest, .. } = ticket.into_promise()
  @open_tickets -= 1
  var classes =
    [Usage { block_size: 0, reserved: 0, drawn: 0, recycled: 0, peak: 0, released: 0 }; n]
  for index, left in remaining {
    @pools[index].unreserve(left)
    classes[index] = Usage {
      block_size: @pools[index].block_size,
      reserved: reserved[index],
      drawn: received[index] - left,
      recycled: received[index] - reserved[index],
      peak: reserved[index] - min(fewest[index], left),
      released: left,
    }
  }

  Report { classes }
}

// Returns a block without a ticket, or none if the class has none available. It never takes a
// promised block. The bytes aren't cleared.
pub fn BlockHeap.allocate<n>(edit self, class: Class<n>) -> Block<n>? {
  claim never allocates
  claim (result is none) == ((old self).available(class) == 0)
  claim if result is none { identical(self, old self) }
  claim if result is some(block) {
    block.class == class
      and @has(block)
      and not (old self).has(block)
      and @differs_only_in(old self, block)
  }

  claim every other: Class<n> {
    @available(other) == (old self).available(other) - Int(result is not none and other == class)
      and @reserved(other) == (old self).reserved(other)
  }

  edit pool = @pools[class.index]
  if pool.available() == 0 { return none }
  pool.reserve(1)
  (index, generation) = pool.draw()
  Block { class, index, generation, heap: @id }
}

// Whether a block came from this heap, and hasn't been freed.
pub fn BlockHeap.has<n>(self, block: Block<n>) -> Bool {
  block.heap == @id and @pools[block.class.index].generation_in_use(block.index) == block.generation
}

// Whether a block came from this heap, and has been freed since. No call can undo that.
pub spec fn BlockHeap.has_freed<n>(self, block: Block<n>) -> Bool {
  block.heap == @id and @pools[block.class.index].is_past(block.index, block.generation)
}

// Makes a block available again. It panics if the block was already freed or is another heap's.
pub fn BlockHeap.free<n>(edit self, block: Block<n>) {
  require @has(block)

  claim never allocates
  claim @has_freed(block) and not @has(block) and @differs_only_in(old self, block)
  claim every class: Class<n> {
    @available(class) == (old self).available(class) + Int(class == block.class)
      and @reserved(class) == (old self).reserved(class)
  }

  @pools[block.class.index].free(block.index)
}

// Empties the heap, as if each block in use had been given to `free`, and returns how many there
// were. While any ticket is open, it fails and changes nothing, since that update may still need
// the blocks that it drew or means to recycle.
pub fn BlockHeap.free_all<n>(edit self) -> ignorable Int fails TicketsOpen {
  claim never allocates
  claim fails == (old @open_tickets > 0)
  claim if fails TicketsOpen { count } { count == @open_tickets and identical(self, old self) }
  claim if succeeds { result == (old @pools).sum(pool => pool.in_use()) }
  claim if succeeds {
    every index in 0..n { @pools[index].is_emptied((old @pools)[index]) }
  }

  claim if succeeds {
    every block: Block<n> {
      not @has(block) and if (old self).has(block) { @has_freed(block) }
    }
  }

  claim if succeeds {
    every class: Class<n> {
      @reserved(class) == (old self).reserved(class)
        and @available(class) == @block_count(class) - @reserved(class)
        and @available(class) == (old self).available(class) + (old self).in_use(class)
    }
  }

  if @open_tickets > 0 { fail TicketsOpen { count: @open_tickets } }
  var freed = 0
  for index in 0..n {
    invariant freed == (old @pools)[..index].sum(pool => pool.in_use())

    freed += @pools[index].free_all()
  }

  freed
}

// Returns a block's memory itself, which you can change if you can change the heap. It panics if
// the block was freed or is another heap's.
pub fn BlockHeap.bytes<n>(self, block: Block<n>) -> edit [u8] {
  require @has(block)

  @pools[block.class.index].bytes(block.index)
}

// Copies bytes from one block to another, or within one, as if they had all been read first. It
// panics if either block was freed or is another heap's, or if a range isn't inside its block.
pub fn BlockHeap.copy_bytes<n>(
  edit self,
  from: Block<n>,
  from_offset: Size,
  to: Block<n>,
  to_offset: Size,
  length: Size,
) {
  require @has(from), from_offset + length <= @pools[from.class.index].block_size
  require @has(to), to_offset + length <= @pools[to.class.index].block_size

  claim never panics
  claim never allocates
  claim terminates
  claim @has(to) and @differs_only_in(old self, to)
  claim every at in 0..@bytes(to).size {
    @bytes(to)[at]
      == if to_offset <= at < to_offset + length {
        (old self).bytes(from)[from_offset + at - to_offset]
      } else {
        (old self).bytes(to)[at]
      }
  }

  // Nothing else changes either, not even the bytes of a free block.
  claim every class: Class<n> {
    written = if class == to.class { length } else { 0 }
    @pools[class.index].is_overwritten((old @pools)[class.index], to.index, to_offset, written)
  }

  if from.class == to.class {
    @pools[to.class.index].copy_bytes(from.index, from_offset, to.index, to_offset, length)
  } else {
    @pools.edit_two(from.class.index, to.class.index, (from_pool, to_pool) => {
      source = from_pool.bytes(from.index)[from_offset..from_offset + length]
      to_pool.bytes(to.index)[to_offset..to_offset + length].copy_from(source)
    })
  }
}

// Returns a link to this block, which only means anything to the block's own heap.
pub fn Block.link<n>(self) -> Link {
  Link { class_index: u32(@class.index), index: @index, generation: @generation }
}

// Returns the very block that a link was made from, or none if that has been freed since.
pub fn BlockHeap.follow<n>(self, target: Link) -> Block<n>? {
  claim every block: Block<n> {
    (result == block) == (@has(block) and block.link() == target)
  }

  // One byte repeated leads nowhere. That covers zeros, and what a new heap is filled with.
  claim every byte: u8 {
    if target == Link.load([byte; link_size], 0) { result is none }
  }

  if target.class_index >= n { return none }
  block = try @block_at(Class<n>.at(target.class_index), target.index)
  if block.generation == target.generation { block } else { none }
}

// Returns the block that's now in use at an index. Like a raw pointer, an index can't tell that its
// block was freed and given to someone else.
pub fn BlockHeap.block_at<n>(self, class: Class<n>, index: u32) -> Block<n>? {
  claim every block: Block<n> {
    (result == block) == (@has(block) and block.class == class and block.index == index)
  }

  Block { class, index, generation: try @pools[class.index].generation_in_use(index), heap: @id }
}

// Whether every other block is in use just if it was before, and still has the same bytes.
pub spec fn BlockHeap.differs_only_in<n>(self, before: BlockHeap<n>, block: Block<n>) -> Bool {
  every other: Block<n> {
    other == block
      or (@has(other) == before.has(other)
        and (not @has(other) or @bytes(other) == before.bytes(other)))
  }
}

// Whether this is the same heap with the same classes, and each block that had been freed still is.
spec fn BlockHeap.can_follow<n>(self, before: BlockHeap<n>) -> Bool {
  @is_same_heap(before)
    and (every class: Class<n> { @block_size(class) == before.block_size(class) })
    and (every class: Class<n> { @block_count(class) == before.block_count(class) })
    and every block: Block<n> {
      if before.has_freed(block) { @has_freed(block) }
    }
}
