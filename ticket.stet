// A ticket, and the promise inside it.
//
// A Promise does the work of reserving, drawing, recycling and closing, for both kinds of heap. A
// Ticket only adds the duty to close it, and is all that a user or a BlockHeap's claims deal with.
// A SharedHeap keeps bare promises, since a port can't be made from a value that has that duty.

part of promised

// The right to draw the blocks that were set aside for a plan. It can't be copied or dropped, so a
// program that would spend it twice or forget to close it doesn't compile.
pub unique type Ticket<n> { promise: Promise<n> } must finish

// How many more blocks of a class the ticket can draw.
pub fn Ticket.left<n>(self, class: Class<n>) -> u32 { @promise.remaining[class.index] }

// How many blocks of a class the ticket could draw at first.
pub spec fn Ticket.promised<n>(self, class: Class<n>) -> u32 { @promise.reserved[class.index] }

// How many blocks of a class have been recycled into the ticket.
pub spec fn Ticket.recycled<n>(self, class: Class<n>) -> Int {
  @promise.received[class.index] - @promised(class)
}

// How far the ticket's draws are ahead of its recycles.
pub spec fn Ticket.level<n>(self, class: Class<n>) -> Int { @promised(class) - @left(class) }

// The highest that its level has been.
pub spec fn Ticket.peak<n>(self, class: Class<n>) -> Int {
  max(@promised(class) - @promise.fewest[class.index], @level(class))
}

// Whether the ticket has drawn one block of this class, and done nothing else.
pub spec fn Ticket.has_drawn_one<n>(self, before: Ticket<n>, drawn: Class<n>) -> Bool {
  every class: Class<n> {
    @left(class) == before.left(class) - Int(class == drawn)
      and @promised(class) == before.promised(class)
      and @recycled(class) == before.recycled(class)
      and @peak(class) == max(before.peak(class), @level(class))
  }
}

// What a heap has set aside for one update, and how much of that the update has used.
internal type Promise<n> {
  internal readonly heap: HeapId,
  reserved: [u32; n],
  internal readonly remaining: [u32; n],

  // How many blocks it has had in all, reserved or recycled. Those that don't remain were drawn.
  received: [Int; n],

  // The fewest that remained at first or just before any recycle. Only a recycle adds to what
  // remains, so a draw needn't keep track of the peak.
  fewest: [u32; n],
}
  claim every index in 0..n {
    @fewest[index] <= @reserved[index] <= @received[index] and @remaining[index] <= @received[index]
  }
  claim every index in 0..n {
    @received[index] > @reserved[index] or @fewest[index] == @reserved[index]
  }

// What each of these four does is said and claimed on the BlockHeap's call of the same name.

internal inline fn Promise.reserve<n>(edit heap: BlockHeap<n>, plan: Plan<n>) -> Promise<n>
    fails Shortage {
  for index, needed in plan.needs {
    invariant every earlier in 0..index { plan.needs[earlier] <= heap.pools[earlier].available() }

    available = heap.pools[index].available()
    if needed > available { fail Shortage { class_index: index, needed, available } }
  }

  heap.open_tickets = heap.open_tickets.checked_add(1) else too_many_tickets()
  var received = [0; n]
  for index, needed in plan.needs {
    invariant every later in index..n { plan.needs[later] <= heap.pools[later].available() }

    heap.pools[index].reserve(needed)
    received[index] = needed
  }

  Promise {
    heap: heap.id,
    reserved: plan.needs,
    remaining: plan.needs,
    received,
    fewest: plan.needs,
  }
}

internal inline fn Promise.draw<n>(
  edit self,
  edit heap: BlockHeap<n>,
  class: Class<n>,
) -> Block<n> {
  proved require @heap == heap.id and @remaining[class.index] > 0

  @remaining[class.index] -= 1
  (index, generation) = heap.pools[class.index].draw()
  Block { class, index, generation, heap: heap.id }
}

internal inline fn Promise.recycle<n>(edit self, edit heap: BlockHeap<n>, block: Block<n>) {
  proved require @heap == heap.id and heap.has(block)

  index = block.class.index
  received = @received[index].checked_add(1) else count_is_full()
  heap.pools[index].free(block.index)
  heap.pools[index].reserve(1)
  @received[index] = received
  @fewest[index] = min(@fewest[index], @remaining[index])
  @remaining[index] += 1
}

internal inline fn Promise.close<n>(self, edit heap: BlockHeap<n>) -> Report<n> {
  proved require @heap == heap.id

  heap.open_tickets -= 1
  var classes =
    [Usage { block_size: 0, reserved: 0, drawn: 0, recycled: 0, peak: 0, released: 0 }; n]
  for index, left in @remaining {
    heap.pools[index].unreserve(left)
    classes[index] = Usage {
      block_size: heap.pools[index].block_size,
      reserved: @reserved[index],
      drawn: @received[index] - left,
      recycled: @received[index] - @reserved[index],
      peak: @reserved[index] - min(@fewest[index], left),
      released: left,
    }
  }

  Report { classes }
}

// These have names so that claims can allow just these panics.

internal fn too_many_tickets() -> never { panic("one heap has 2^63 tickets open") }

internal fn count_is_full() -> never { panic("one ticket has had 2^63 blocks of a class") }
