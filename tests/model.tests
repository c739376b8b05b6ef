// Runs several callers' steps on a heap and on a plain model, which keeps no counts of its own and
// works each one out from its lists.

import promised { Block, BlockHeap, Class, Link, Ticket, TicketsOpen, Usage, link_size }
import ./helpers { bytes_of, heap_with, large, medium, plan_for, small }

// Every block has room for a link.
const block_sizes: [Size; 3] = [16, 64, 256]

type Few = u8 where it <= 3
type Capacity = u8 where it <= 6

// A u8 picks one of the open tickets, or one of the blocks in use.
type Step =
  | reserve([Few; 3])
  | draw(u8, Class<3>)
  | close(u8)
  | allocate(Class<3>)
  | free(u8)
  | recycle(u8, u8)
  | copy_bytes(Spot, Spot, u16)
  | store_link(u8, Spot)
  | free_all

// A place in one of the blocks in use. Each number is cut down to what there is.
data Spot { pick: u8, offset: u16 }

// The model's ticket. It lists one class for each block, and each call that was made on it.
data Booking { reserved: List<Class<3>>, owed: List<Class<3>>, calls: List<Call> = [] }
type Call = draw(Class<3>) | recycle(Class<3>)
data Marked { block: Block<3>, bytes: List<u8> }

type Model {
  capacities: [Capacity; 3],
  bookings: List<Booking> = [],
  in_use: List<Marked> = [],
  freed: List<Block<3>> = [],
}

fn count_of(classes: [Class<3>], class: Class<3>) -> Int { classes.count(each => each == class) }

fn level_after(calls: [Call], class: Class<3>) -> Int {
  calls.count(call => call == :draw(class)) - calls.count(call => call == :recycle(class))
}

fn Booking.compare(self, usage: Usage, class: Class<3>) {
  levels = List.filled_by(@calls.size + 1, done => level_after(@calls[..done], class))
  peak = levels.max() else panic("there's a level at the start")
  expect usage.reserved == count_of(@reserved, class) and usage.peak == peak
  expect usage.drawn == @calls.count(call => call == :draw(class))
  expect usage.recycled == @calls.count(call => call == :recycle(class))
  expect usage.unused() == count_of(@reserved, class) - peak
  expect usage.released == count_of(@owed, class)
}

fn Model.owed(self, class: Class<3>) -> Int {
  @bookings.sum(booking => count_of(booking.owed, class))
}

fn Model.available(self, class: Class<3>) -> Int {
  used = @in_use.count(marked => marked.block.class == class)
  Int(@capacities[class.index]) - used - @owed(class)
}

// Fills a new block with a pattern of its own, which shows if anyone else is given its bytes, or if
// a copy takes the wrong ones.
fn Model.receive(edit self, edit heap: BlockHeap<3>, block: Block<3>, class: Class<3>) {
  expect block.class == class
  mark = @in_use.size + @freed.size
  bytes = List.filled_by(heap.bytes(block).size, at => u8.wrap(mark + 37 * at))
  heap.bytes(block).copy_from(bytes)
  @in_use.push(Marked { block, bytes })
}

// Reads all of the bytes first, and then writes them one at a time.
fn Model.copy_bytes(edit self, edit heap: BlockHeap<3>, from: Spot, to: Spot, wanted: u16) {
  source = copy @in_use[from.pick % @in_use.size]
  edit target = @in_use[to.pick % @in_use.size]
  from_offset = from.offset % (source.bytes.size + 1)
  to_offset = to.offset % (target.bytes.size + 1)
  length = min(wanted, min(source.bytes.size - from_offset, target.bytes.size - to_offset))
  for at in 0..length {
    target.bytes[to_offset + at] = source.bytes[from_offset + at]
  }

  heap.copy_bytes(source.block, from_offset, target.block, to_offset, length)
}

// The link may be to a block that has already been freed.
fn Model.store_link(edit self, edit heap: BlockHeap<3>, pick: u8, spot: Spot) {
  known = @in_use.map(marked => marked.block) + @freed
  target = known[pick % known.size]
  edit holder = @in_use[spot.pick % @in_use.size]
  offset = spot.offset % (holder.bytes.size - link_size + 1)
  holder.bytes[offset..offset + link_size].copy_from(bytes_of(target.link()))

  target.link().store(edit heap.bytes(holder.block), offset)
}

// Whatever stores and copies have left at an offset, it leads to the block in use with that link.
fn Model.compare_links(self, heap: BlockHeap<3>) {
  owners = Map.of(@in_use, marked => (copy bytes_of(marked.block.link())[..], marked.block))
  for holder in @in_use {
    for offset in 0..=holder.bytes.size - link_size {
      expect heap.follow(Link.load(heap.bytes(holder.block), offset))
        == owners.get(holder.bytes[offset..offset + link_size])
    }
  }
}

fn Model.compare(self, heap: BlockHeap<3>) {
  for class in [small, medium, large] {
    expect heap.available(class) == @available(class) and heap.reserved(class) == @owed(class)
  }

  expect @in_use.all(marked => heap.bytes(marked.block) == marked.bytes)
  expect not @freed.any(block => heap.has(block))
  expect @in_use.all(marked => heap.follow(marked.block.link()) == marked.block)
  expect @freed.all(block => heap.follow(block.link()) is none)
}

fn Model.run(edit self, edit heap: BlockHeap<3>, edit tickets: List<Ticket<3>>, step: Step) {
  match step {
    :reserve([smalls, mediums, larges]) => {
      owed = [small].repeat(smalls) + [medium].repeat(mediums) + [large].repeat(larges)
      fits = owed.all(class => count_of(owed, class) <= @available(class))
      ticket = heap.reserve(plan_for(smalls, mediums, larges)) catch _ {
        expect not fits
        return
      }

      tickets.push(take ticket)
      expect fits
      @bookings.push(Booking { reserved: owed, owed })
    }
    :draw(pick, class) => if not tickets.is_empty() {
      at = pick % tickets.size
      drawn = heap.try_draw(edit tickets[at], class)
      edit booking = @bookings[at]
      expect (drawn is not none) == booking.owed.has(class)
      (some(block), some(position)) = (drawn, booking.owed.find(class)) else return
      booking.calls.push(:draw(booking.owed.remove(position)))
      @receive(edit heap, block, class)
    }
    :close(pick) => if not tickets.is_empty() {
      at = pick % tickets.size
      report = heap.close(tickets.remove(at))
      booking = @bookings.remove(at)
      for class in [small, medium, large] { booking.compare(report.usage(class), class) }
    }
    :allocate(class) => {
      allocated = heap.allocate(class)
      expect (allocated is not none) == (@available(class) > 0)
      if allocated is some(block) { @receive(edit heap, block, class) }
    }
    :free(pick) => if not @in_use.is_empty() {
      block = @in_use.remove(pick % @in_use.size).block
      heap.free(block)
      @freed.push(block)
    }
    :recycle(ticket_pick, pick) => if not tickets.is_empty() and not @in_use.is_empty() {
      at = ticket_pick % tickets.size
      block = @in_use.remove(pick % @in_use.size).block
      heap.recycle(edit tickets[at], block)
      @freed.push(block)
      @bookings[at].owed.push(block.class)
      @bookings[at].calls.push(:recycle(block.class))
    }
    :copy_bytes(from, to, length) => if not @in_use.is_empty() {
      @copy_bytes(edit heap, from, to, length)
    }
    :store_link(pick, spot) => if not @in_use.is_empty() { @store_link(edit heap, pick, spot) }
    :free_all => @free_all(edit heap)
  }
}

// Every block in use is freed, unless a ticket is open.
fn Model.free_all(edit self, edit heap: BlockHeap<3>) {
  freed = heap.free_all() catch refused {
    expect not @bookings.is_empty() and refused == TicketsOpen { count: @bookings.size }
    return
  }

  expect @bookings.is_empty() and freed == @in_use.size
  @freed.extend(@in_use.map(marked => marked.block))
  @in_use.clear()
}

// A job may leave tickets open. Emptying is tried after it, and again as each of those is closed.
fn check_jobs(capacities: [Capacity; 3], jobs: [List<Step>]) {
  var heap = heap_with(capacities[0], capacities[1], capacities[2], block_sizes)
  var model = Model { capacities }, tickets = List<Ticket<3>>()
  for number, steps in jobs {
    if number > 0 {
      model.free_all(edit heap)
      model.compare(heap)
      while not tickets.is_empty() {
        for step in [Step.close(0), :free_all] { model.run(edit heap, edit tickets, step) }
        model.compare(heap)
      }
    }

    for step in steps {
      model.run(edit heap, edit tickets, step)
      model.compare(heap)
    }

    model.compare_links(heap)
  }

  // However the run went, every promise is still kept in full.
  while model.bookings.first() is some(booking) {
    for class in copy booking.owed { model.run(edit heap, edit tickets, :draw(0, class)) }
    model.run(edit heap, edit tickets, :close(0))
    model.compare(heap)
  }

  tickets.drop_empty()
}

test "a heap agrees with plain lists" (capacities: [Capacity; 3], steps: List<Step>) {
  check_jobs(capacities, [steps])
}

test "an emptied heap agrees with plain lists" (capacities: [Capacity; 3], jobs: [List<Step>; 3]) {
  check_jobs(capacities, jobs)
}

// Random steps seldom make many calls on one ticket, which is what a wrong peak needs to show.
test "one busy ticket agrees with plain lists" (reserved: Few, are_draws: List<Bool>) {
  var heap = heap_with(6, 0, 0, block_sizes)
  var model = Model { capacities: [6, 0, 0] }, tickets = List<Ticket<3>>()
  steps = List.filled(3, Step.allocate(small))
    + [Step.reserve([reserved, 0, 0])]
    + are_draws.map(is_draw => if is_draw { Step.draw(0, small) } else { Step.recycle(0, 0) })
    + [Step.close(0)]

  for step in steps {
    model.run(edit heap, edit tickets, step)
    model.compare(heap)
  }

  tickets.drop_empty()
}
