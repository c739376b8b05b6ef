// Runs several callers' steps on a heap and on a plain model, which keeps no counts of its own and
// works each one out from its lists.

import promised { Block, BlockHeap, Class, Ticket }
import ./helpers { heap_with, large, medium, plan_for, small }

type Few = u8 where it <= 3
type Capacity = u8 where it <= 6

// A u8 picks one of the open tickets, or one of the blocks in use.
type Step = reserve([Few; 3]) | draw(u8, Class<3>) | close(u8) | allocate(Class<3>) | free(u8)

// A promise lists one class for each block.
data Promise { owed: List<Class<3>>, drawn: List<Class<3>> = [] }
data Marked { block: Block<3>, mark: u8 }

type Model {
  capacities: [Capacity; 3],
  promises: List<Promise> = [],
  in_use: List<Marked> = [],
  freed: List<Block<3>> = [],
}

fn count_of(classes: [Class<3>], class: Class<3>) -> Int { classes.count(each => each == class) }

fn Model.owed(self, class: Class<3>) -> Int {
  @promises.sum(promise => count_of(promise.owed, class))
}

fn Model.available(self, class: Class<3>) -> Int {
  used = @in_use.count(marked => marked.block.class == class)
  Int(@capacities[class.index]) - used - @owed(class)
}

// Fills a new block with a mark of its own, which shows if anyone else is given its bytes.
fn Model.receive(edit self, edit heap: BlockHeap<3>, block: Block<3>, class: Class<3>) {
  expect block.class == class
  mark = u8.wrap(@in_use.size + @freed.size)
  heap.bytes(block).fill(mark)
  @in_use.push(Marked { block, mark })
}

fn Model.compare(self, heap: BlockHeap<3>) {
  for class in [small, medium, large] {
    expect heap.available(class) == @available(class) and heap.reserved(class) == @owed(class)
  }

  expect @in_use.all(marked => heap.bytes(marked.block).all(byte => byte == marked.mark))
  expect not @freed.any(block => heap.has(block))
}

fn Model.run(edit self, edit heap: BlockHeap<3>, edit tickets: List<Ticket<3>>, step: Step) {
  match step {
    :reserve([smalls, mediums, larges]) => {
      owed = [small].repeat(smalls) + [medium].repeat(mediums) + [large].repeat(larges)
      fits = owed.all(class => count_of(owed, class) <= @available(class))
      ticket = heap.reserve(plan_for(smalls, mediums, larges)) catch _ {
        expect not fits
        return
      }

      tickets.push(take ticket)
      expect fits
      @promises.push(Promise { owed })
    }
    :draw(pick, class) => if not tickets.is_empty() {
      at = pick % tickets.size
      drawn = heap.try_draw(edit tickets[at], class)
      edit promise = @promises[at]
      expect (drawn is not none) == promise.owed.has(class)
      (some(block), some(position)) = (drawn, promise.owed.find(class)) else return
      promise.drawn.push(promise.owed.remove(position))
      @receive(edit heap, block, class)
    }
    :close(pick) => if not tickets.is_empty() {
      at = pick % tickets.size
      report = heap.close(tickets.remove(at))
      promise = @promises.remove(at)
      for class in [small, medium, large] {
        expect report.usage(class).unused() == count_of(promise.owed, class)
        expect report.usage(class).drawn == count_of(promise.drawn, class)
      }
    }
    :allocate(class) => {
      allocated = heap.allocate(class)
      expect (allocated is not none) == (@available(class) > 0)
      if allocated is some(block) { @receive(edit heap, block, class) }
    }
    :free(pick) => if not @in_use.is_empty() {
      block = @in_use.remove(pick % @in_use.size).block
      heap.free(block)
      @freed.push(block)
    }
  }
}

test "a heap agrees with plain lists" (capacities: [Capacity; 3], steps: List<Step>) {
  var heap = heap_with(capacities[0], capacities[1], capacities[2])
  var model = Model { capacities }, tickets = List<Ticket<3>>()
  for step in steps {
    model.run(edit heap, edit tickets, step)
    model.compare(heap)
  }

  // However the run went, every promise is still kept in full.
  while model.promises.first() is some(promise) {
    for class in copy promise.owed { model.run(edit heap, edit tickets, :draw(0, class)) }
    model.run(edit heap, edit tickets, :close(0))
    model.compare(heap)
  }

  tickets.drop_empty()
}
