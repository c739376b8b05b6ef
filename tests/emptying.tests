import promised { BlockHeap, Plan, Ticket, TicketsOpen }
import runtime
import sim
import tasks
import ./helpers {
  allocate_many, draw_medium, heap_with, large, medium, must_allocate, must_reserve, refusal,
}

fn expect_all_available(heap: BlockHeap<3>, mediums: u32, larges: u32 = 0) {
  expect heap.available(medium) == mediums and heap.available(large) == larges
  expect heap.reserved(medium) == 0 and heap.reserved(large) == 0
}

test "emptying frees the blocks of every class, and finds none the second time" {
  var heap = heap_with(mediums: 4, larges: 2)
  _ = allocate_many(edit heap, medium, 3)
  _ = must_allocate(edit heap, large)
  expect heap.free_all() == 4
  expect_all_available(heap, 4, 2)
  expect heap.free_all() == 0
  expect_all_available(heap, 4, 2)
}

test "emptying a new heap frees nothing, and a class with no blocks keeps its size" {
  var heap = heap_with(mediums: 5, larges: 0)
  expect heap.free_all() == 0
  expect_all_available(heap, 5, 0)
  expect heap.class_for(100) == large
}

test "the handles, links and indexes of emptied blocks give nothing" {
  var heap = heap_with(mediums: 3)
  var ticket = heap.reserve(Plan.repeat(2, draw_medium))
  a = heap.draw(edit ticket, medium)
  b = heap.draw(edit ticket, medium)
  heap.close(take ticket)
  expect heap.free_all() == 2
  for block in [a, b] {
    expect not heap.has(block) and heap.follow(block.link()) is none
    expect heap.block_at(medium, block.index) is none
  }
}

type UseAfterEmptying = free | read | recycle

fn commit(misuse: UseAfterEmptying) {
  var heap = heap_with(mediums: 1)
  block = must_allocate(edit heap, medium)
  heap.free_all()
  var ticket = heap.reserve(Plan.sequence([Plan.recycle(1, medium), draw_medium]))
  match misuse {
    :free => heap.free(block)
    :read => _ = heap.bytes(block)[0]
    :recycle => heap.recycle(edit ticket, block)
  }

  panic("the misuse was accepted")
}

test "freeing, reading or recycling an emptied block panics" {
  sim.allow_panics(1)
  misuse = each(UseAfterEmptying.all)
  expect tasks.isolated(() => commit(misuse)) fails tasks.StopReport { .. }
  expect runtime.last_stop()?.kind == "Requires"
}

test "an earlier job's handles and links never give a later job's blocks" {
  var heap = heap_with(mediums: 3)
  var stale = allocate_many(edit heap, medium, 3)
  for _ in 0..3 {
    expect heap.free_all() == 3
    fresh = allocate_many(edit heap, medium, 3)
    expect stale.all(block => not heap.has(block) and heap.follow(block.link()) is none)
    stale.extend(fresh)
  }
}

test "a full heap accepts its largest plan once it's emptied" {
  var heap = heap_with(mediums: 1000)
  _ = allocate_many(edit heap, medium, 1000)
  plan = Plan.repeat(1000, draw_medium)
  expect refusal(edit heap, plan) is not none
  expect heap.free_all() == 1000

  var ticket = heap.reserve(plan)
  indexes = List.filled_by(1000, _ => heap.draw(edit ticket, medium).index)
  report = heap.close(take ticket)
  expect Set.of(indexes).size == 1000
  expect "{report}" == "drew 1000 of 1000 x 64 B, and left 0 of 64000 bytes unused"
  expect heap.free_all() == 1000
}

test "blocks that were already freed or recycled aren't counted" {
  var heap = heap_with(mediums: 6)
  blocks = allocate_many(edit heap, medium, 4)
  heap.free(blocks[0])
  var ticket = heap.reserve(Plan.recycle(1, medium))
  heap.recycle(edit ticket, blocks[1])
  heap.close(take ticket)
  expect heap.free_all() == 2
  expect_all_available(heap, 6)
}

test "emptying doesn't clear a block's bytes" {
  var heap = heap_with(mediums: 1)
  first = must_allocate(edit heap, medium)
  heap.bytes(first).fill(7)
  expect heap.free_all() == 1
  second = must_allocate(edit heap, medium)
  expect heap.bytes(second) == [7; 64]
}

test "emptying one heap leaves another alone" {
  var first = heap_with(mediums: 1), second = heap_with(mediums: 1)
  _ = must_allocate(edit first, medium)
  block = must_allocate(edit second, medium)
  second.bytes(block).fill(7)
  expect first.free_all() == 1
  expect second.has(block) and second.bytes(block) == [7; 64]
  expect second.follow(block.link()) == block
}

test "emptying leaves an update the block that it counts on recycling" {
  var heap = heap_with(mediums: 1)
  mine = must_allocate(edit heap, medium)
  heap.bytes(mine).fill(7)
  var ticket = heap.reserve(Plan.sequence([Plan.recycle(1, medium), draw_medium]))
  expect heap.free_all() fails TicketsOpen { count: 1 }
  expect heap.follow(mine.link()) == mine and heap.bytes(mine) == [7; 64]
  expect refusal(edit heap, draw_medium) is not none

  heap.recycle(edit ticket, mine)
  _ = heap.draw(edit ticket, medium)
  report = heap.close(take ticket)
  expect "{report}" == "peaked at 0 of 0 x 64 B (drew 1, recycled 1), and left 0 of 0 bytes unused"
  expect heap.free_all() == 1
}

test "emptying leaves an update the blocks that it drew" {
  var heap = heap_with(mediums: 2)
  var ticket = heap.reserve(Plan.repeat(2, draw_medium))
  a = heap.draw(edit ticket, medium)
  expect heap.free_all() fails TicketsOpen { count: 1 }
  expect heap.available(medium) == 0 and heap.reserved(medium) == 1
  heap.bytes(a).fill(7)

  _ = heap.draw(edit ticket, medium)
  expect heap.free_all() fails TicketsOpen { count: 1 }
  heap.close(take ticket)
  expect heap.free_all() == 2
  expect_all_available(heap, 2)
}

test "a refusal counts this heap's open tickets, even one for nothing" {
  plans = [0, 1, 2].map(count => Plan.repeat(count, draw_medium))
  var heap = heap_with(mediums: 4), other = heap_with(mediums: 1), tickets = List<Ticket<3>>()
  _ = (must_allocate(edit heap, medium), must_allocate(edit other, medium))
  for plan in plans { tickets.push(must_reserve(edit heap, plan)) }

  expect refusal(edit heap, draw_medium) is not none
  expect (other.free_all() catch refused { panic("{refused}") }) == 1
  for open in reverse 1..=3 {
    expect heap.free_all() fails TicketsOpen { count } and count == open
    heap.close(tickets.remove(each(0..open)))
  }

  tickets.drop_empty()
  expect heap.free_all() == 1
  expect_all_available(heap, 4)
}

expect "{TicketsOpen { count: 1 }}" == "the heap can't be emptied with 1 ticket open"
expect "{TicketsOpen { count: 3 }}" == "the heap can't be emptied with 3 tickets open"
