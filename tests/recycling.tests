import promised { Block, BlockHeap, Class, Plan, SizeClass, Usage }
import runtime
import sim
import tasks
import ./helpers {
  allocate_many, draw_medium, heap_with, large, medium, must_allocate, must_reserve, recycle_medium,
  refusal,
}

fn expect_others_refused(edit heap: BlockHeap<3>) {
  expect heap.allocate(medium) is none and refusal(edit heap, draw_medium) is not none
}

test "999 blocks are rebuilt with one to spare, and nobody else ever gets it" {
  var heap = heap_with(mediums: 1000)
  originals = allocate_many(edit heap, medium, 999)
  for number, block in originals { heap.bytes(block).store_le32(0, u32(number)) }

  var ticket = heap.reserve(Plan.repeat(999, Plan.sequence([draw_medium, recycle_medium])))
  expect heap.reserved(medium) == 1
  expect_others_refused(edit heap)
  var rebuilt = List<Block<3>>()
  for original in originals {
    block = heap.draw(edit ticket, medium)
    expect_others_refused(edit heap)
    heap.copy_bytes(original, 0, block, 0, 64)
    expect_others_refused(edit heap)
    heap.recycle(edit ticket, original)
    expect_others_refused(edit heap)
    rebuilt.push(block)
  }

  report = heap.close(take ticket)
  for number, block in rebuilt { expect heap.bytes(block).load_le32(0) == number }
  expect originals.all(block => heap.follow(block.link()) is none)
  expect report.usage(medium).released == 1 and heap.available(medium) == 1
  expect "{report}"
    == "peaked at 1 of 1 x 64 B (drew 999, recycled 999), and left 0 of 64 bytes unused"
}

test "a full heap accepts a plan that recycles before it draws" {
  var heap = heap_with(mediums: 4)
  blocks = allocate_many(edit heap, medium, 4)
  var ticket = heap.reserve(Plan.sequence([Plan.recycle(3, medium), draw_medium, draw_medium]))
  expect heap.reserved(medium) == 0
  for block in blocks[..3] { heap.recycle(edit ticket, block) }
  expect ticket.left(medium) == 3 and heap.reserved(medium) == 3 and heap.available(medium) == 0

  for _ in 0..2 { _ = heap.draw(edit ticket, medium) }
  report = heap.close(take ticket)
  expect report.usage(medium).released == 1 and heap.available(medium) == 1
  expect "{report}" == "peaked at 0 of 0 x 64 B (drew 2, recycled 3), and left 0 of 0 bytes unused"
}

test "a report compares the peak with what was reserved" {
  var heap = heap_with(mediums: 2, larges: 3)
  one = Plan.sequence([draw_medium, recycle_medium])
  two = Plan.sequence([draw_medium, draw_medium, recycle_medium, recycle_medium])
  plan = Plan.sequence([
    Plan.repeat(10, Plan.alternatives([one, two])),
    Plan.repeat(3, Plan.block(large)),
  ])
  var ticket = heap.reserve(plan)
  expect heap.reserved(medium) == 2 and heap.reserved(large) == 3
  for _ in 0..4 {
    block = heap.draw(edit ticket, medium)
    heap.recycle(edit ticket, block)
  }

  _ = heap.draw(edit ticket, large)
  report = heap.close(take ticket)
  (mediums, larges) = (report.usage(medium), report.usage(large))
  expect mediums
    == Usage { block_size: 64, reserved: 2, drawn: 4, recycled: 4, peak: 1, released: 2 }
  expect larges
    == Usage { block_size: 512, reserved: 3, drawn: 1, recycled: 0, peak: 1, released: 2 }
  expect mediums.unused() == 1 and larges.unused() == 2
  expect (report.reserved_bytes(), report.drawn_bytes(), report.unused_bytes()) == (1664, 768, 1088)
  expect "{report}"
    == "peaked at 1 of 2 x 64 B (drew 4, recycled 4), 1 of 3 x 512 B (drew 1, recycled 0), "
      + "and left 1088 of 1664 bytes unused"
}

test "a block can be recycled into another ticket, which then holds more than it reserved" {
  var heap = heap_with(mediums: 3)
  var giver = heap.reserve(draw_medium)
  var taker = must_reserve(edit heap, draw_medium)
  block = heap.draw(edit giver, medium)
  heap.recycle(edit taker, block)
  expect giver.left(medium) == 0 and taker.left(medium) == 2
  expect heap.reserved(medium) == 2 and heap.available(medium) == 1

  expect "{heap.close(take giver)}" == "drew 1 of 1 x 64 B, and left 0 of 64 bytes unused"
  report = heap.close(take taker)
  expect report.usage(medium).released == 2 and heap.available(medium) == 3
  expect "{report}"
    == "peaked at 0 of 1 x 64 B (drew 0, recycled 1), and left 64 of 64 bytes unused"
}

test "a recycled block is gone for good, and its bytes aren't cleared" {
  var heap = heap_with(mediums: 1)
  a = must_allocate(edit heap, medium)
  heap.bytes(a).fill(7)
  var ticket = heap.reserve(Plan.sequence([recycle_medium, draw_medium]))
  heap.recycle(edit ticket, a)
  expect not heap.has(a) and heap.follow(a.link()) is none

  b = heap.draw(edit ticket, medium)
  expect heap.bytes(b) == [7; 64]
  expect heap.follow(a.link()) is none and heap.follow(b.link()) == b
  heap.close(take ticket)
}

type RecycleMisuse = recycle_again | free_again | foreign_block | foreign_ticket | foreign_heap

// The other heap's block differs from b only in its heap.
fn commit(misuse: RecycleMisuse) {
  var heap = heap_with(mediums: 1), other = heap_with(mediums: 1)
  a = must_allocate(edit heap, medium)
  other.free(must_allocate(edit other, medium))
  foreign_block = must_allocate(edit other, medium)
  var ticket = heap.reserve(Plan.sequence([recycle_medium, draw_medium]))
  var foreign_ticket = must_reserve(edit other, recycle_medium)
  heap.recycle(edit ticket, a)
  b = heap.draw(edit ticket, medium)
  match misuse {
    :recycle_again => heap.recycle(edit ticket, a)
    :free_again => heap.free(a)
    :foreign_block => heap.recycle(edit ticket, foreign_block)
    :foreign_ticket => heap.recycle(edit foreign_ticket, b)
    :foreign_heap => other.recycle(edit foreign_ticket, b)
  }

  panic("the misuse was accepted")
}

// A `require` is tested before the call's body runs, so nothing has changed.
test "a recycled block, or another heap's block or ticket, panics" {
  sim.allow_panics(1)
  misuse = each(RecycleMisuse.all)
  expect tasks.isolated(() => commit(misuse)) fails tasks.StopReport { .. }
  expect runtime.last_stop()?.kind == "Requires"
}

test "a plain free in place of a recycle goes to the heap, and leaves the plan" {
  var heap = heap_with(mediums: 2)
  var ticket = heap.reserve(Plan.sequence([draw_medium, recycle_medium, draw_medium]))
  expect heap.reserved(medium) == 1
  heap.free(heap.draw(edit ticket, medium))
  expect ticket.left(medium) == 0 and heap.try_draw(edit ticket, medium) is none
  expect heap.available(medium) == 2
  heap.close(take ticket)
}
