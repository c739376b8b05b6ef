import promised { Plan, Shortage }
import runtime
import sim
import tasks
import ./helpers { availability, heap_with, large, medium, must_reserve, plan_for, refusal, small }

test "a ticket gets its blocks after others have taken all the rest" {
  var heap = heap_with(5, 1, 0)
  var ticket = heap.reserve(plan_for(2, 1, 0))
  expect availability(heap) == [3, 0, 0] and heap.reserved(small) == 2

  var taken = 0
  while heap.allocate(small) is not none { taken += 1 }
  expect taken == 3 and heap.allocate(medium) is none

  for class in [small, medium, small] { expect heap.has(heap.draw(edit ticket, class)) }
  heap.close(take ticket)
  expect availability(heap) == [0, 0, 0]
}

test "a refusal in the last class leaves the earlier ones alone" {
  var heap = heap_with(4, 4, 1)
  shortage = try refusal(edit heap, plan_for(2, 4, 2))
  expect shortage == Shortage { class_index: 2, needed: 2, available: 1 }
  expect "{shortage}" == "the plan needs 2 of class 2's blocks, with 1 available"
  expect availability(heap) == [4, 4, 1]
  expect refusal(edit heap, plan_for(4, 4, 1)) is none
}

test "a full heap accepts a plan that needs nothing" {
  var heap = heap_with(0, 0, 0)
  expect refusal(edit heap, Plan<3>.nothing()) is none
}

test "closing gives back only what wasn't drawn" {
  var heap = heap_with(4, 0, 2)
  var ticket = heap.reserve(plan_for(3, 0, 2))
  block = heap.draw(edit ticket, small)
  heap.close(take ticket)
  expect availability(heap) == [3, 0, 2] and heap.reserved(small) == 0 and heap.has(block)
}

test "a ticket can't go beyond its plan, even after freeing what it drew" {
  var heap = heap_with(9, 9, 9)
  var ticket = heap.reserve(plan_for(1, 0, 0))
  heap.free(heap.draw(edit ticket, small))
  expect heap.try_draw(edit ticket, each(small, large)) is none
  expect availability(heap) == [9, 9, 9]
  heap.close(take ticket)
}

type TicketMisuse = overdraw | draw_foreign | try_draw_foreign | close_foreign

// The heap has a block reserved for someone else, which each misuse would otherwise steal.
fn commit(misuse: TicketMisuse) {
  var heap = heap_with(1, 0, 0), other = heap_with(1, 0, 0)
  _victim = must_reserve(edit heap, Plan.block(small))
  var empty = must_reserve(edit heap, Plan<3>.nothing())
  var foreign = must_reserve(edit other, Plan.block(small))
  match misuse {
    :overdraw => _ = heap.draw(edit empty, small)
    :draw_foreign => _ = heap.draw(edit foreign, small)
    :try_draw_foreign => _ = heap.try_draw(edit foreign, large)
    :close_foreign => heap.close(take foreign)
  }

  panic("the misuse was accepted")
}

test "drawing beyond a plan, or on another heap, panics" {
  sim.allow_panics(1)
  misuse = each(TicketMisuse.all)
  expect tasks.isolated(() => commit(misuse)) fails tasks.StopReport { .. }
  expect runtime.last_stop()?.kind == "Requires"
}
