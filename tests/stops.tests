// A task that's stopped never closes the ticket that it holds. These tests show what that does to a
// shared heap, and how a program can have the ticket closed anyway.

import promised { BlockHeap, Plan, Ticket, TicketsOpen }
import sim
import tasks
import ./helpers { Stop, draw_one, get_stopped, heap_with, limits, must_reserve, plan_for, small }

// Each operation is for small blocks.
port Memory {
  reserve(plan: Plan<3>) -> Ticket<3>
  draw(edit ticket: Ticket<3>)
  close(take ticket: Ticket<3>)

  // These keep the ticket inside the lock, and name it by a number.
  lend() -> Int
  give_back(id: Int)

  reserved() -> u32
}

locked type LockedHeap { heap: BlockHeap<3>, lent: Map<Int, Ticket<3>> = Map(), last_id: Int = 0 }

LockedHeap is Memory {
  fn reserve(edit self, plan: Plan<3>) -> Ticket<3> { must_reserve(edit @heap, plan) }

  fn draw(edit self, edit ticket: Ticket<3>) { _ = @heap.draw(edit ticket, small) }

  fn close(edit self, take ticket: Ticket<3>) { @heap.close(take ticket) }

  fn lend(edit self) -> Int {
    @last_id += 1
    ticket = must_reserve(edit @heap, Plan.block(small))
    if @lent.put(@last_id, take ticket) is some(_earlier) { panic("no id is used twice") }
    @last_id
  }

  // A cleanup may run twice, so a second call does nothing.
  fn give_back(edit self, id: Int) {
    if @lent.swap_remove(id) is some(ticket) { @heap.close(take ticket) }
  }

  fn reserved(self) -> u32 { @heap.reserved(small) }
}

fn LockedHeap.finish(take self) {
  LockedHeap { lent, .. } = take self
  lent.drop_empty()
}

// Unlike a ticket, this is cleaned up however its task ends.
unique type Lease { id: Int } cleanup Memory.give_back(id)

test "a stopped task's blocks stay reserved, and other promises are still kept" {
  sim.allow_panics(1)
  stop = each(Stop.all)
  var memory = LockedHeap { heap: heap_with(2, 0, 0) }
  with Memory = edit memory {
    var mine = Memory.reserve(draw_one)
    _ = tasks.isolated(limits: limits, () => {
      theirs = Memory.reserve(draw_one)
      get_stopped(stop)
      Memory.close(take theirs)
    }) catch tasks.StopReport(_) {}

    Memory.draw(edit mine)
    Memory.close(take mine)
    expect Memory.reserved() == 1
  }

  memory.finish()
}

test "a lost ticket counts as open, and the rest of the heap can still be used" {
  sim.allow_panics(1)
  the_rest = plan_for(6, 0, 0)
  var memory = LockedHeap { heap: heap_with(10, 0, 0) }
  with Memory = edit memory {
    expect tasks.isolated(() => {
      theirs = Memory.reserve(plan_for(4, 0, 0))
      get_stopped(:by_panic)
      Memory.close(take theirs)
    }) fails tasks.StopReport { .. }
  }

  expect memory.heap.available(small) == 6 and memory.heap.reserved(small) == 4
  expect memory.heap.free_all() fails TicketsOpen { count: 1 }
  with Memory = edit memory {
    var mine = Memory.reserve(the_rest)
    for _ in 0..6 { Memory.draw(edit mine) }
    Memory.close(take mine)
  }

  memory.finish()
}

test "a ticket that stays inside the lock is closed when its task is stopped" {
  sim.allow_panics(1)
  stop = each(Stop.all)
  var memory = LockedHeap { heap: heap_with(1, 0, 0) }
  with Memory = edit memory {
    expect tasks.isolated(limits: limits, () => {
      _lease = Lease { id: Memory.lend() }
      get_stopped(stop)
    }) fails tasks.StopReport { .. }

    expect Memory.reserved() == 0
  }

  expect memory.last_id == 1
  memory.finish()
}
