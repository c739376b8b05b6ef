// Jobs share a heap as README.md shows, and some of them are stopped with tickets open.

import sharing { SharedHeap, with_ticket }
import sim
import tasks
import ./helpers { Stop, get_stopped, limits, node, plan_nodes, shared_heap_of }

locked port Memory = SharedHeap<2>

fn counts() -> (u32, u32) { (Memory.available(node), Memory.reserved(node)) }

test "a stopped job's ticket is closed, and what it drew stays in use"
    with Memory = shared_heap_of(10) {
  sim.allow_panics(1)
  stop = each(Stop.all)
  expect tasks.isolated(limits: limits, () => with_ticket(Memory, plan_nodes(4), ticket => {
    _ = Memory.draw(ticket, node)
    get_stopped(stop)
  })) fails tasks.StopReport { .. }

  expect counts() == (9, 0)
  expect Memory.free_all() == 1
  expect with_ticket(Memory, plan_nodes(10), _ => counts()) == (0, 10)
}

test "healthy tasks' tickets are closed when another task of their job panics"
    with Memory = shared_heap_of(10) {
  sim.allow_panics(1)
  expect tasks.isolated(() => tasks.each_index(3, number => if number < 2 {
    with_ticket(Memory, plan_nodes(1), _ => _ = tasks.sleep(1h))
  } else {
    _ = tasks.sleep(1s)
    get_stopped(:by_panic)
  })) fails tasks.StopReport { .. }

  expect counts() == (10, 0)
  expect Memory.free_all() == 0
}
