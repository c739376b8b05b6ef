// Jobs share a SharedHeap as README.md shows, and some of them are stopped with tickets open.

import cores
import promised { Plan, TicketsOpen }
import sharing { with_ticket }
import sim
import tasks
import ./helpers {
  GaveUp, Memory, Stop, counts, get_stopped, limits, medium, plan_for, shared_heap_with,
}

test "a stopped job's ticket is closed, and what it drew stays in use"
    with Memory = shared_heap_with(mediums: 10) {
  sim.allow_panics(1)
  stop = each(Stop.all)
  expect tasks.isolated(limits: limits, () => with_ticket(Memory, plan_for(mediums: 4), ticket => {
    _ = Memory.draw(ticket, medium)
    get_stopped(stop)
  })) fails tasks.StopReport { .. }

  expect counts() == (9, 0)
  expect Memory.free_all() == 1
  expect with_ticket(Memory, plan_for(mediums: 10), _ => counts()) == (0, 10)
}

test "healthy tasks' tickets are closed when another task of their job panics"
    with Memory = shared_heap_with(mediums: 10) {
  sim.allow_panics(1)
  expect tasks.isolated(() => tasks.each_index(3, number => if number < 2 {
    with_ticket(Memory, plan_for(mediums: 1), _ => _ = tasks.sleep(1h))
  } else {
    _ = tasks.sleep(1s)
    get_stopped(:by_panic)
  })) fails tasks.StopReport { .. }

  expect counts() == (10, 0)
  expect Memory.free_all() == 0
}

test "a job that's stopped inside mine loses its own ticket, and not the one that I lent it"
    with Memory = shared_heap_with(mediums: 10) {
  sim.allow_panics(1)
  with_ticket(Memory, plan_for(mediums: 3), mine => {
    expect tasks.isolated(() => {
      _ = Memory.draw(mine, medium)
      with_ticket(Memory, plan_for(mediums: 2), _ => get_stopped(:by_panic))
    }) fails tasks.StopReport { .. }

    expect counts() == (7, 2)
    expect Memory.free_all() fails TicketsOpen { count: 1 }
    for _ in 0..2 { _ = Memory.draw(mine, medium) }
    expect "{Memory.close(mine)}" == "drew 3 of 3 x 64 B, and left 0 of 192 bytes unused"
  })

  expect Memory.free_all() == 3
}

test "what a stopped job recycled and didn't draw becomes available"
    with Memory = shared_heap_with(mediums: 2) {
  sim.allow_panics(1)
  blocks = [try Memory.allocate(medium), try Memory.allocate(medium)]
  links = blocks.map(block => block.link())
  plan = Plan.sequence([Plan.recycle(2, medium), Plan.block(medium)])
  expect tasks.isolated(() => with_ticket(Memory, plan, ticket => {
    for block in blocks { Memory.recycle(ticket, block) }
    _ = Memory.draw(ticket, medium)
    get_stopped(:by_panic)
  })) fails tasks.StopReport { .. }

  expect counts() == (1, 0)
  for link in links { expect Memory.follow(link) is none }
  expect Memory.free_all() == 1
}

type Few = u8 where it <= 2
type Ending = returns | closes | fails_early | stopped(Stop)

// A task reserves a block more than it draws, sleeps, and ends. It may be a job inside its job.
data Task { draws: Few, seconds: Few, ending: Ending, is_isolated: Bool }

// Any of these may be the first call after a stop.
type Question = available | reserved | allocate | reserve | free_all

// Counts draws apart from the heap. A task can't be stopped between a draw and its count.
locked port Drawn = Tally { add, total }

type Tally { count: Int = 0 }

fn Tally.add(edit self) { @count += 1 }

fn Tally.total(self) -> Int { @count }

fn run_task(task: Task) {
  with_ticket(Memory, plan_for(mediums: task.draws + 1), ticket => {
    for _ in 0..task.draws {
      _ = Memory.draw(ticket, medium)
      Drawn.add()
    }

    _ = tasks.sleep(1s * task.seconds)
    match task.ending {
      :returns => {}
      :closes => _ = Memory.close(ticket)
      :fails_early => fail GaveUp {}
      :stopped(stop) => get_stopped(stop)
    }
  })
}

fn as_job<E: Copy>(work: fn() fails E) {
  tasks.isolated(limits: limits, work) catch tasks.StopReport(_) {}
}

fn run_job(job: [Task]) {
  as_job(() => tasks.each_index(job.size, at => if job[at].is_isolated {
    as_job(() => run_task(job[at]))
  } else {
    run_task(job[at])
  })) catch GaveUp(_) {}
}

const capacity = 20

test "however jobs end, just what they drew is in use, and my ticket is still open" (
  jobs: [[Task; 3]; 2],
  first: Question,
) with Memory = shared_heap_with(mediums: capacity), Drawn = Tally {} {
  sim.allow_panics(6)
  with_ticket(Memory, plan_for(mediums: 1), mine => {
    _ = cores.map(jobs, job => run_job(job))
    spare = capacity - 1 - Drawn.total()
    match first {
      :available => expect Memory.available(medium) == spare
      :reserved => expect Memory.reserved(medium) == 1
      :allocate => {
        blocks = List.filled_by(spare, _ => Memory.allocate(medium) else panic("a block was lost"))
        for block in blocks { Memory.free(block) }
      }
      :reserve => with_ticket(Memory, plan_for(mediums: spare), _ => {})
      :free_all => expect Memory.free_all() fails TicketsOpen { count: 1 }
    }

    expect Memory.available(medium) == spare and Memory.reserved(medium) == 1
    _ = Memory.draw(mine, medium)
  })

  expect Memory.free_all() == Drawn.total() + 1
  expect counts() == (capacity, 0)
}
