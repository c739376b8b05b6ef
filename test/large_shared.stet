// Stops jobs in every way on several real cores, beside updates that have to finish. Then it stops
// a job that has 10,000 tickets open.

import cores
import promised { Class, Plan, SizeClass }
import sharing { SharedHeap, with_ticket }
import tasks

const worker_count = 4
const many = 10_000

locked port Memory = SharedHeap<worker_count>

type Stop = by_panic | by_memory_limit | by_cpu_limit | by_recursion

fn limits_for(stop: Stop) -> tasks.Limits {
  match stop {
    :by_memory_limit => tasks.Limits { memory: 16 << 20 }
    :by_cpu_limit => tasks.Limits { cpu: :total(100ms) }
    :by_panic | :by_recursion => tasks.Limits {}
  }
}

fn blocks_of(class: Class<worker_count>, count: Size) -> Plan<worker_count> {
  Plan.repeat(count, Plan.block(class))
}

fn update(class: Class<worker_count>) {
  with_ticket(Memory, blocks_of(class, 2), ticket => {
    Memory.recycle(ticket, Memory.draw(ticket, class))
  })
}

// allow(may-not-terminate): it's meant to run out of stack.
fn recurse(class: Class<worker_count>) {
  update(class)
  recurse(class)
  update(class)
}

// A job that runs into a limit keeps calling the heap, so that the stop may come during a call.
fn get_stopped(class: Class<worker_count>, stop: Stop) {
  match stop {
    :by_panic => panic("the job has a bug")
    :by_memory_limit => {
      var hoard = List<List<u8>>()
      loop {
        hoard.push(List.filled(1 << 20, u8(1)))
        update(class)
      }
    }
    :by_cpu_limit => loop { update(class) }
    :by_recursion => recurse(class)
  }
}

// Each worker has a class of its own, so it knows what the counts should be.
fn run_worker(class: Class<worker_count>) {
  for stop in Stop.all {
    was_stopped = {
      tasks.isolated(
        limits: limits_for(stop),
        () => with_ticket(Memory, blocks_of(class, 4), _ => get_stopped(class, stop)),
      )
      false
    } catch tasks.StopReport(_) {
      true
    }

    if not was_stopped { panic("the job wasn't stopped {stop}") }
    if Memory.reserved(class) != 0 { panic("a job that was stopped {stop} kept its blocks") }
    for _ in 0..many { update(class) }
  }
}

fn stop_with_many_tickets(class: Class<worker_count>) {
  tasks.isolated(() => tasks.each_index(many, _ => with_ticket(Memory, blocks_of(class, 1), _ => {
    if Memory.available(class) == 0 { panic("the job has a bug") }
    _ = tasks.sleep(10s)
  }))) catch tasks.StopReport(_) {}

  if Memory.available(class) != many { panic("a block was lost") }
}

fn main() {
  with Memory = SharedHeap.new([SizeClass { block_size: 64, block_count: many }; worker_count]) {
    classes = List.filled_by(worker_count, index => Class<worker_count>.at(index))
    _ = cores.map(classes, run_worker)

    // A job that's stopped between its draw and its recycle leaves that block in use.
    in_use = classes.sum(class => many - Int(Memory.available(class)))
    if Memory.free_all() != in_use { panic("a block is neither available nor in use") }
    stop_with_many_tickets(Class<worker_count>.at(0))
    if Memory.free_all() != 0 { panic("a block is still in use") }
  }
}
