// This file is only here for its proofs, and the package's users can't import it. It states the
// package's promise from a description all the way to the last draw, using the real calls.

import ./pool { Pool }
import ./promised { Block, BlockHeap, Class, Plan, Ticket }

// A description as a caller thinks of it.
pub type Description =
  | block(Class<3>)
  | sequence(List<Description>)
  | alternatives(List<Description>)
  | repeat(Size, Description)

// What an operation really did.
pub spec type Path = block(Class<3>) | steps(List<Path>)

pub spec fn allows(description: Description, path: Path) -> Bool {
  match description {
    :block(class) => path is :block(drawn) and drawn == class
    :sequence(parts) => path is :steps(steps)
      and steps.size == parts.size
      and every at in 0..parts.size { allows(parts[at], steps[at]) }
    :alternatives(options) => any option in options { allows(option, path) }
    :repeat(at_most, body) => path is :steps(steps)
      and steps.size <= at_most
      and every step in steps { allows(body, step) }
  }
}

pub spec fn drawn(path: Path, class: Class<3>) -> Int {
  match path {
    :block(used) => Int(used == class)
    :steps(steps) => steps.sum(step => drawn(step, class))
  }
}

pub spec fn covers(plan: Plan<3>, description: Description) -> Bool {
  every path: Path {
    every class: Class<3> {
      if allows(description, path) { drawn(path, class) <= plan.need(class) }
    }
  }
}

// No path that a description allows draws more than its plan needs.
pub fn to_plan(description: Description) -> Plan<3> {
  claim if succeeds { covers(result, description) }
  claim terminates

  match description {
    :block(class) => Plan.block(class)
    :sequence(parts) => Plan.sequence(to_plans(parts))
    :alternatives(options) => Plan.alternatives(to_plans(options))
    :repeat(at_most, body) => Plan.repeat(at_most, to_plan(body))
  }
}

fn to_plans(parts: [Description]) -> List<Plan<3>> {
  claim if succeeds {
    result.size == parts.size and every at, part in parts { covers(result[at], part) }
  }

  var plans = List<Plan<3>>()
  for part in parts { plans.push(to_plan(part)) }

  plans
}

// The prover only applies a fact about every class to the ones that a step names.
const all_classes = [Class<3>.at(0), Class<3>.at(1), Class<3>.at(2)]

// What any other caller can do to the heap. A Size picks one of their open tickets.
pub type Action =
  | reserve(Plan<3>)
  | draw(Size, Class<3>)
  | close(Size)
  | allocate(Class<3>)
  | free(Block<3>)
  | overwrite(Block<3>, u8)

pub type Turn = mine(Class<3>) | theirs(Action)

pub spec fn my_draws(turns: [Turn], class: Class<3>) -> Int {
  turns.count(turn => turn is :mine(wanted) and wanted == class)
}

pub spec fn owed(tickets: [Ticket<3>], class: Class<3>) -> Int {
  claim result >= 0 and every ticket in tickets { ticket.left(class) <= result }

  tickets.sum(ticket => Int(ticket.left(class)))
}

// Whether the heap holds blocks for these tickets.
pub spec fn backs(heap: BlockHeap<3>, tickets: [Ticket<3>]) -> Bool {
  (every ticket in tickets { heap.issued(ticket) })
    and every class: Class<3> { heap.reserved(class) == owed(tickets, class) }
}

// The promise. If a description is accepted, every draw along a path that it allows gets a block,
// whatever other callers do in between. The heap ends up owing just what the others are owed.
pub fn follow(
  edit heap: BlockHeap<3>,
  edit others: List<Ticket<3>>,
  plan: Plan<3>,
  description: ProofOnly<Description>,
  path: ProofOnly<Path>,
  turns: [Turn],
) {
  proved require backs(heap, others)
  proved require covers(plan, description) and allows(description, path)
  proved require every class: Class<3> { my_draws(turns, class) <= drawn(path, class) }

  // Freeing panics if one block has been reused 2^63 times.
  claim never panics except [Pool.free]
  claim backs(heap, others)

  var ticket = heap.reserve(plan) catch _ { return }
  for done, turn in turns {
    invariant heap.issued(ticket) and every other in others { heap.issued(other) }
    invariant every class: Class<3> {
      heap.reserved(class) == owed(others, class) + ticket.left(class)
    }

    invariant every class: Class<3> { my_draws(turns[done..], class) <= ticket.left(class) }

    match turn {
      :mine(class) => {
        prove 0 < ticket.left(class) <= heap.reserved(class)
        _ = heap.draw(edit ticket, class)
      }
      :theirs(action) => act(edit heap, edit others, action)
    }
  }

  prove every class: Class<3> { ticket.left(class) <= heap.reserved(class) }
  prove every class in all_classes { ticket.left(class) <= heap.reserved(class) }

  heap.close(take ticket)
}

// A call that would break its `require` is left out, since it panics before it changes anything.
fn act(edit heap: BlockHeap<3>, edit tickets: List<Ticket<3>>, action: Action) {
  proved require every ticket in tickets { heap.issued(ticket) }
  proved require every class: Class<3> { owed(tickets, class) <= heap.reserved(class) }

  claim never panics except [Pool.free]
  claim every ticket in tickets { heap.issued(ticket) }
  claim every ticket: Ticket<3> { heap.issued(ticket) == (old heap).issued(ticket) }
  claim every class: Class<3> {
    heap.reserved(class) - owed(tickets, class)
      == (old heap).reserved(class) - owed(old tickets, class)
  }

  match action {
    :reserve(plan) => tickets.push(heap.reserve(plan) catch _ { return })
    :draw(at, class) => if at < tickets.size { _ = heap.try_draw(edit tickets[at], class) }
    :close(at) => if at < tickets.size {
      prove every class in all_classes { tickets[at].left(class) <= heap.reserved(class) }

      heap.close(tickets.remove(at))
    }
    :allocate(class) => _ = heap.allocate(class)
    :free(block) => if heap.has(block) { heap.free(block) }
    :overwrite(block, byte) => if heap.has(block) { heap.bytes(block).fill(byte) }
  }
}

// Writing to a block changes none of another block's bytes.
pub fn overwrite(edit heap: BlockHeap<3>, block: Block<3>, other: Block<3>, at: Size, byte: u8) {
  require heap.has(block), heap.has(other), block != other

  claim heap.bytes(block)[at] == byte
  claim heap.has(other) and heap.bytes(other) == (old heap).bytes(other)

  heap.bytes(block)[at] = byte
}
