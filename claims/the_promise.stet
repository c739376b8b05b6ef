// An accepted update gets all of its blocks, whatever other callers do.

part of proved

pub type Turn<n> = draw(Class<n>) | recycle(Block<n>) | theirs(Action<n>)

pub spec fn my_draws<n>(turns: [Turn<n>], class: Class<n>) -> Int {
  turns.count(turn => turn is :draw(wanted) and wanted == class)
}

pub spec fn my_recycles<n>(turns: [Turn<n>], class: Class<n>) -> Int {
  turns.count(turn => turn is :recycle(block) and block.class == class)
}

pub spec fn my_change<n>(turn: Turn<n>, class: Class<n>) -> [Int] {
  match turn {
    :draw(wanted) => changes(Path<n>.block(wanted), class)
    :recycle(block) => changes(Path<n>.recycle(block.class), class)
    :theirs(_) => []
  }
}

pub spec fn my_changes<n>(turns: [Turn<n>], class: Class<n>) -> [Int] {
  turns.flat_map(turn => my_change(turn, class))
}

// Whether my turns keep to a path. They may stop early, and the classes may take turns in any way.
pub spec fn keeps_to<n>(turns: [Turn<n>], path: Path<n>) -> Bool {
  every class: Class<n> { my_changes(turns, class).is_prefix_of(changes(path, class)) }
}

// It's up to me that a block which I recycle is in use. `kept_while_my_ticket_is_open` shows that
// it will be, unless a call names that very block.
fn not_in_use() -> never { panic("the block was freed, or is another heap's") }

// The promise. If a description is accepted, every draw along a path that it allows gets a block,
// whatever other callers do or recycle in between. The heap ends up owing just what they're owed.
pub fn every_draw_gets_a_block<n>(
  edit heap: BlockHeap<n>,
  edit others: List<Ticket<n>>,
  plan: Plan<n>,
  description: ProofOnly<Description<n>>,
  path: ProofOnly<Path<n>>,
  turns: [Turn<n>],
) -> Report<n>? {
  proved require owes_only(heap, others)
  proved require covers(plan, description) and allows(description, path)
  proved require keeps_to(turns, path)

  claim never panics except [worn_out, count_is_full, too_many_tickets, not_in_use]
  claim terminates
  claim owes_only(heap, others)

  // It's only refused if a class is short. Otherwise the report counts each of my calls.
  claim (result is none)
    == any index in 0..n { plan.needs[index] > (old heap).available(Class<n>.at(index)) }

  claim if result is some(report) {
    every class: Class<n> {
      report.usage(class).reserved == plan.need(class)
        and report.usage(class).drawn == my_draws(turns, class)
        and report.usage(class).recycled == my_recycles(turns, class)
        and report.usage(class).peak == peak_of(my_changes(turns, class))
    }
  }

  var ticket = heap.reserve(plan) catch _ { return none }
  for done, turn in turns {
    invariant owes_others_and_me(heap, others, ticket)
    invariant every class: Class<n> {
      ticket.promised(class) == plan.need(class)
        and ticket.recycled(class) == my_recycles(turns[..done], class)
        and ticket.level(class)
          == my_draws(turns[..done], class) - my_recycles(turns[..done], class)
    }

    invariant every class: Class<n> {
      ticket.level(class) == my_changes(turns[..done], class).sum()
        and ticket.peak(class) == peak_of(my_changes(turns[..done], class))
    }

    prove every class: Class<n> {
      my_changes(turns[..done + 1], class)
        == my_changes(turns[..done], class) + my_change(turn, class)
    }

    match turn {
      :draw(class) => {
        proof stays_below_peak(turns, done + 1, path, class)
        prove 0 < ticket.left(class) <= heap.reserved(class)
        _ = heap.draw(edit ticket, class)
      }
      :recycle(block) => {
        if not heap.has(block) { not_in_use() }
        heap.recycle(edit ticket, block)
      }
      :theirs(action) => act(edit heap, edit others, action)
    }
  }

  prove every class: Class<n> { holds(heap, ticket, class) }
  prove every index in 0..n { holds(heap, ticket, Class<n>.at(index)) }

  heap.close(take ticket)
}
