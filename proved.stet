// This file is only here for its proofs, and the package's users can't import it. It states the
// package's promise from a description all the way to the last draw, using the real calls.
//
// A proof covers just the numbers of classes that it's checked at, which `at_each_size` chooses.

part proofs/levels, proofs/worst_paths

import ./plan { highest, highest_pass, total }
import ./pool { worn_out }
import ./promised {
  Block, BlockHeap, Class, Link, Plan, Report, SizeClass, Ticket, TicketsOpen, count_is_full,
  link_size, too_many_tickets,
}
import ./sharing { SharedHeap, SharedTicket }

// A description as a caller thinks of it.
pub type Description<n> =
  | block(Class<n>)
  | recycle(Size, Class<n>)
  | sequence(List<Description<n>>)
  | alternatives(List<Description<n>>)
  | repeat(Size, Description<n>)

// What an operation really did.
pub spec type Path<n> = block(Class<n>) | recycle(Class<n>) | steps(List<Path<n>>)

pub spec fn allows<n>(description: Description<n>, path: Path<n>) -> Bool {
  match description {
    :block(class) => path is :block(drawn) and drawn == class
    :recycle(count, class) => path is :steps(steps)
      and steps.size == count
      and every step in steps { step is :recycle(recycled) and recycled == class }
    :sequence(parts) => path is :steps(steps)
      and steps.size == parts.size
      and every at in 0..parts.size { allows(parts[at], steps[at]) }
    :alternatives(options) => (any option in options { allows(option, path) })
      or (options.is_empty() and path is :steps([]))
    :repeat(at_most, body) => path is :steps(steps)
      and steps.size <= at_most
      and every step in steps { allows(body, step) }
  }
}

// The promise would be empty if `allows` allowed too little. Here it lets a repeat reach its bound,
// with a different option on each pass, and lets an empty list of options be passed over.
claim every a: Class<3> {
  every b: Class<3> {
    either = Description<3>.alternatives([:block(a), :block(b)])
    allows(
      Description<3>.sequence([:repeat(2, either), :alternatives([])]),
      Path<3>.steps([:steps([:block(b), :block(a)]), :steps([])]),
    )
  }
}

// It also lets a recycle have all of its blocks, and no fewer.
claim every a: Class<3> {
  allows(Description<3>.recycle(2, a), Path<3>.steps([:recycle(a), :recycle(a)]))
    and not allows(Description<3>.recycle(2, a), Path<3>.steps([:recycle(a)]))
}

// What a path does to one class's level, in order: 1 for a draw, and -1 for a recycled block.
pub spec fn changes<n>(path: Path<n>, class: Class<n>) -> [Int] {
  match path {
    :block(used) => if used == class { [1] } else { [] }
    :recycle(used) => if used == class { [-1] } else { [] }
    :steps(steps) => steps.flat_map(step => changes(step, class))
  }
}

// The highest level that some changes ever reach, starting from 0.
pub spec fn peak_of(moves: [Int]) -> Int {
  claim result >= 0 and result >= moves.sum()
  claim every done in 0..=moves.size { moves[..done].sum() <= result }
  claim any done in 0..=moves.size { moves[..done].sum() == result }

  if moves.is_empty() { 0 } else { max(peak_of(moves[..moves.size - 1]), moves.sum()) }
}

pub spec fn peak<n>(path: Path<n>, class: Class<n>) -> Int { peak_of(changes(path, class)) }

pub spec fn end<n>(path: Path<n>, class: Class<n>) -> Int { changes(path, class).sum() }

// Whether no allowed path climbs above what the plan needs, or ends above where the plan does.
pub spec fn covers<n>(plan: Plan<n>, description: Description<n>) -> Bool {
  every path: Path<n> {
    every class: Class<n> {
      if allows(description, path) {
        peak(path, class) <= plan.need(class) and end(path, class) <= plan.ends[class.index]
      }
    }
  }
}

pub spec fn can_reach<n>(description: Description<n>, class: Class<n>, level: Int) -> Bool {
  any path: Path<n> { allows(description, path) and peak(path, class) >= level }
}

pub spec fn can_end_at<n>(description: Description<n>, class: Class<n>, level: Int) -> Bool {
  any path: Path<n> { allows(description, path) and end(path, class) >= level }
}

// Whether, in each class, some allowed path climbs as high as the plan needs, and some ends as
// high.
pub spec fn is_tight<n>(plan: Plan<n>, description: Description<n>) -> Bool {
  every class: Class<n> {
    can_reach(description, class, plan.need(class))
      and can_end_at(description, class, plan.ends[class.index])
  }
}

// A plan needs the highest level that one of its paths reaches: never less, and never more.
pub fn to_plan<n>(description: Description<n>) -> Plan<n> {
  claim if succeeds { covers(result, description) }
  claim if succeeds { is_tight(result, description) }
  claim terminates

  match description {
    :block(class) => {
      prove allows(description, Path<n>.block(class))
      Plan.block(class)
    }
    :recycle(count, class) => {
      whole = Plan.recycle(count, class)
      proof recycle_is_covered(count, class, whole)
      proof recycle_is_tight(count, class, whole)
      whole
    }
    :sequence(parts) => {
      plans = to_plans(parts)
      whole = Plan.sequence(plans)
      proof sequence_is_covered(parts, plans, whole)
      proof sequence_is_tight(parts, plans, whole)
      whole
    }
    :alternatives(options) => {
      plans = to_plans(options)
      whole = Plan.alternatives(plans)
      proof alternatives_are_tight(options, plans, whole)
      whole
    }
    :repeat(at_most, body) => {
      pass = to_plan(body)
      whole = Plan.repeat(at_most, pass)
      proof repeat_is_covered(at_most, body, pass, whole)
      proof repeat_is_tight(at_most, body, pass, whole)
      whole
    }
  }
}

// Without recycling, a plan ends where it's highest. Then a sequence needs the sum and a repeat its
// bound times its body, and the same is true of anything that's built from those.
pub fn only_draw<n>(
  class: Class<n>,
  plans: [Plan<n>],
  at_most: Size,
  body: Plan<n>,
) -> (Plan<n>, Plan<n>) {
  proved require only_draws(body, class) and every plan in plans { only_draws(plan, class) }

  claim if succeeds {
    (sequence, repeat) = result
    sequence.need(class) == plans.sum(plan => Int(plan.need(class)))
      and repeat.need(class) == at_most * body.need(class)
      and only_draws(sequence, class)
      and only_draws(repeat, class)
      and only_draws(Plan.alternatives(plans), class)
  }

  proof highest_is_sum(plans, class)
  (Plan.sequence(plans), Plan.repeat(at_most, body))
}

pub spec fn only_draws<n>(plan: Plan<n>, class: Class<n>) -> Bool {
  plan.ends[class.index] == plan.need(class)
}

fn to_plans<n>(parts: [Description<n>]) -> List<Plan<n>> {
  claim if succeeds {
    result.size == parts.size
      and every at, part in parts { covers(result[at], part) and is_tight(result[at], part) }
  }

  var plans = List<Plan<n>>()
  for part in parts { plans.push(to_plan(part)) }

  plans
}

// What any other caller can do to the heap. A Size picks one of their open tickets.
pub type Action<n> =
  | reserve(Plan<n>)
  | draw(Size, Class<n>)
  | recycle(Size, Block<n>)
  | close(Size)
  | allocate(Class<n>)
  | free(Block<n>)
  | free_all
  | overwrite(Block<n>, u8)
  | copy_bytes(Copying<n>)

pub data Copying<n> {
  from: Block<n>,
  from_offset: Size,
  to: Block<n>,
  to_offset: Size,
  length: Size,
}

// Whether both blocks are this heap's and in use, and each range is wholly inside its block.
fn is_allowed<n>(heap: BlockHeap<n>, copying: Copying<n>) -> Bool {
  Copying { from, from_offset, to, to_offset, length } = copying
  heap.has(from)
    and heap.has(to)
    and from_offset + length <= heap.bytes(from).size
    and to_offset + length <= heap.bytes(to).size
}

pub type Turn<n> = draw(Class<n>) | recycle(Block<n>) | theirs(Action<n>)

// Whether an action is one that only this block's owner may take.
pub spec fn targets<n>(action: Action<n>, block: Block<n>) -> Bool {
  (action is :free(target) | :recycle(_, target) | :overwrite(target, _) and target == block)
    or (action is :copy_bytes(copying) and copying.to == block)
}

// Whether it's one of those, or empties the whole heap.
pub spec fn touches<n>(action: Action<n>, block: Block<n>) -> Bool {
  targets(action, block) or action is :free_all
}

pub spec fn my_draws<n>(turns: [Turn<n>], class: Class<n>) -> Int {
  turns.count(turn => turn is :draw(wanted) and wanted == class)
}

pub spec fn my_recycles<n>(turns: [Turn<n>], class: Class<n>) -> Int {
  turns.count(turn => turn is :recycle(block) and block.class == class)
}

pub spec fn my_change<n>(turn: Turn<n>, class: Class<n>) -> [Int] {
  match turn {
    :draw(wanted) => changes(Path<n>.block(wanted), class)
    :recycle(block) => changes(Path<n>.recycle(block.class), class)
    :theirs(_) => []
  }
}

pub spec fn my_changes<n>(turns: [Turn<n>], class: Class<n>) -> [Int] {
  turns.flat_map(turn => my_change(turn, class))
}

// Whether my turns keep to a path. They may stop early, and the classes may take turns in any way.
pub spec fn keeps_to<n>(turns: [Turn<n>], path: Path<n>) -> Bool {
  every class: Class<n> { my_changes(turns, class).is_prefix_of(changes(path, class)) }
}

// It's up to me that a block which I recycle is in use. `keep` says how long it will be.
fn not_in_use() -> never { panic("the block was freed, or is another heap's") }

pub spec fn owed<n>(tickets: [Ticket<n>], class: Class<n>) -> Int {
  claim result >= 0 and every ticket in tickets { ticket.left(class) <= result }

  tickets.sum(ticket => Int(ticket.left(class)))
}

// Whether these are the heap's open tickets, and it holds blocks for them.
pub spec fn backs<n>(heap: BlockHeap<n>, tickets: [Ticket<n>]) -> Bool {
  heap.open_tickets == tickets.size
    and (every ticket in tickets { heap.issued(ticket) })
    and every class: Class<n> { heap.reserved(class) == owed(tickets, class) }
}

// The same, where one more ticket is mine, and nobody else can use it or close it.
pub spec fn backs_mine_too<n>(heap: BlockHeap<n>, others: [Ticket<n>], mine: Ticket<n>) -> Bool {
  heap.open_tickets == others.size + 1
    and heap.issued(mine)
    and (every ticket in others { heap.issued(ticket) })
    and every class: Class<n> {
      heap.reserved(class) == owed(others, class) + mine.left(class)
    }
}

// The prover only applies a fact about every class to the ones that a step names. Steps use this to
// name them by position, which is how close goes through them.
spec fn holds<n>(heap: BlockHeap<n>, ticket: Ticket<n>, class: Class<n>) -> Bool {
  ticket.left(class) <= heap.reserved(class)
}

// The promise. If a description is accepted, every draw along a path that it allows gets a block,
// whatever other callers do or recycle in between. The heap ends up owing just what they're owed.
pub fn follow<n>(
  edit heap: BlockHeap<n>,
  edit others: List<Ticket<n>>,
  plan: Plan<n>,
  description: ProofOnly<Description<n>>,
  path: ProofOnly<Path<n>>,
  turns: [Turn<n>],
) -> Report<n>? {
  proved require backs(heap, others)
  proved require covers(plan, description) and allows(description, path)
  proved require keeps_to(turns, path)

  claim never panics except [worn_out, count_is_full, too_many_tickets, not_in_use]
  claim terminates
  claim backs(heap, others)

  // It's only refused if a class is short. Otherwise the report counts each of my calls.
  claim (result is none)
    == any index in 0..n { plan.needs[index] > (old heap).available(Class<n>.at(index)) }

  claim if result is some(report) {
    every class: Class<n> {
      report.usage(class).reserved == plan.need(class)
        and report.usage(class).drawn == my_draws(turns, class)
        and report.usage(class).recycled == my_recycles(turns, class)
        and report.usage(class).peak == peak_of(my_changes(turns, class))
    }
  }

  var ticket = heap.reserve(plan) catch _ { return none }
  for done, turn in turns {
    invariant backs_mine_too(heap, others, ticket)
    invariant every class: Class<n> {
      ticket.promised(class) == plan.need(class)
        and ticket.recycled(class) == my_recycles(turns[..done], class)
        and ticket.level(class)
          == my_draws(turns[..done], class) - my_recycles(turns[..done], class)
    }

    invariant every class: Class<n> {
      ticket.level(class) == my_changes(turns[..done], class).sum()
        and ticket.peak(class) == peak_of(my_changes(turns[..done], class))
    }

    prove every class: Class<n> {
      my_changes(turns[..done + 1], class)
        == my_changes(turns[..done], class) + my_change(turn, class)
    }

    match turn {
      :draw(class) => {
        proof stays_below_peak(turns, done + 1, path, class)
        prove 0 < ticket.left(class) <= heap.reserved(class)
        _ = heap.draw(edit ticket, class)
      }
      :recycle(block) => {
        if not heap.has(block) { not_in_use() }
        heap.recycle(edit ticket, block)
      }
      :theirs(action) => act(edit heap, edit others, action)
    }
  }

  prove every class: Class<n> { holds(heap, ticket, class) }
  prove every index in 0..n { holds(heap, ticket, Class<n>.at(index)) }

  heap.close(take ticket)
}

// A call that would break its `require` is left out, since it panics before it changes anything.
fn act<n>(edit heap: BlockHeap<n>, edit tickets: List<Ticket<n>>, action: Action<n>) {
  proved require every ticket in tickets { heap.issued(ticket) }
  proved require every class: Class<n> { owed(tickets, class) <= heap.reserved(class) }
  proved require tickets.size <= heap.open_tickets

  claim never panics except [worn_out, count_is_full, too_many_tickets]
  claim heap.open_tickets - tickets.size == (old heap).open_tickets - (old tickets).size
  claim every ticket in tickets { heap.issued(ticket) }
  claim every ticket: Ticket<n> { heap.issued(ticket) == (old heap).issued(ticket) }
  claim every class: Class<n> {
    heap.reserved(class) - owed(tickets, class)
      == (old heap).reserved(class) - owed(old tickets, class)
  }

  claim every block: Block<n> {
    if (old heap).has_freed(block) { heap.has_freed(block) }
  }

  claim every block: Block<n> {
    if (old heap).has(block)
        and not targets(action, block)
        and (action is not :free_all or (old heap).open_tickets > 0) {
      heap.has(block) and heap.bytes(block) == (old heap).bytes(block)
    }
  }

  match action {
    :reserve(plan) => tickets.push(heap.reserve(plan) catch _ { return })
    :draw(at, class) => if at < tickets.size { _ = heap.try_draw(edit tickets[at], class) }
    :recycle(at, block) => if at < tickets.size and heap.has(block) {
      heap.recycle(edit tickets[at], block)
    }
    :close(at) => if at < tickets.size {
      prove every index in 0..n { holds(heap, tickets[at], Class<n>.at(index)) }

      heap.close(tickets.remove(at))
    }
    :allocate(class) => _ = heap.allocate(class)
    :free(block) => if heap.has(block) { heap.free(block) }
    :free_all => _ = heap.free_all() catch _ {}
    :overwrite(block, byte) => if heap.has(block) { heap.bytes(block).fill(byte) }
    :copy_bytes(copying) => if is_allowed(heap, copying) {
      Copying { from, from_offset, to, to_offset, length } = copying
      heap.copy_bytes(from, from_offset, to, to_offset, length)
    }
  }
}

// A block has all the bytes that its class was made with.
pub fn size_of<n>(heap: BlockHeap<n>, block: Block<n>) -> Size {
  require heap.has(block)

  claim never panics
  claim result == heap.block_size(block.class)

  heap.bytes(block).size
}

// Writing to a block changes none of another block's bytes.
pub fn overwrite<n>(edit heap: BlockHeap<n>, block: Block<n>, other: Block<n>, at: Size, byte: u8) {
  require heap.has(block), heap.has(other), block != other

  claim heap.bytes(block)[at] == byte
  claim heap.has(other) and heap.bytes(other) == (old heap).bytes(other)

  heap.bytes(block)[at] = byte
}

// My block stays in use and keeps its bytes, whatever others do with theirs. So nobody else is
// given it, since each call only gives out a block that wasn't in use.
pub fn keep<n>(
  edit heap: BlockHeap<n>,
  edit others: List<Ticket<n>>,
  mine: Block<n>,
  actions: [Action<n>],
) {
  proved require backs(heap, others) and heap.has(mine)

  claim backs(heap, others)
  claim if every action in actions { not touches(action, mine) } {
    heap.has(mine) and heap.bytes(mine) == (old heap).bytes(mine)
  }

  for done, action in actions {
    invariant if every earlier in actions[..done] { not touches(earlier, mine) } {
      heap.has(mine) and heap.bytes(mine) == (old heap).bytes(mine)
    }

    act(edit heap, edit others, action)
  }
}

// While my ticket is open, a block that I drew or mean to recycle stays in use and keeps its bytes,
// unless a call names that very block. Emptying is no exception.
pub fn keep_during_update<n>(
  edit heap: BlockHeap<n>,
  edit others: List<Ticket<n>>,
  ticket: Ticket<n>,
  mine: Block<n>,
  actions: [Action<n>],
) {
  proved require backs_mine_too(heap, others, ticket) and heap.has(mine)

  claim backs_mine_too(heap, others, ticket)
  claim if every action in actions { not targets(action, mine) } {
    heap.has(mine) and heap.bytes(mine) == (old heap).bytes(mine)
  }

  for done, action in actions {
    invariant if every earlier in actions[..done] { not targets(earlier, mine) } {
      heap.has(mine) and heap.bytes(mine) == (old heap).bytes(mine)
    }

    act(edit heap, edit others, action)
  }
}

// Once a block is freed, or recycled into one of the tickets, its handle is refused for good and
// its link gives nothing, however often its memory is reused.
pub fn free_for_good<n>(
  edit heap: BlockHeap<n>,
  edit others: List<Ticket<n>>,
  block: Block<n>,
  into: Size?,
  actions: [Action<n>],
) {
  proved require backs(heap, others)

  claim backs(heap, others) and not heap.has(block)
  claim heap.follow(block.link()) is none

  if into is some(at) { heap.recycle(edit others[at], block) } else { heap.free(block) }
  for action in actions {
    invariant backs(heap, others) and heap.has_freed(block)

    act(edit heap, edit others, action)
  }
}

// A link that I store in my block gives me the very block that it was made from, unless someone has
// freed that. It never gives me another.
pub fn store_and_follow<n>(
  edit heap: BlockHeap<n>,
  edit others: List<Ticket<n>>,
  mine: Block<n>,
  offset: Size,
  target: Block<n>,
  actions: [Action<n>],
) -> Block<n>? {
  proved require backs(heap, others) and heap.has(mine) and heap.has(target)

  claim backs(heap, others)
  claim if every action in actions { not touches(action, mine) } {
    if heap.has(target) { result == target } else { result is none }
  }

  target.link().store(edit heap.bytes(mine), offset)
  keep(edit heap, edit others, mine, actions)
  heap.follow(Link.load(heap.bytes(mine), offset))
}

// Wherever a link fits, any bytes can be read and followed, and any block's link can be stored.
pub fn use_links<n>(edit heap: BlockHeap<n>, holder: Block<n>, offset: Size, target: Block<n>) {
  proved require heap.has(holder) and offset + link_size <= heap.block_size(holder.class)

  claim never panics
  claim never allocates
  claim terminates

  _ = heap.follow(Link.load(heap.bytes(holder), offset))
  target.link().store(edit heap.bytes(holder), offset)
  Link.nothing().store(edit heap.bytes(holder), offset)
}

// The signed 32-bit number at an offset, with its least significant byte first.
spec fn number_at(bytes: [u8], at: Int) -> Int {
  [a, b, c, d] = bytes.slice(at, at + 4) else return 0
  a + 256 * (b + 256 * (c + 256 * (if d < 128 { d } else { d - 256 })))
}

// Four numbers that are each within a billion of 0 never pass for a link, whatever the heap holds.
pub fn follow_numbers<n>(heap: BlockHeap<n>, bytes: [u8], offset: Size) -> Block<n>? {
  require offset + link_size <= bytes.size

  claim result is none or any word in 0..4 {
    not (-1_000_000_000 <= number_at(bytes, offset + 4 * word) <= 1_000_000_000)
  }

  heap.follow(Link.load(bytes, offset))
}

// No block is ever lost. Once all tickets are closed, every block that isn't in use is available.
pub fn close_all<n>(edit heap: BlockHeap<n>, take tickets: List<Ticket<n>>) {
  proved require backs(heap, tickets)

  claim every class: Class<n> {
    heap.available(class) == (old heap).block_count(class) - (old heap).in_use(class)
  }

  while tickets.pop() is some(ticket) {
    invariant backs(heap, tickets)

    heap.close(take ticket)
  }

  tickets.drop_empty()
}

// Emptying is refused just if a ticket is open, and then says how many are and changes nothing.
// Otherwise the counts are those of a new heap.
pub fn start_again<n>(edit heap: BlockHeap<n>, tickets: [Ticket<n>]) {
  proved require backs(heap, tickets)

  claim never panics except [worn_out]
  claim terminates
  claim backs(heap, tickets)
  claim succeeds == tickets.is_empty()
  claim if fails TicketsOpen { count } { count == tickets.size and identical(heap, old heap) }
  claim if succeeds {
    every class: Class<n> {
      heap.available(class) == (old heap).block_count(class) and heap.reserved(class) == 0
    }
  }

  heap.free_all()
}

// A block from before the heap was emptied never reaches a later job's, by its handle or its link.
pub fn empty_for_good<n>(
  edit heap: BlockHeap<n>,
  edit others: List<Ticket<n>>,
  block: Block<n>,
  actions: [Action<n>],
) {
  proved require backs(heap, others) and heap.has(block)

  claim backs(heap, others)
  claim if succeeds { not heap.has(block) and heap.follow(block.link()) is none }

  heap.free_all()
  for action in actions {
    invariant backs(heap, others) and heap.has_freed(block)

    act(edit heap, edit others, action)
  }
}

// No two heaps accept the same ticket, or the same block.
pub fn one_heap_only<n>(heap: BlockHeap<n>, other: BlockHeap<n>) {
  claim heap.is_same_heap(other)
    or every ticket: Ticket<n> { not (heap.issued(ticket) and other.issued(ticket)) }

  claim heap.is_same_heap(other)
    or every block: Block<n> { not (heap.has(block) and other.has(block)) }
}

pub type Use<n> =
  | bytes(Block<n>)
  | free(Block<n>)
  | copy_bytes(Copying<n>)
  | draw(Class<n>)
  | try_draw(Class<n>)
  | recycle(Block<n>)
  | close

// A misuse never gets through. Nothing is checked here, and a claim is about the calls that return.
pub fn use_unchecked<n>(edit heap: BlockHeap<n>, edit tickets: List<Ticket<n>>, use: Use<n>) {
  require not tickets.is_empty()

  claim if backs(old heap, old tickets) { backs(heap, tickets) }
  claim match use {
    :bytes(block) | :free(block) => (old heap).has(block)
    :copy_bytes(copying) => is_allowed(old heap, copying)
    :draw(class) => (old heap).issued((old tickets)[0]) and (old tickets)[0].left(class) > 0
    :recycle(block) => (old heap).issued((old tickets)[0]) and (old heap).has(block)
    :try_draw(_) | :close => (old heap).issued((old tickets)[0])
  }

  match use {
    :bytes(block) => _ = heap.bytes(block).size
    :free(block) => heap.free(block)
    :copy_bytes(Copying { from, from_offset, to, to_offset, length }) =>
      heap.copy_bytes(from, from_offset, to, to_offset, length)
    :draw(class) => _ = heap.draw(edit tickets[0], class)
    :try_draw(class) => _ = heap.try_draw(edit tickets[0], class)
    :recycle(block) => heap.recycle(edit tickets[0], block)
    :close => heap.close(tickets.remove(0))
  }
}

// A heap can be made from any classes whose memory a List can hold.
pub fn make<n>(classes: [SizeClass; n]) -> BlockHeap<n> {
  require n > 0,
    classes.all(class => Size.of(i128(class.block_size) * class.block_count) is not none)

  claim never panics

  BlockHeap.new(classes)
}

// A claim about a call's result says nothing if the call never returns. Whatever they're given, the
// calls that describe an update return a plan or fail, and need no memory.
pub fn describe<n>(class: Class<n>, plans: [Plan<n>], at_most: Size, body: Plan<n>) {
  claim never panics
  claim never allocates
  claim terminates

  _ = Plan<n>.nothing()
  _ = Plan.block(class).need(class)
  _ = Plan.recycle(at_most, class) catch _ {}
  _ = Plan.alternatives(plans)
  _ = Plan.sequence(plans) catch _ {}
  _ = Plan.repeat(at_most, body) catch _ {}
}

// The same goes for the questions that an update may ask when it's halfway through.
pub fn ask<n>(heap: BlockHeap<n>, ticket: Ticket<n>, class: Class<n>, bytes: Size, index: u32) {
  claim never panics
  claim never allocates
  claim terminates

  _ = (heap.class_for(bytes), heap.available(class), heap.reserved(class))
  _ = (heap.issued(ticket), ticket.left(class))
  if heap.block_at(class, index) is some(block) and heap.has(block) { _ = heap.bytes(block).size }
}

// Whatever a job asks of a shared heap, and however wrongly, nothing panics behind the lock.
pub fn share<n>(
  edit heap: SharedHeap<n>,
  ticket: SharedTicket,
  plan: Plan<n>,
  call: SharedCall<n>,
) {
  claim never panics except [worn_out, count_is_full, too_many_tickets]

  match call {
    :reserve => heap.reserve(ticket, plan)
    :draw(class) => _ = heap.draw(ticket, class)
    :recycle(block) => heap.recycle(ticket, block)
    :close => _ = heap.close(ticket)
    :release => heap.release(ticket)
    :allocate(class) => _ = heap.allocate(class)
    :free(block) => heap.free(block)
    :free_all => _ = heap.free_all()
    :read_bytes(block, offset, bytes) => {
      var buffer = copy bytes
      heap.read_bytes(block, offset, edit buffer)
    }
    :write_bytes(block, offset, bytes) => heap.write_bytes(block, offset, bytes)
    :copy_bytes(from, from_offset, to, to_offset, length) =>
      heap.copy_bytes(from, from_offset, to, to_offset, length)
    :count(class) => _ = (heap.available(class), heap.reserved(class))
    :class_for(bytes) => _ = heap.class_for(bytes)
    :follow(target) => _ = heap.follow(target)
    :block_at(class, index) => _ = heap.block_at(class, index)
  }
}

pub type SharedCall<n> =
  | reserve
  | draw(Class<n>)
  | recycle(Block<n>)
  | close
  | release
  | allocate(Class<n>)
  | free(Block<n>)
  | free_all
  | read_bytes(Block<n>, Int, List<u8>)
  | write_bytes(Block<n>, Int, List<u8>)
  | copy_bytes(Block<n>, Int, Block<n>, Int, Int)
  | count(Class<n>)
  | class_for(Size)
  | follow(Link)
  | block_at(Class<n>, u32)

// A heap's life: it's made, others use it, I take a path that my description allows, and then I
// keep a block for a while and free or recycle it.
pub type Story<n> {
  classes: [SizeClass; n],
  earlier: List<Action<n>>,
  description: Description<n>,
  path: ProofOnly<Path<n>>,
  turns: List<Turn<n>>,
  later: List<Action<n>>,
  recycled_into: Size?,
  last_use: Use<n>,
  shared_call: SharedCall<n>,
}
  claim allows(@description, @path)
  claim keeps_to(@turns, @path)

fn update_with_block<n>(
  edit heap: BlockHeap<n>,
  edit others: List<Ticket<n>>,
  plan: Plan<n>,
  actions: [Action<n>],
) {
  proved require backs(heap, others)

  claim backs(heap, others)

  block = heap.allocate(Class<n>.at(0)) else return
  ticket = heap.reserve(plan) catch _ { return }
  keep_during_update(edit heap, edit others, ticket, block, actions)
  heap.close(take ticket)
}

// Shows that a real heap and a real plan meet what the functions above require.
fn from_the_start<n>(story: Story<n>) {
  plan = to_plan(story.description)
  var heap = BlockHeap.new(story.classes), others = List<Ticket<n>>()
  for action in story.earlier { act(edit heap, edit others, action) }

  report =
    follow(edit heap, edit others, plan, proof_only(story.description), story.path, story.turns)
  _ = report?.unused_bytes()
  update_with_block(edit heap, edit others, plan, story.later)
  if heap.allocate(Class<n>.at(0)) is some(block) {
    keep(edit heap, edit others, block, story.later)
    free_for_good(edit heap, edit others, block, story.recycled_into, story.later)
  }

  if heap.allocate(Class<n>.at(0)) is some(mine) and heap.block_at(mine.class, 0) is some(target) {
    _ = store_and_follow(edit heap, edit others, mine, 0, target, story.later)
  }

  if heap.allocate(Class<n>.at(0)) is some(block) {
    empty_for_good(edit heap, edit others, block, story.later) catch _ {}
  }

  start_again(edit heap, others) catch _ {}
  if not others.is_empty() { use_unchecked(edit heap, edit others, story.last_use) }
  close_all(edit heap, take others)
}

// Calls each generic function that has claims, since only those that are called are proved.
fn call_everything<n>(story: Story<n>, shared_ticket: SharedTicket) {
  from_the_start(story)

  var heap = make(story.classes)
  one_heap_only(heap, BlockHeap.new(story.classes))
  class = heap.class_for(1) else return
  plan = Plan.block(class)
  var shared_heap = SharedHeap.new(story.classes)
  share(edit shared_heap, shared_ticket, plan, story.shared_call)
  describe(class, [plan], 1, plan)
  _ = only_draw(class, [plan, Plan<n>.nothing()], 1, plan)
  ticket = heap.reserve(plan)
  ask(heap, ticket, class, 1, 1)
  heap.close(take ticket)
  block = heap.allocate(class) else return
  other = heap.block_at(class, 1) else return
  _ = follow_numbers(heap, heap.bytes(block), 0)
  overwrite(edit heap, block, other, size_of(heap, block) - 1, 0)
  if heap.has(block) and size_of(heap, block) >= link_size { use_links(edit heap, block, 0, other) }
}

pub fn at_each_size(one: Story<1>, few: Story<3>, many: Story<100>, ticket: SharedTicket) {
  call_everything(one, ticket)
  call_everything(few, ticket)
  call_everything(many, ticket)
}
