// A generic function is proved for just the numbers of classes that it's called with. Nothing here
// is run: it only calls every other proof, for heaps of 1, 3 and 100 classes.

part of proved

// A heap's life: it's made, others use it, I take a path that my description allows, and then I
// keep a block for a while and free or recycle it.
pub type Story<n> {
  classes: [SizeClass; n],
  earlier: List<Action<n>>,
  description: Description<n>,
  path: ProofOnly<Path<n>>,
  turns: List<Turn<n>>,
  later: List<Action<n>>,
  recycled_into: Size?,
  last_use: Use<n>,
  shared_call: SharedCall<n>,
}
  claim allows(@description, @path)
  claim keeps_to(@turns, @path)

// `kept_while_my_ticket_is_open` needs a block and an open ticket, and either may be refused. This
// is apart from `from_the_start` so that it can return early, without the others' tickets to close.
fn call_with_my_ticket_open<n>(
  edit heap: BlockHeap<n>,
  edit others: List<Ticket<n>>,
  plan: Plan<n>,
  actions: [Action<n>],
) {
  proved require owes_only(heap, others)

  claim owes_only(heap, others)

  block = heap.allocate(Class<n>.at(0)) else return
  ticket = heap.reserve(plan) catch _ { return }
  kept_while_my_ticket_is_open(edit heap, edit others, ticket, block, actions)
  heap.close(take ticket)
}

// Shows that a real heap and a real plan meet what the other parts require.
fn from_the_start<n>(story: Story<n>) {
  plan = to_plan(story.description)
  var heap = BlockHeap.new(story.classes), others = List<Ticket<n>>()
  for action in story.earlier { act(edit heap, edit others, action) }

  report = every_draw_gets_a_block(
    edit heap,
    edit others,
    plan,
    proof_only(story.description),
    story.path,
    story.turns,
  )
  _ = report?.unused_bytes()
  call_with_my_ticket_open(edit heap, edit others, plan, story.later)
  if heap.allocate(Class<n>.at(0)) is some(block) {
    kept_unless_emptied(edit heap, edit others, block, story.later)
    free_for_good(edit heap, edit others, block, story.recycled_into, story.later)
  }

  if heap.allocate(Class<n>.at(0)) is some(mine) and heap.block_at(mine.class, 0) is some(target) {
    _ = store_and_follow(edit heap, edit others, mine, 0, target, story.later)
  }

  if heap.allocate(Class<n>.at(0)) is some(block) {
    empty_for_good(edit heap, edit others, block, story.later) catch _ {}
  }

  empties_unless_a_ticket_is_open(edit heap, others) catch _ {}
  if not others.is_empty() { misuse_never_returns(edit heap, edit others, story.last_use) }
  no_block_is_lost(edit heap, take others)
}

// Calls each generic function that has claims, since only those that are called are proved.
fn call_everything<n>(story: Story<n>, shared_ticket: SharedTicket) {
  from_the_start(story)

  var heap = new_never_panics(story.classes)
  one_heap_only(heap, BlockHeap.new(story.classes))
  class = heap.class_for(1) else return
  plan = Plan.block(class)
  var shared_heap = SharedHeap.new(story.classes)
  shared_calls_never_panic(edit shared_heap, shared_ticket, plan, story.shared_call)
  plans_never_panic(class, [plan], 1, plan)
  _ = needs_add_up_without_recycling(class, [plan, Plan<n>.nothing()], 1, plan)
  ticket = heap.reserve(plan)
  questions_never_panic(heap, ticket, class, 1, 1)
  heap.close(take ticket)
  block = heap.allocate(class) else return
  other = heap.block_at(class, 1) else return
  _ = numbers_lead_nowhere(heap, heap.bytes(block), 0)
  write_spares_other_blocks(edit heap, block, other, has_its_class_size(heap, block) - 1, 0)
  if heap.has(block) and has_its_class_size(heap, block) >= link_size {
    links_never_panic(edit heap, block, 0, other)
  }
}

pub fn at_each_size(one: Story<1>, few: Story<3>, many: Story<100>, ticket: SharedTicket) {
  call_everything(one, ticket)
  call_everything(few, ticket)
  call_everything(many, ticket)
}
