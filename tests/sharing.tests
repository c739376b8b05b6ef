// Jobs share a SharedHeap as README.md shows, and some of them misuse it.

import cores
import promised { Block, Link, Plan, Shortage, TicketsOpen, link_size }
import sharing { Misuse, SharedHeap, SharedTicket, with_ticket }
import tasks
import ./helpers { GaveUp, Memory, counts, large, medium, plan_for, shared_heap_with }

locked port Other = SharedHeap<3>

fn contents(block: Block<3>) -> [u8; 64] {
  var bytes = [u8(0); 64]
  Memory.read_bytes(block, 0, edit bytes)
  bytes
}

fn misbehave() {
  with_ticket(Memory, Plan<3>.nothing(), theirs => {
    b = Memory.allocate(medium) else return
    expect Memory.copy_bytes(b, 0, b, 64, 1) fails :outside_block
    Memory.free(b)

    var buffer = [u8(1)]
    expect Memory.free(b) fails :block_not_in_use
    expect Memory.recycle(theirs, b) fails :block_not_in_use
    expect Memory.read_bytes(b, 0, edit buffer) fails :block_not_in_use
    expect Memory.write_bytes(b, 0, buffer) fails :block_not_in_use
    expect Memory.draw(theirs, medium) fails :no_block_left
    _ = Memory.close(theirs)
  })
}

test "another job's misuses are refused, and don't end my update"
    with Memory = shared_heap_with(mediums: 10) {
  with_ticket(Memory, plan_for(mediums: 2), mine => {
    _ = Memory.draw(mine, medium)
    tasks.isolated(misbehave)
    _ = Memory.draw(mine, medium)
    expect "{Memory.close(mine)}" == "drew 2 of 2 x 64 B, and left 0 of 128 bytes unused"
  })

  expect counts() == (8, 0)
}

fn expect_not_open(ticket: SharedTicket, block: Block<3>) {
  expect Memory.draw(ticket, medium) fails :ticket_not_open
  expect Memory.recycle(ticket, block) fails :ticket_not_open
  expect Memory.close(ticket) fails :ticket_not_open
}

test "a closed ticket is refused, even once another is open"
    with Memory = shared_heap_with(mediums: 3) {
  block = try Memory.allocate(medium)
  with_ticket(Memory, plan_for(mediums: 2), closed => {
    _ = Memory.close(closed)
    with_ticket(Memory, plan_for(mediums: 2), _ => {
      expect_not_open(closed, block)
      expect counts() == (0, 2)
    })
  })

  expect counts() == (2, 0)
}

test "another heap's ticket or block is refused, and stays good in its own"
    with Memory = shared_heap_with(mediums: 2), Other = shared_heap_with(mediums: 2) {
  mine = try Memory.allocate(medium)
  with_ticket(
    Memory,
    plan_for(mediums: 1),
    ticket => with_ticket(Other, plan_for(mediums: 2), foreign => {
      block = Other.draw(foreign, medium)
      var buffer = [u8(1)]
      expect_not_open(foreign, mine)
      expect Memory.free(block) fails :block_not_in_use
      expect Memory.recycle(ticket, block) fails :block_not_in_use
      expect Memory.read_bytes(block, 0, edit buffer) fails :block_not_in_use
      expect Memory.write_bytes(block, 0, buffer) fails :block_not_in_use
      expect Memory.copy_bytes(block, 0, mine, 0, 1) fails :block_not_in_use
      expect Memory.copy_bytes(mine, 0, block, 0, 1) fails :block_not_in_use
      expect counts() == (0, 1)
      Other.recycle(foreign, block)
    }),
  )

  expect counts() == (1, 0) and Other.available(medium) == 2
}

test "a range that isn't inside its block is refused" with Memory = shared_heap_with(mediums: 1) {
  block = try Memory.allocate(medium)
  Memory.write_bytes(block, 0, [7; 64])
  offset = each(Int.min_value(), -1, 63, 64, 65, Int.max_value())
  var buffer = [u8(1), 2]
  expect Memory.read_bytes(block, offset, edit buffer) fails :outside_block
  expect Memory.write_bytes(block, offset, buffer) fails :outside_block
  expect Memory.copy_bytes(block, offset, block, 0, 2) fails :outside_block
  expect Memory.copy_bytes(block, 0, block, offset, 2) fails :outside_block
  expect Memory.copy_bytes(block, 2, block, 0, offset) fails :outside_block
  expect buffer == [1, 2] and contents(block) == [7; 64]
}

test "a call that's wrong twice is refused for its ticket, and then for each block or range in turn"
    with Memory = shared_heap_with(mediums: 3) {
  (in_use, freed) = (try Memory.allocate(medium), try Memory.allocate(medium))
  Memory.free(freed)
  with_ticket(Memory, plan_for(mediums: 1), closed => {
    _ = Memory.close(closed)
    expect Memory.recycle(closed, freed) fails :ticket_not_open
  })

  expect Memory.copy_bytes(in_use, 64, freed, 0, 1) fails :outside_block
  expect Memory.copy_bytes(freed, 0, in_use, 64, 1) fails :block_not_in_use
  expect Memory.write_bytes(freed, 64, [1]) fails :block_not_in_use
  expect counts() == (2, 0)
}

test "bytes and links are written, copied and read back"
    with Memory = shared_heap_with(mediums: 2, larges: 1) {
  (a, b) = (try Memory.allocate(medium), try Memory.allocate(medium))
  Memory.write_bytes(b, 0, [7; 64])
  var bytes = [u8(0); link_size]
  a.link().store(edit bytes, 0)
  Memory.write_bytes(a, 48, bytes)
  Memory.copy_bytes(a, 48, b, 3, link_size)
  Memory.copy_bytes(a, 64, b, 64, 0)
  expect contents(b) == concat([[7; 3], bytes, [7; 45]])

  var found = [u8(0); link_size]
  Memory.read_bytes(b, 3, edit found)
  expect Memory.follow(Link.load(found, 0)) == a
  expect Memory.block_at(medium, b.index) == b and Memory.class_for(65) == large
}

test "a ticket is closed when its update returns or fails"
    with Memory = shared_heap_with(mediums: 5) {
  expect with_ticket(Memory, plan_for(mediums: 3), ticket => Memory.draw(ticket, medium).class)
    == medium
  expect counts() == (4, 0)
  expect with_ticket(Memory, plan_for(mediums: 3), ticket => {
    _ = Memory.draw(ticket, medium)
    expect Memory.free_all() fails TicketsOpen { count: 1 }
    fail GaveUp {}
  }) fails GaveUp {}

  expect counts() == (3, 0) and Memory.free_all() == 2
}

test "a refused plan opens no ticket, and its update isn't run"
    with Memory = shared_heap_with(mediums: 1) {
  expect with_ticket(Memory, plan_for(mediums: 2), _ => { fail GaveUp {} }) fails Shortage {
    class_index: 1,
    needed: 2,
    available: 1,
  }

  expect Memory.free_all() == 0
}

fn draw_if_any_left(ticket: SharedTicket) -> Block<3>? {
  Memory.draw(ticket, medium) catch misuse {
    expect misuse == :no_block_left
    return none
  }
}

test "four tasks share a ticket for three, and one is refused"
    with Memory = shared_heap_with(mediums: 10) {
  with_ticket(Memory, plan_for(mediums: 3), ticket => {
    drawn = tasks.map_index(4, _ => draw_if_any_left(ticket)).filter_map(block => block?.index)
    expect drawn.size == 3 and Set.of(drawn).size == 3
  })

  expect counts() == (7, 0)
}

// Moves its mark through three blocks, with only two reserved.
fn rebuild(mark: u8) {
  with_ticket(Memory, plan_for(mediums: 2), ticket => {
    var current = Memory.draw(ticket, medium)
    Memory.write_bytes(current, 0, [mark; 64])
    for _ in 0..2 {
      next = Memory.draw(ticket, medium)
      Memory.copy_bytes(current, 0, next, 0, 64)
      Memory.recycle(ticket, current)
      current = next
    }

    expect contents(current) == [mark; 64]
    Memory.free(current)
  }) catch Shortage(_) {}
}

test "updates on several cores finish, while others misuse the heap and empty it"
    with Memory = shared_heap_with(mediums: 4) {
  simulate(only: [], () => {
    _ = cores.map([u8(0), 1, 2, 3], caller => match caller {
      0 => misbehave()
      1 => for _ in 0..3 {
        expect (Memory.free_all() catch _ { 0 }) == 0
      }
      else => rebuild(caller)
    })
  })

  expect counts() == (4, 0)
}

expect "{Misuse.ticket_not_open}" == "the ticket was closed, or is another heap's"
expect "{Misuse.no_block_left}" == "the ticket has no block left in that class"
expect "{Misuse.block_not_in_use}" == "the block was freed, or is another heap's"
expect "{Misuse.outside_block}" == "the range isn't inside its block"
