// Callers share a BlockHeap behind a lock of their own, with no SharedHeap to protect them.

import cores
import promised { Block, BlockHeap, Class, Link, Plan, Ticket, TicketsOpen }
import sim
import tasks
import ./helpers { Stop, availability, get_stopped, heap_with, large, limits, plan_for, small }

locked port Locked = LockedHeap

port type LockedHeap { heap: BlockHeap<3> }

pub fn LockedHeap.reserve(edit self, plan: Plan<3>) -> Ticket<3>? {
  @heap.reserve(plan) catch _ { return none }
}

pub fn LockedHeap.draw(edit self, edit ticket: Ticket<3>, class: Class<3>, mark: u8) -> Block<3> {
  block = @heap.draw(edit ticket, class)
  @heap.bytes(block).fill(mark)
  block
}

pub fn LockedHeap.close(edit self, take ticket: Ticket<3>) { @heap.close(take ticket) }

pub fn LockedHeap.allocate(edit self, class: Class<3>) -> Block<3>? { @heap.allocate(class) }

pub fn LockedHeap.free(edit self, block: Block<3>) { @heap.free(block) }

pub fn LockedHeap.free_all(edit self) -> Int fails TicketsOpen { @heap.free_all() }

pub fn LockedHeap.recycle(edit self, edit ticket: Ticket<3>, block: Block<3>) {
  @heap.recycle(edit ticket, block)
}

pub fn LockedHeap.is_marked(self, block: Block<3>, mark: u8) -> Bool {
  @heap.bytes(block).all(byte => byte == mark)
}

pub fn LockedHeap.follow(self, link: Link) -> Block<3>? { @heap.follow(link) }

pub fn LockedHeap.copy_start(edit self, from: Block<3>, to: Block<3>) {
  @heap.copy_bytes(from, 0, to, 0, @heap.bytes(to).size)
}

pub fn LockedHeap.availability(self) -> [u32; 3] { availability(@heap) }

pub fn LockedHeap.reserved(self, class: Class<3>) -> u32 { @heap.reserved(class) }

// Returns false if it was refused, and otherwise has to get its blocks and keep them to itself.
fn update(mark: u8) -> Bool {
  var ticket = Locked.reserve(plan_for(2, 0, 1)) else return false
  var blocks = List<Block<3>>()
  for class in [small, large, small][..mark] { blocks.push(Locked.draw(edit ticket, class, mark)) }
  Locked.close(take ticket)
  for block in blocks {
    expect Locked.is_marked(block, mark)
    Locked.free(block)
  }

  true
}

// Takes every large block that it can get.
fn hoard() {
  var blocks = List<Block<3>>()
  while Locked.allocate(large) is some(block) { blocks.push(block) }
  for block in blocks { Locked.free(block) }
}

test "three updates and a hoarder run at once, and every accepted update finishes" {
  with Locked = LockedHeap { heap: heap_with(4, 0, 3) } {
    simulate(only: [], () => {
      _ = cores.map([u8(0), 1, 2, 3], caller => if caller == 0 {
        hoard()
      } else {
        _ = update(caller)
      })
    })

    expect Locked.availability() == [4, 0, 3]
    expect update(3)
  }
}

// Frees a block, and then frees whatever its link still gives, while others reuse the memory.
fn free_by_stale_link() {
  block = Locked.allocate(small) else return
  link = block.link()
  Locked.free(block)
  for _ in 0..3 {
    if Locked.follow(link) is some(found) { Locked.free(found) }
  }
}

// Copies its mark into a second block, and expects both blocks to be its own to the end.
fn split(mark: u8) {
  var ticket = Locked.reserve(plan_for(1, 0, 1)) else return
  full = Locked.draw(edit ticket, large, mark)
  sibling = Locked.draw(edit ticket, small, 0)
  Locked.copy_start(full, sibling)
  Locked.close(take ticket)
  for block in [full, sibling] {
    expect Locked.follow(block.link()) == block and Locked.is_marked(block, mark)
    Locked.free(block)
  }
}

test "a stale link never frees a block in the middle of someone else's update" {
  with Locked = LockedHeap { heap: heap_with(2, 0, 2) } {
    simulate(only: [], () => {
      _ = cores.map([u8(0), 1, 2], caller => if caller == 0 {
        free_by_stale_link()
      } else {
        split(caller)
      })
    })

    expect Locked.availability() == [2, 0, 2]
  }
}

// Moves its mark through three new blocks, with only one reserved.
fn rebuild(first: Block<3>, mark: u8) {
  plan = Plan.repeat(3, Plan.sequence([Plan.block(large), Plan.recycle(1, large)]))
  var ticket = Locked.reserve(plan) else return Locked.free(first)
  var current = first
  for _ in 0..3 {
    next = Locked.draw(edit ticket, large, mark)
    Locked.recycle(edit ticket, current)
    expect Locked.follow(current.link()) is none and Locked.is_marked(next, mark)
    current = next
  }

  Locked.close(take ticket)
  Locked.free(current)
}

test "two rebuilds and a hoarder run at once, and no recycled block is taken or lost" {
  larges = each(u32(3), 4)
  with Locked = LockedHeap { heap: heap_with(0, 0, larges) } {
    simulate(only: [], () => {
      _ = cores.map([u8(0), 1, 2], caller => if caller == 0 {
        for _ in 0..3 { hoard() }
      } else if Locked.allocate(large) is some(first) {
        rebuild(first, caller)
      })
    })

    expect Locked.availability() == [0, 0, larges]
  }
}

// Leaves its blocks in use, and returns how many it drew.
fn draw_and_leave() -> Int {
  var ticket = Locked.reserve(plan_for(2, 0, 1)) else return 0
  blocks = [small, large, small].map(class => Locked.draw(edit ticket, class, 7))
  expect blocks.all(block => Locked.is_marked(block, 7))
  Locked.close(take ticket)
  3
}

// Returns how many blocks were freed, which is 0 if it was refused.
fn try_emptying() -> Int {
  Locked.free_all() catch TicketsOpen(_) { 0 }
}

test "a heap is emptied while others draw, and each block is kept and then counted once" {
  with Locked = LockedHeap { heap: heap_with(4, 0, 2) } {
    simulate(only: [], () => {
      changes = cores.map([0, 1, 2, 3], caller => if caller == 0 {
        -try_emptying() - try_emptying()
      } else {
        draw_and_leave()
      })

      expect Locked.free_all() == changes.sum()
    })

    expect Locked.availability() == [4, 0, 2]
  }
}

// Runs a job that's stopped before it can close its ticket.
fn lose_ticket(plan: Plan<3>, stop: Stop) {
  sim.allow_panics(1)
  expect tasks.isolated(limits: limits, () => {
    theirs = Locked.reserve(plan) else return
    get_stopped(stop)
    Locked.close(take theirs)
  }) fails tasks.StopReport { .. }
}

test "a stopped task's blocks stay reserved, and other promises are still kept" {
  stop = each(Stop.all)
  with Locked = LockedHeap { heap: heap_with(2, 0, 0) } {
    var mine = try Locked.reserve(Plan.block(small))
    lose_ticket(Plan.block(small), stop)
    _ = Locked.draw(edit mine, small, 7)
    Locked.close(take mine)
    expect Locked.reserved(small) == 1
  }
}

test "a lost ticket counts as open, and the rest of the heap can still be used" {
  with Locked = LockedHeap { heap: heap_with(10, 0, 0) } {
    lose_ticket(plan_for(4, 0, 0), :by_panic)
    expect Locked.availability() == [6, 0, 0] and Locked.reserved(small) == 4
    expect Locked.free_all() fails TicketsOpen { count: 1 }

    var mine = try Locked.reserve(plan_for(6, 0, 0))
    for _ in 0..6 { _ = Locked.draw(edit mine, small, 7) }
    Locked.close(take mine)
  }
}
