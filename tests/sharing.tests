// Callers on several cores share one heap, behind a lock.

import cores
import promised { Block, BlockHeap, Class, Link, Plan, Ticket, TicketsOpen }
import ./helpers { availability, heap_with, large, plan_for, small }

locked port Memory = LockedHeap

port type LockedHeap { heap: BlockHeap<3> }

pub fn LockedHeap.reserve(edit self, plan: Plan<3>) -> Ticket<3>? {
  @heap.reserve(plan) catch _ { return none }
}

pub fn LockedHeap.draw(edit self, edit ticket: Ticket<3>, class: Class<3>, mark: u8) -> Block<3> {
  block = @heap.draw(edit ticket, class)
  @heap.bytes(block).fill(mark)
  block
}

pub fn LockedHeap.close(edit self, take ticket: Ticket<3>) { @heap.close(take ticket) }

pub fn LockedHeap.allocate(edit self, class: Class<3>) -> Block<3>? { @heap.allocate(class) }

pub fn LockedHeap.free(edit self, block: Block<3>) { @heap.free(block) }

// A refusal frees none.
pub fn LockedHeap.free_all(edit self) -> Int {
  @heap.free_all() catch TicketsOpen(_) { 0 }
}

pub fn LockedHeap.recycle(edit self, edit ticket: Ticket<3>, block: Block<3>) {
  @heap.recycle(edit ticket, block)
}

pub fn LockedHeap.is_marked(self, block: Block<3>, mark: u8) -> Bool {
  @heap.bytes(block).all(byte => byte == mark)
}

pub fn LockedHeap.follow(self, link: Link) -> Block<3>? { @heap.follow(link) }

pub fn LockedHeap.copy_start(edit self, from: Block<3>, to: Block<3>) {
  @heap.copy_bytes(from, 0, to, 0, 16)
}

pub fn LockedHeap.availability(self) -> [u32; 3] { availability(@heap) }

// Returns false if it was refused, and otherwise has to get its blocks and keep them to itself.
fn update(mark: u8) -> Bool {
  var ticket = Memory.reserve(plan_for(2, 0, 1)) else return false
  var blocks = List<Block<3>>()
  for class in [small, large, small][..mark] { blocks.push(Memory.draw(edit ticket, class, mark)) }
  Memory.close(take ticket)
  for block in blocks {
    expect Memory.is_marked(block, mark)
    Memory.free(block)
  }

  true
}

// Takes every large block that it can get.
fn hoard() {
  var blocks = List<Block<3>>()
  while Memory.allocate(large) is some(block) { blocks.push(block) }
  for block in blocks { Memory.free(block) }
}

test "three updates and a hoarder run at once, and every accepted update finishes" {
  with Memory = LockedHeap { heap: heap_with(4, 0, 3) } {
    simulate(only: [], () => {
      _ = cores.map([u8(0), 1, 2, 3], caller => if caller == 0 {
        hoard()
      } else {
        _ = update(caller)
      })
    })

    expect Memory.availability() == [4, 0, 3]
    expect update(3)
  }
}

// Frees a block, and then frees whatever its link still gives, while others reuse the memory.
fn free_by_stale_link() {
  block = Memory.allocate(small) else return
  link = block.link()
  Memory.free(block)
  for _ in 0..3 {
    if Memory.follow(link) is some(found) { Memory.free(found) }
  }
}

// Copies its mark into a second block, and expects both blocks to be its own to the end.
fn split(mark: u8) {
  var ticket = Memory.reserve(plan_for(1, 0, 1)) else return
  full = Memory.draw(edit ticket, large, mark)
  sibling = Memory.draw(edit ticket, small, 0)
  Memory.copy_start(full, sibling)
  Memory.close(take ticket)
  for block in [full, sibling] {
    expect Memory.follow(block.link()) == block and Memory.is_marked(block, mark)
    Memory.free(block)
  }
}

test "a stale link never frees a block in the middle of someone else's update" {
  with Memory = LockedHeap { heap: heap_with(2, 0, 2) } {
    simulate(only: [], () => {
      _ = cores.map([u8(0), 1, 2], caller => if caller == 0 {
        free_by_stale_link()
      } else {
        split(caller)
      })
    })

    expect Memory.availability() == [2, 0, 2]
  }
}

// Moves its mark through three new blocks, with only one reserved.
fn rebuild(first: Block<3>, mark: u8) {
  plan = Plan.repeat(3, Plan.sequence([Plan.block(large), Plan.recycle(1, large)]))
  var ticket = Memory.reserve(plan) else return Memory.free(first)
  var current = first
  for _ in 0..3 {
    next = Memory.draw(edit ticket, large, mark)
    Memory.recycle(edit ticket, current)
    expect Memory.follow(current.link()) is none and Memory.is_marked(next, mark)
    current = next
  }

  Memory.close(take ticket)
  Memory.free(current)
}

test "two rebuilds and a hoarder run at once, and no recycled block is taken or lost" {
  larges = each(u32(3), 4)
  with Memory = LockedHeap { heap: heap_with(0, 0, larges) } {
    simulate(only: [], () => {
      _ = cores.map([u8(0), 1, 2], caller => if caller == 0 {
        for _ in 0..3 { hoard() }
      } else if Memory.allocate(large) is some(first) {
        rebuild(first, caller)
      })
    })

    expect Memory.availability() == [0, 0, larges]
  }
}

// Leaves its blocks in use, and returns how many it drew.
fn draw_and_leave() -> Int {
  var ticket = Memory.reserve(plan_for(2, 0, 1)) else return 0
  blocks = [small, large, small].map(class => Memory.draw(edit ticket, class, 7))
  expect blocks.all(block => Memory.is_marked(block, 7))
  Memory.close(take ticket)
  3
}

test "a heap is emptied while others draw, and each block is kept and then counted once" {
  with Memory = LockedHeap { heap: heap_with(4, 0, 2) } {
    simulate(only: [], () => {
      changes = cores.map([0, 1, 2, 3], caller => if caller == 0 {
        -Memory.free_all() - Memory.free_all()
      } else {
        draw_and_leave()
      })

      expect Memory.free_all() == changes.sum()
    })

    expect Memory.availability() == [4, 0, 2]
  }
}
