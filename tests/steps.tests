// Counts the steps that the test runner sees each call take. Unlike a time, that's the same on
// every machine, so a single slow call among thousands is noticed.

import promised { Block, BlockHeap, Class, Link, Plan, SizeClass }
import random
import runtime
import sharing { with_ticket }
import tasks
import ./helpers { Memory, medium, must_allocate, plan_for, shared_heap_with, spelled }

fn steps_so_far() -> Int {
  runtime.read(:test_steps) else panic("tests count their steps")
}

// The most steps that any one call took.
data Steps { draw: Int = 0, try_draw: Int = 0, allocate: Int = 0, free: Int = 0, recycle: Int = 0 }

type Call = draw | try_draw | allocate

// Empties the last class by each call in turn, and frees its blocks in a scattered order each time.
// They're all recycled and drawn again before that.
fn slowest_calls<n>(block_count: u32, block_size: Size = 1) -> Steps {
  var classes = [SizeClass { block_size, block_count: 1 }; n]
  classes[n - 1].block_count = block_count
  var heap = BlockHeap.new(classes), slowest = Steps {}, rng = random.new(1)
  class = Class<n>.at(n - 1)
  for call in [Call.draw, :try_draw, :allocate, :draw] {
    promised = if call is :allocate { 0 } else { block_count }
    var blocks = List<Block<n>>()
    var ticket = heap.reserve(Plan.repeat(promised, Plan.block(class)))
    for _ in 0..block_count {
      start = steps_so_far()
      block: Block<n>? = match call {
        :draw => heap.draw(edit ticket, class)
        :try_draw => heap.try_draw(edit ticket, class)
        :allocate => heap.allocate(class)
      }

      taken = steps_so_far() - start
      match call {
        :draw => slowest.draw = max(slowest.draw, taken)
        :try_draw => slowest.try_draw = max(slowest.try_draw, taken)
        :allocate => slowest.allocate = max(slowest.allocate, taken)
      }

      blocks.push(block else panic("the class has a block left"))
    }

    rng.shuffle(edit blocks)
    for block in blocks {
      start = steps_so_far()
      heap.recycle(edit ticket, block)
      slowest.recycle = max(slowest.recycle, steps_so_far() - start)
    }

    for edit block in blocks { block = heap.draw(edit ticket, class) }
    heap.close(take ticket)
    for block in blocks {
      start = steps_so_far()
      heap.free(block)
      slowest.free = max(slowest.free, steps_so_far() - start)
    }
  }

  slowest
}

test "no draw, allocate, free or recycle takes more steps than in a heap of one block" {
  set_time_limit(120s)
  expect slowest_calls<1>(each(2, 100, 2000, 50_000)) == slowest_calls<1>(1)
}

test "no draw, allocate, free or recycle takes more steps in a heap of many classes" {
  expect slowest_calls<100>(10) == slowest_calls<1>(1)
}

test "no draw, allocate, free or recycle takes more steps for a large block" {
  expect slowest_calls<1>(10, block_size: each(64, 4096, 1 << 20)) == slowest_calls<1>(1)
}

// Each task draws and recycles on a ticket of its own, and sleeps so that all are open meanwhile.
// Every ticket is measured, since a search would be quick for the one that it starts at.
fn shared_calls(ticket_count: Size) -> List<Steps> {
  tasks.map_index(ticket_count, _ => with_ticket(Memory, plan_for(mediums: 1), ticket => {
    _ = tasks.sleep(1s)
    start = steps_so_far()
    block = Memory.draw(ticket, medium)
    drawn = steps_so_far()
    Memory.recycle(ticket, block)
    steps = Steps { draw: drawn - start, recycle: steps_so_far() - drawn }

    expect Memory.reserved(medium) == ticket_count
    _ = tasks.sleep(1s)
    steps
  }))
}

test "with 1,000 tickets open, a shared draw or recycle takes at most twice the steps"
    with Memory = shared_heap_with(mediums: 1000) {
  alone = shared_calls(1)[0]
  for crowded in shared_calls(1000) {
    expect crowded.draw <= 2 * alone.draw and crowded.recycle <= 2 * alone.recycle
  }
}

fn steps_to_reserve_and_close(block_count: u32) -> Int {
  var heap = BlockHeap.new([SizeClass { block_size: 1, block_count }])
  start = steps_so_far()
  ticket = heap.reserve(Plan.repeat(block_count, Plan.block(Class<1>.at(0))))
  heap.close(take ticket)
  steps_so_far() - start
}

test "reserving and closing take the same steps, however many blocks are promised" {
  expect steps_to_reserve_and_close(each(2, 2000, 50_000)) == steps_to_reserve_and_close(1)
}

fn steps_to_repeat(at_most: Size) -> Int {
  body = spelled("DR")
  start = steps_so_far()
  _ = Plan.repeat(at_most, body)
  steps_so_far() - start
}

test "a larger bound makes a plan no slower to build" {
  expect steps_to_repeat(each(2, 2000, 1 << 56)) == steps_to_repeat(1)
}

// Copies 16 bytes within a block, to another of its class, and to one of another class.
fn steps_to_copy<n>(block_count: u32, block_size: Size) -> List<Int> {
  var heap = BlockHeap.new([SizeClass { block_size, block_count }; n])
  last = Class<n>.at(n - 1)
  while heap.available(last) > 2 { _ = heap.allocate(last) }
  blocks = [last, last, Class<n>.at(0)].map(class => must_allocate(edit heap, class))
  blocks.map(to => {
    start = steps_so_far()
    heap.copy_bytes(blocks[0], block_size - 16, to, 0, 16)
    steps_so_far() - start
  })
}

test "a copy takes no more steps for more blocks, larger blocks or more classes" {
  fewest = steps_to_copy<2>(2, 16)
  expect steps_to_copy<2>(50_000, 16) == fewest
  expect steps_to_copy<2>(2, 1 << 20) == fewest
  expect steps_to_copy<100>(2, 16) == fewest
}

// Makes, stores, reads and follows a link to the last block, and follows one to its first owner's.
fn steps_to_link<n>(block_count: u32, block_size: Size, reuses: Size = 1) -> Int {
  var heap = BlockHeap.new([SizeClass { block_size, block_count }; n])
  last = Class<n>.at(n - 1)
  while heap.available(last) > 1 { _ = heap.allocate(last) }
  stale = must_allocate(edit heap, last)
  var block = stale
  for _ in 0..reuses {
    heap.free(block)
    block = must_allocate(edit heap, last)
  }

  start = steps_so_far()
  block.link().store(edit heap.bytes(block), block_size - 16)
  found = heap.follow(Link.load(heap.bytes(block), block_size - 16))
  lost = heap.follow(stale.link())
  taken = steps_so_far() - start

  // This comes afterward, since an `expect` takes more steps the first time that it's reached.
  expect found == block and lost is none
  taken
}

test "a link takes no more steps for more blocks, larger blocks, more classes or more reuse" {
  fewest = steps_to_link<1>(1, 16)
  expect steps_to_link<1>(50_000, 16) == fewest
  expect steps_to_link<1>(1, 1 << 20) == fewest
  expect steps_to_link<100>(1, 16) == fewest
  expect steps_to_link<1>(1, 16, reuses: 1000) == fewest
}

fn steps_to_free_all(block_count: u32, block_size: Size) -> Int {
  var heap = BlockHeap.new([SizeClass { block_size, block_count }])
  while heap.allocate(Class<1>.at(0)) is not none {}
  start = steps_so_far()
  heap.free_all()
  steps_so_far() - start
}

test "emptying takes no more steps for larger blocks, and no more for each of many" {
  expect steps_to_free_all(4, each(64, 4096, 1 << 20)) == steps_to_free_all(4, 1)
  expect steps_to_free_all(2000, 1) <= 2000 * steps_to_free_all(1, 1)
}

fn steps_to_scan(size: Size) -> Int {
  numbers = List.filled(size, 1)
  start = steps_so_far()
  expect numbers.find_where(number => number == 0) is none
  steps_so_far() - start
}

test "a scan shows in the count, so the other tests here would see one" {
  expect steps_to_scan(100) >= steps_to_scan(1) + 99
}
