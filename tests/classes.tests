// Real heaps often have dozens of classes. These tests give every class numbers of its own, so that
// one that's skipped or mistaken for another shows. 300 is more than a byte or a bit mask can hold.

import promised {
  BlockHeap, Class, Link, Plan, Shortage, SizeClass, TooManyBlocks, Usage, link_size,
}
import ./helpers { allocate_many, must_allocate, refusal }

fn all_classes<n>() -> List<Class<n>> { List.filled_by(n, index => Class<n>.at(index)) }

// Class i has i + 2 blocks of 8 * (i + 1) bytes.
fn graded_heap<n>() -> BlockHeap<n> {
  var classes = [SizeClass { block_size: 0, block_count: 0 }; n]
  for index in 0..n {
    classes[index] = SizeClass { block_size: 8 * (index + 1), block_count: u32(index + 2) }
  }

  BlockHeap.new(classes)
}

// Class i needs i + extra blocks.
fn graded_plan<n>(extra: Size) -> Plan<n> {
  Plan.sequence(all_classes<n>().map(class => Plan.repeat(class.index + extra, Plan.block(class))))
}

fn check_plans<n>() {
  graded = graded_plan<n>(0)
  level = Plan.repeat(n / 2, Plan.sequence(all_classes<n>().map(class => Plan.block(class))))
  sum = Plan.sequence([graded, level])
  larger = Plan.alternatives([graded, level])
  tripled = Plan.repeat(3, graded)
  for index, class in all_classes<n>() {
    expect sum.need(class) == index + n / 2
    expect larger.need(class) == max(index, n / 2)
    expect tripled.need(class) == 3 * index

    full = Plan.repeat(0xffff_ffff, Plan.block(class))
    expect Plan.sequence([full, Plan.block(class)]) fails TooManyBlocks { class_index: index }
    expect Plan.repeat(2, full) fails TooManyBlocks { class_index: index }
  }
}

test "plans count every class" {
  check_plans<1>()
  check_plans<5>()
  check_plans<40>()
  check_plans<300>()
}

fn check_refusals<n>() {
  var heap = graded_heap<n>()
  everything = graded_plan<n>(2)
  for index, short in all_classes<n>() {
    expect refusal(edit heap, Plan.sequence([everything, Plan.block(short)]))
      == Shortage { class_index: index, needed: u32(index + 3), available: u32(index + 2) }

    for class in all_classes<n>() {
      expect heap.available(class) == class.index + 2 and heap.reserved(class) == 0
    }
  }

  expect refusal(edit heap, graded_plan<n>(3))?.class_index == 0
  expect refusal(edit heap, everything) is none
}

test "one block too many in any class is refused, and changes nothing" {
  check_refusals<1>()
  check_refusals<5>()
  check_refusals<40>()
  check_refusals<300>()
}

fn check_promises<n>() {
  var heap = graded_heap<n>()
  var ticket = heap.reserve(graded_plan<n>(1))

  // Someone else takes the one spare block, and the ticket then draws all but one of its own.
  for index, class in all_classes<n>() {
    expect heap.allocate(class) is not none and heap.allocate(class) is none
    for _ in 0..index {
      block = heap.draw(edit ticket, class)
      expect block.class == class and heap.bytes(block).size == 8 * (index + 1)
    }
  }

  report = heap.close(take ticket)
  for index, class in all_classes<n>() {
    expect heap.available(class) == 1 and heap.reserved(class) == 0
    expect heap.class_for(8 * index + 1) == class
    expect report.usage(class) == Usage {
      block_size: 8 * (index + 1),
      reserved: u32(index + 1),
      drawn: index,
      recycled: 0,
      peak: u32(index),
      released: 1,
    }
  }

  expect report.unused_bytes() == 4 * n * (n + 1)
}

test "a ticket gets its blocks in every class, and gives back the rest" {
  check_promises<1>()
  check_promises<5>()
  check_promises<40>()
  check_promises<300>()
}

// Class i has all of its blocks recycled, and then all but one drawn again.
fn check_recycling<n>() {
  var heap = graded_heap<n>()
  gains = all_classes<n>().map(class => Plan.recycle(class.index + 2, class))
  var ticket = heap.reserve(Plan.sequence([Plan.sequence(gains), graded_plan<n>(2)]))
  for index, class in all_classes<n>() {
    while heap.allocate(class) is some(block) { heap.recycle(edit ticket, block) }
    for _ in 0..=index { _ = heap.draw(edit ticket, class) }
  }

  report = heap.close(take ticket)
  for index, class in all_classes<n>() {
    expect heap.available(class) == 1 and heap.reserved(class) == 0
    expect report.usage(class) == Usage {
      block_size: 8 * (index + 1),
      reserved: 0,
      drawn: index + 1,
      recycled: index + 2,
      peak: 0,
      released: 1,
    }
  }
}

test "plans and tickets recycle in every class" {
  check_recycling<1>()
  check_recycling<5>()
  check_recycling<40>()
  check_recycling<300>()
}

// Class i has i + 1 blocks in use, and the free one is its first.
fn check_emptying<n>() {
  var heap = graded_heap<n>()
  for index, class in all_classes<n>() {
    blocks = allocate_many(edit heap, class, index + 2)
    heap.free(blocks[0])
  }

  expect heap.free_all() == n * (n + 1) / 2
  for index, class in all_classes<n>() {
    expect heap.available(class) == index + 2 and heap.reserved(class) == 0
    expect heap.class_for(8 * index + 1) == class
  }
}

test "emptying reaches every class" {
  check_emptying<1>()
  check_emptying<5>()
  check_emptying<40>()
  check_emptying<300>()
}

// Each class's first block has the same index and generation, so only the class tells them apart.
fn check_links_and_copies<n>() {
  var heap = BlockHeap.new([SizeClass { block_size: 2 * link_size, block_count: 1 }; n])
  blocks = all_classes<n>().map(class => must_allocate(edit heap, class))
  for block in blocks { block.link().store(edit heap.bytes(block), 0) }
  for at, block in blocks {
    heap.copy_bytes(blocks[n - 1 - at], 0, block, link_size, link_size)
  }

  for at, block in blocks {
    expect heap.follow(Link.load(heap.bytes(block), 0)) == block
    expect heap.follow(Link.load(heap.bytes(block), link_size)) == blocks[n - 1 - at]
  }
}

test "links and copies reach every class" {
  check_links_and_copies<1>()
  check_links_and_copies<5>()
  check_links_and_copies<40>()
  check_links_and_copies<300>()
}
