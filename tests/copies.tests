import promised { Block, BlockHeap, Class, Plan, Report, SizeClass }
import sim
import tasks
import ./helpers { heap_with, limits, medium, must_allocate, small }

const one_to_eight: [u8; 8] = [1, 2, 3, 4, 5, 6, 7, 8]

fn holding(edit heap: BlockHeap<3>, class: Class<3>, bytes: [u8]) -> Block<3> {
  block = must_allocate(edit heap, class)
  heap.bytes(block).copy_from(bytes)
  block
}

test "a copy between two blocks of a class changes just the bytes that it names" {
  var heap = heap_with(2, 2)
  a = holding(edit heap, small, one_to_eight)
  b = holding(edit heap, small, [0; 8])
  heap.copy_bytes(a, 4, b, 1, 4)
  expect heap.bytes(b) == [0, 5, 6, 7, 8, 0, 0, 0] and heap.bytes(a) == one_to_eight
}

test "overlapping ranges are copied as if all of the bytes had been read first" {
  var heap = heap_with(2, 2)
  a = holding(edit heap, small, one_to_eight)
  heap.copy_bytes(a, 0, a, 2, 5)
  expect heap.bytes(a) == [1, 2, 1, 2, 3, 4, 5, 8]

  heap.bytes(a).copy_from(one_to_eight)
  heap.copy_bytes(a, 2, a, 0, 5)
  expect heap.bytes(a) == [3, 4, 5, 6, 7, 6, 7, 8]
}

test "a copy goes either way between classes, and changes no count" {
  var heap = heap_with(2, 2)
  a = holding(edit heap, small, one_to_eight)
  c = holding(edit heap, medium, [0; 64])
  ticket = heap.reserve(Plan.block(medium))

  heap.copy_bytes(a, 0, c, 56, 8)
  expect heap.bytes(c)[..56] == [0; 56] and heap.bytes(c)[56..] == one_to_eight
  heap.copy_bytes(c, 60, a, 0, 3)
  expect heap.bytes(a) == [5, 6, 7, 4, 5, 6, 7, 8]

  expect heap.available(small) == 1 and heap.reserved(small) == 0
  expect heap.available(medium) == 0 and heap.reserved(medium) == 1
  heap.close(take ticket)
}

test "a copy of no bytes is allowed up to the end of a block, and changes nothing" {
  var heap = heap_with(2, 2)
  a = holding(edit heap, small, one_to_eight)
  b = holding(edit heap, small, [0; 8])
  c = holding(edit heap, medium, [0; 64])
  heap.copy_bytes(a, each(0, 8), b, each(0, 8), 0)
  heap.copy_bytes(a, 8, c, 64, 0)
  heap.copy_bytes(c, 64, b, 8, 0)
  expect heap.bytes(a) == one_to_eight and heap.bytes(b) == [0; 8] and heap.bytes(c) == [0; 64]
}

test "a block of no bytes can be copied to and from" {
  var heap = heap_with(2, 1, sizes: [0, 8, 0])
  blocks = [small, small, medium].map(class => must_allocate(edit heap, class))
  heap.copy_bytes(blocks[each(0..3)], 0, blocks[each(0..3)], 0, 0)
  expect blocks.all(block => heap.has(block))
}

// Either block may be the one that has a neighbor after it, which an unchecked range would reach.
test "a range that isn't wholly inside its block panics" {
  sim.allow_panics(1)
  (from, to) = each((0, 1), (1, 0), (0, 0))
  (from_offset, to_offset, length) =
    each((5, 0, 4), (0, 5, 4), (9, 0, 0), (0, 9, 0), (0, 0, 9), (1 << 56, 1 << 56, 1 << 56))

  expect tasks.isolated(() => {
    var heap = heap_with(2, 2)
    blocks = [small, small].map(class => must_allocate(edit heap, class))
    heap.copy_bytes(blocks[from], from_offset, blocks[to], to_offset, length)
  }) fails tasks.StopReport { .. }
}

test "a range has to fit its own block, and not just the larger one" {
  sim.allow_panics(1)
  is_from_small = each(true, false)
  expect tasks.isolated(() => {
    var heap = heap_with(2, 2)
    a = must_allocate(edit heap, small)
    c = must_allocate(edit heap, medium)
    if is_from_small { heap.copy_bytes(a, 0, c, 0, 9) } else { heap.copy_bytes(c, 0, a, 0, 9) }
  }) fails tasks.StopReport { .. }
}

type BadBlock = freed | reused | foreign

test "a copy to or from a stale or foreign block panics, whatever its length" {
  sim.allow_panics(1)
  kind = each(BadBlock.all)
  class = each(small, medium)
  is_source = each(true, false)
  length = each(0, 4)
  expect tasks.isolated(() => {
    var heap = heap_with(2, 2), other = heap_with(2, 2)
    good = must_allocate(edit heap, small)
    var bad = must_allocate(edit heap, class)
    if kind is :freed | :reused { heap.free(bad) }
    if kind is :reused { _ = must_allocate(edit heap, class) }
    if kind is :foreign { bad = must_allocate(edit other, class) }
    (from, to) = if is_source { (bad, good) } else { (good, bad) }
    heap.copy_bytes(from, 0, to, 0, length)
  }) fails tasks.StopReport { .. }
}

const megabyte = 1 << 20

type Route = directly | through_a_copy

// Moves the upper half of a full 8 MB block to a new one, with 1 MB to spare.
fn split_large_block(route: Route) -> Report<1> {
  tasks.isolated(limits: tasks.Limits { memory: 17 * megabyte }, () => {
    only = Class<1>.at(0)
    half = 4 * megabyte
    var heap = BlockHeap.new([SizeClass { block_size: 2 * half, block_count: 2 }])
    full = must_allocate(edit heap, only)
    heap.bytes(full)[..half].fill(1)
    heap.bytes(full)[half..].fill(2)

    var ticket = heap.reserve(Plan.block(only))
    sibling = heap.draw(edit ticket, only)
    match route {
      :directly => heap.copy_bytes(full, half, sibling, 0, half)
      :through_a_copy => {
        upper = copy heap.bytes(full)[half..]
        heap.bytes(sibling)[..half].copy_from(upper)
      }
    }

    expect heap.bytes(sibling)[..half] == heap.bytes(full)[half..]
    heap.close(take ticket)
  })
}

test "a large split finishes under a memory limit that a `copy` would exceed" {
  usage = split_large_block(:directly).usage(Class<1>.at(0))
  expect usage.drawn == 1 and usage.reserved == 1

  sim.allow_panics(1)
  expect split_large_block(:through_a_copy) fails tasks.StopReport { reason: :memory, .. }
}
