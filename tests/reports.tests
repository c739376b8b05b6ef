import promised { Plan, Report, Usage }
import ./helpers { heap_with, large, medium, must_allocate, plan_for, small, spelled }

test "a report compares what was drawn with what was reserved" {
  var heap = heap_with(9, 9, 9)
  var ticket = heap.reserve(plan_for(3, 0, 2))
  for class in [small, large, small] { _ = heap.draw(edit ticket, class) }
  report = heap.close(take ticket)

  expect report.usage(small)
    == Usage { block_size: 8, reserved: 3, drawn: 2, recycled: 0, peak: 2, released: 1 }
  expect report.usage(medium).unused() == 0 and report.usage(large).unused() == 1
  expect (report.reserved_bytes(), report.drawn_bytes(), report.unused_bytes()) == (1048, 528, 520)
  expect "{report}" == "drew 2 of 3 x 8 B, 1 of 2 x 512 B, and left 520 of 1048 bytes unused"
}

test "a block that was drawn and freed still counts as drawn" {
  var heap = heap_with(1, 0, 0)
  var ticket = heap.reserve(Plan.block(small))
  heap.free(heap.draw(edit ticket, small))
  expect heap.close(take ticket).unused_bytes() == 0
}

test "one recycle in any class changes the wording for them all" {
  var heap = heap_with(9, 9, 9)
  var ticket = heap.reserve(plan_for(3, 0, 0))
  _ = heap.draw(edit ticket, small)
  block = must_allocate(edit heap, large)
  heap.recycle(edit ticket, block)
  expect "{heap.close(take ticket)}"
    == "peaked at 1 of 3 x 8 B (drew 1, recycled 0), 0 of 0 x 512 B (drew 0, recycled 1), "
      + "and left 16 of 24 bytes unused"
}

test "a ticket that never made the recycles in its plan has the plain wording" {
  var heap = heap_with(9, 9, 9)
  var ticket = heap.reserve(spelled("DDRD"))
  _ = heap.draw(edit ticket, small)
  expect "{heap.close(take ticket)}" == "drew 1 of 2 x 8 B, and left 8 of 16 bytes unused"
}

test "an empty plan's report says so" {
  var heap = heap_with(1, 1, 1)
  ticket = heap.reserve(Plan<3>.nothing())
  expect "{heap.close(take ticket)}" == "reserved nothing"
}

test "a report's totals are right beyond 32 bits" {
  report = Report<2> {
    classes: [
      Usage { block_size: 5 << 30, reserved: 3, drawn: 2, recycled: 0, peak: 2, released: 1 },
      Usage {
        block_size: 16,
        reserved: 0xffff_ffff,
        drawn: 1 << 31,
        recycled: 0,
        peak: 1 << 31,
        released: (1 << 31) - 1,
      },
    ],
  }

  expect report.reserved_bytes() == (79 << 30) - 16
  expect report.drawn_bytes() == 42 << 30
  expect report.unused_bytes() == (37 << 30) - 16
}

test "a report's bytes drawn are right beyond 64 bits" {
  usage = Usage {
    block_size: 1 << 32,
    reserved: 3,
    drawn: 1 << 40,
    recycled: (1 << 40) + 5,
    peak: 1,
    released: 8,
  }

  report = Report<1> { classes: [usage] }
  expect usage.unused() == 2
  expect report.drawn_bytes() == i128(1) << 72
  expect report.reserved_bytes() == 3 << 32 and report.unused_bytes() == 2 << 32
}
