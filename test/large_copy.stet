// Copies most of a very large block, and checks that a short copy is no slower for being in one.

import promised { Block, BlockHeap, Class, SizeClass }
import ./stopwatch { fastest_micros }

const large_size = 64 << 20
const short_length = 16

// A copy that went through its whole block would take many thousands of times as long.
const most_slowdown = 10

type Blocks { heap: BlockHeap<2>, source: Block<2>, targets: List<Block<2>> }

// The targets are another block of the source's class, one of another class, and the source itself.
fn Blocks.new(block_size: Size) -> Blocks {
  var heap = BlockHeap.new([SizeClass { block_size, block_count: 2 }; 2])
  targets = [0, 1, 0].map(index => heap.allocate(Class<2>.at(index)) else panic("there's room"))
  Blocks { heap, source: targets[2], targets }
}

fn Blocks.short_copy_micros(edit self) -> Int {
  fastest_micros(() => {
    for _ in 0..1000 {
      for target in @targets { @heap.copy_bytes(@source, 1, target, 0, short_length) }
    }
  })
}

fn pattern(at: Int) -> u8 { u8(at % 251) }

fn main() {
  var large = Blocks.new(large_size)
  for at in 0..large_size { large.heap.bytes(large.source)[at] = pattern(at) }
  for target in large.targets {
    large.heap.copy_bytes(large.source, 0, target, 1, large_size - 1)
    for at, byte in large.heap.bytes(target)[1..] {
      if byte != pattern(at) { panic("byte {at} wasn't copied") }
    }
  }

  var small = Blocks.new(short_length + 1)
  baseline = max(small.short_copy_micros(), 1)
  micros = large.short_copy_micros()
  Console.print("short copies in large blocks: {micros} us, against {baseline} us")
  if micros > most_slowdown * baseline { panic("copies get slower as their blocks get larger") }
}
