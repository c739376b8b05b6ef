// The blocks of one size class: their memory, and which of them are free.

// Neither of these may be 0. A system hands out zeroed memory on credit, and only looks for a page
// at the first write to it, which could be in the middle of an update.
const fresh_byte: u8 = 0xaa
const fresh_generation: u64 = 2

pub type Pool {
  pub readonly block_size: Size,
  memory: List<u8>,

  // A block's generation goes up when it's allocated and when it's freed. It's odd while in use.
  generations: List<u64>,

  // A stack of the free blocks. It has room for them all, and its first free_count items count.
  free_stack: List<u32>,
  free_count: u32,

  // How many of the free blocks are promised to tickets. They're all alike, so it needn't say
  // which.
  pub readonly reserved: u32 = 0,
}
  // Every promise is backed by a free block.
  claim @reserved <= @free_count
  claim @free_stack.size == @generations.size and @generations.size <= u32.max_value()
  claim @memory.size == @generations.size * @block_size

  // The stack has all of the free blocks, each of them once, and no others.
  claim @free_count == @generations.count(generation => generation % 2 == 0)
  claim every depth in 0..@free_count {
    @free_stack.get(depth) is some(index)
      and @generations.get(index) is some(generation)
      and generation % 2 == 0
  }
  claim every depth in 0..min(@free_count, @free_stack.size) {
    every below in 0..depth { @free_stack[below] != @free_stack[depth] }
  }

pub fn Pool.new(block_size: Size, block_count: u32) -> Pool {
  claim result.block_size == block_size
  claim result.available() == block_count and result.reserved == 0
  claim every index: u32 { result.generation_in_use(index) is none }

  // No page is left as zeros. test/resident.stet checks that this makes them resident.
  claim result.memory.all(byte => byte != 0) and result.generations.all(each => each != 0)

  Pool {
    block_size,
    memory: List.filled(block_size * block_count, fresh_byte),
    generations: List.filled(block_count, fresh_generation),
    free_stack: List.filled_by(block_count, depth => u32(block_count - 1 - depth)),
    free_count: block_count,
  }
}

// How many blocks are free, and promised to nobody.
pub fn Pool.available(self) -> u32 {
  claim result == @generations.count(generation => generation % 2 == 0) - @reserved

  @free_count - @reserved
}

pub fn Pool.reserve(edit self, count: u32) {
  require count <= @available()

  @reserved += count
}

pub fn Pool.unreserve(edit self, count: u32) {
  require count <= @reserved

  @reserved -= count
}

// Takes one of the reserved blocks, and returns its index and its new generation.
pub fn Pool.draw(edit self) -> (u32, u64) {
  require @reserved > 0

  claim never panics
  claim @reserved == old @reserved - 1 and @available() == (old self).available()

  // The block wasn't in use and now is, and no other block is touched.
  claim (old self).generation_in_use(result.0) is none and @generation_in_use(result.0) == result.1
  claim @differs_only_in(old self, result.0)

  @reserved -= 1
  @free_count -= 1
  index = @free_stack[@free_count]
  @generations[index] += 1
  (index, @generations[index])
}

pub fn Pool.free(edit self, index: u32) {
  require @generation_in_use(index) is not none

  claim never panics except [worn_out]
  claim @reserved == old @reserved and @available() == (old self).available() + 1
  claim @generation_in_use(index) is none
  claim @differs_only_in(old self, index)

  @generations[index] = @generations[index].checked_add(1) else worn_out()
  @free_stack[@free_count] = index
  @free_count += 1
}

// Frees every block that's in use, and returns how many there were.
pub fn Pool.free_all(edit self) -> Int {
  claim never panics except [worn_out]
  claim @is_emptied(old self)
  claim result == (old self).in_use() and @available() == (old self).available() + result

  var freed = 0
  for index in reverse 0..u32(@generations.size) {
    invariant every at, before in old @generations {
      @generations[at] == before + if at >= index { before % 2 } else { 0 }
    }

    if @generation_in_use(index) is none { continue }
    @free(index)
    freed += 1
  }

  freed
}

// This has a name so that claims can allow this one panic, and no other.
pub fn worn_out() -> never { panic("one block has been reused 2^63 times") }

// Returns none if the block is free, or if there's no such block.
pub fn Pool.generation_in_use(self, index: u32) -> u64? {
  generation = try @generations.get(index)
  if generation % 2 == 1 { generation } else { none }
}

pub fn Pool.bytes(self, index: u32) -> edit [u8] {
  start = index * @block_size
  @memory[start..start + @block_size]
}

// Copies between two of this pool's blocks, or within one. The ranges may overlap.
pub fn Pool.copy_bytes(
  edit self,
  from: u32,
  from_offset: Size,
  to: u32,
  to_offset: Size,
  length: Size,
) {
  @memory.copy_items(from * @block_size + from_offset, to * @block_size + to_offset, length)
}

pub spec fn Pool.block_count(self) -> Int { @generations.size }

pub spec fn Pool.in_use(self) -> Int { @generations.count(generation => generation % 2 == 1) }

// Whether a block has moved on from this generation.
pub spec fn Pool.is_past(self, index: u32, generation: u64) -> Bool {
  @generations.get(index) is some(current) and current > generation
}

// Whether all of the bytes are as they were, and so is every block but this one.
pub spec fn Pool.differs_only_in(self, before: Pool, index: u32) -> Bool {
  @block_size == before.block_size and @memory == before.memory and every other: u32 {
    other == index or @generation_in_use(other) == before.generation_in_use(other)
  }
}

// Whether nothing has changed, except for this range of one block's bytes.
pub spec fn Pool.is_overwritten(self, before: Pool, index: u32, offset: Int, length: Int) -> Bool {
  start = index * @block_size + offset
  @reserved == before.reserved
    and @free_count == before.free_count
    and @free_stack == before.free_stack
    and @block_size == before.block_size
    and @generations == before.generations
    and every at, byte in @memory {
      start <= at < start + length or before.memory.get(at) == byte
    }
}

// Whether each block that was in use has been freed, and no other block, byte or promise has
// changed.
pub spec fn Pool.is_emptied(self, before: Pool) -> Bool {
  @reserved == before.reserved
    and @free_count == @generations.size
    and @block_size == before.block_size
    and @memory == before.memory
    and @generations.size == before.generations.size
    and every at, generation in before.generations {
      @generations[at] == generation + generation % 2
    }
}

// Whether this many more blocks are reserved, and nothing else has changed.
pub spec fn Pool.is_rebooked(self, before: Pool, change: Int) -> Bool {
  @reserved == before.reserved + change
    and @free_count == before.free_count
    and @block_size == before.block_size
    and @memory == before.memory
    and @generations == before.generations
}
