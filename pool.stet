// The blocks of one size class: their memory, and which of them are free.

// Neither of these may be 0. A system hands out zeroed memory on credit, and only looks for a page
// at the first write to it, which could be in the middle of an update.
const fresh_byte: u8 = 0xaa
const fresh_generation: u64 = 2

pub type Pool {
  pub readonly block_size: Size,
  memory: List<u8>,

  // A block's generation goes up when it's allocated and when it's freed. It's odd while in use.
  generations: List<u64>,

  // A stack of the free blocks. It has room for them all, and its first free_count items count.
  free_stack: List<u32>,
  free_count: u32,

  // How many of the free blocks are promised to tickets. They're all alike, so it needn't say
  // which.
  pub readonly reserved: u32 = 0,
}

pub fn Pool.new(block_size: Size, block_count: u32) -> Pool {
  Pool {
    block_size,
    memory: List.filled(block_size * block_count, fresh_byte),
    generations: List.filled(block_count, fresh_generation),
    free_stack: List.filled_by(block_count, depth => u32(block_count - 1 - depth)),
    free_count: block_count,
  }
}

// How many blocks are free, and promised to nobody.
pub fn Pool.available(self) -> u32 { @free_count - @reserved }

pub fn Pool.reserve(edit self, count: u32) {
  require count <= @available()

  @reserved += count
}

pub fn Pool.unreserve(edit self, count: u32) {
  require count <= @reserved

  @reserved -= count
}

// Takes one of the reserved blocks, and returns its index and its new generation.
pub fn Pool.draw(edit self) -> (u32, u64) {
  require @reserved > 0

  @reserved -= 1
  @free_count -= 1
  index = @free_stack[@free_count]
  @generations[index] += 1
  (index, @generations[index])
}

pub fn Pool.free(edit self, index: u32) {
  require @generation_in_use(index) is not none

  @generations[index] += 1
  @free_stack[@free_count] = index
  @free_count += 1
}

// Returns none if the block is free, or if there's no such block.
pub fn Pool.generation_in_use(self, index: Int) -> u64? {
  generation = try @generations.get(index)
  if generation % 2 == 1 { generation } else { none }
}

pub fn Pool.bytes(self, index: u32) -> edit [u8] {
  start = index * @block_size
  @memory[start..start + @block_size]
}
