// A heap that sets aside an operation's worst case in advance, so that the middle of a delicate
// update can't run out of memory.

pub module

import arrays
import tasks
import ./class
import ./plan
import ./pool { Pool }

pub type Class<n> = class.Class<n>
pub type Plan<n> = plan.Plan<n>
pub type TooManyBlocks = plan.TooManyBlocks

// One size class of a new heap: how many bytes a block has, and how many blocks there are.
pub data SizeClass { block_size: Size, block_count: u32 }

// A heap with n size classes. It can't be copied, since its blocks would then belong to two heaps.
pub unique type BlockHeap<n> { id: HeapId, pools: [Pool; n] }

// Nothing waits on this key. It's used because no two are ever the same.
type HeapId = tasks.Notify

// Refers to a block until that's freed. After that it's refused, even once the memory is reused.
pub type Block<n> {
  pub readonly class: Class<n>,

  // The block's number within its class. Store this to link blocks together, and see block_at.
  pub readonly index: u32,
  generation: u64,
  heap: HeapId,
}

Block is Equal

// Takes all of the heap's memory from the system. No other call asks for any.
pub fn BlockHeap.new<n>(classes: [SizeClass; n]) -> BlockHeap<n> uses tasks {
  BlockHeap {
    id: HeapId.new(),
    pools: arrays.map(classes, each => Pool.new(each.block_size, each.block_count)),
  }
}

// Returns the class with the smallest blocks that hold this many bytes, or the first of a tie.
pub fn BlockHeap.class_for<n>(self, bytes: Size) -> Class<n>? {
  var best: Size? = none
  for index, pool in @pools {
    if pool.block_size < bytes { continue }
    if best is some(other) and @pools[other].block_size <= pool.block_size { continue }
    best = index
  }

  Class<n>.at(try best)
}

// How many blocks of a class can be allocated.
pub fn BlockHeap.available<n>(self, class: Class<n>) -> u32 { @pools[class.index].free_count }

// Returns a block, or none if the class has none available. Its bytes aren't cleared.
pub fn BlockHeap.allocate<n>(edit self, class: Class<n>) -> Block<n>? {
  (index, generation) = try @pools[class.index].allocate()
  Block { class, index, generation, heap: @id }
}

// Whether a block came from this heap, and hasn't been freed.
pub fn BlockHeap.has<n>(self, block: Block<n>) -> Bool {
  block.heap == @id and @pools[block.class.index].generation_in_use(block.index) == block.generation
}

// Makes a block available again. It panics if the block was already freed or is another heap's.
pub fn BlockHeap.free<n>(edit self, block: Block<n>) {
  require @has(block)

  @pools[block.class.index].free(block.index)
}

// Returns a block's memory itself, which you can change if you can change the heap. It panics if
// the block was freed or is another heap's.
pub fn BlockHeap.bytes<n>(self, block: Block<n>) -> edit [u8] {
  require @has(block)

  @pools[block.class.index].bytes(block.index)
}

// Returns the block that's now in use at an index. Like a raw pointer, an index can't tell that its
// block was freed and given to someone else.
pub fn BlockHeap.block_at<n>(self, class: Class<n>, index: u32) -> Block<n>? {
  Block { class, index, generation: try @pools[class.index].generation_in_use(index), heap: @id }
}
