import promised { Block, BlockHeap, Class, Plan, Shortage, SizeClass, Ticket }
import sharing { SharedHeap }
import tasks

pub const small = Class<3>.at(0)
pub const medium = Class<3>.at(1)
pub const large = Class<3>.at(2)

// A heap with this many blocks of 16, 64 and 256 bytes.
pub fn heap_with(smalls: u32, mediums: u32, larges: u32) -> BlockHeap<3> {
  BlockHeap.new([
    SizeClass { block_size: 16, block_count: smalls },
    SizeClass { block_size: 64, block_count: mediums },
    SizeClass { block_size: 256, block_count: larges },
  ])
}

pub fn availability(heap: BlockHeap<3>) -> [u32; 3] {
  [heap.available(small), heap.available(medium), heap.available(large)]
}

// A plan whose one path draws up to this many blocks of each class.
pub fn plan_for(smalls: Size, mediums: Size, larges: Size) -> Plan<3> {
  Plan.sequence([
    Plan.repeat(smalls, Plan.block(small)),
    Plan.repeat(mediums, Plan.block(medium)),
    Plan.repeat(larges, Plan.block(large)),
  ])
}

// A draw of one small block, and a recycle of one.
pub const draw_one = Plan.block(small)
pub const recycle_one = Plan.recycle(1, small)

// Spells out a sequence of those, as in "DDR".
pub fn spelled(letters: Str) -> Plan<3> {
  Plan.sequence(letters.bytes.map(letter => if letter == 'D' { draw_one } else { recycle_one }))
}

pub fn must_reserve(edit heap: BlockHeap<3>, plan: Plan<3>) -> Ticket<3> {
  heap.reserve(plan) catch shortage { panic("{shortage}") }
}

// Why the heap refuses a plan. If it accepts it, the ticket is closed again.
pub fn refusal<n>(edit heap: BlockHeap<n>, plan: Plan<n>) -> Shortage? {
  ticket = heap.reserve(plan) catch shortage { return shortage }
  heap.close(take ticket)
  none
}

pub const narrow = Class<2>.at(0)
pub const wide = Class<2>.at(1)

// A heap with two narrow blocks of 8 bytes, and two wide ones of 64.
pub fn four_block_heap() -> BlockHeap<2> {
  BlockHeap.new([
    SizeClass { block_size: 8, block_count: 2 },
    SizeClass { block_size: 64, block_count: 2 },
  ])
}

pub fn must_allocate<n>(edit heap: BlockHeap<n>, class: Class<n>) -> Block<n> {
  heap.allocate(class) else panic("class {class.index} has no block available")
}

pub const node = Class<2>.at(0)
pub const page = Class<2>.at(1)

pub fn heap_of(nodes: u32, pages: u32 = 0) -> BlockHeap<2> {
  BlockHeap.new([
    SizeClass { block_size: 64, block_count: nodes },
    SizeClass { block_size: 512, block_count: pages },
  ])
}

pub fn allocate_nodes(edit heap: BlockHeap<2>, count: Size) -> List<Block<2>> {
  List.filled_by(count, _ => must_allocate(edit heap, node))
}

pub fn plan_nodes(count: Size) -> Plan<2> { Plan.repeat(count, Plan.block(node)) }

pub fn shared_heap_of(node_count: u32, page_count: u32 = 0) -> SharedHeap<2> {
  SharedHeap.new([
    SizeClass { block_size: 64, block_count: node_count },
    SizeClass { block_size: 512, block_count: page_count },
  ])
}

pub type Stop = by_panic | by_memory_limit

pub const limits = tasks.Limits { memory: 1 << 20 }

pub fn get_stopped(stop: Stop) {
  match stop {
    :by_panic => panic("the caller has a bug")
    :by_memory_limit => _ = List.filled(100 << 20, u8(1))
  }
}
