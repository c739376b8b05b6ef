import promised { Block, BlockHeap, Class, Link, Plan, Shortage, SizeClass, Ticket, link_size }
import sharing { SharedHeap }
import tasks

pub const small = Class<3>.at(0)
pub const medium = Class<3>.at(1)
pub const large = Class<3>.at(2)

const usual_sizes: [Size; 3] = [8, 64, 512]

fn size_classes(counts: [u32; 3], sizes: [Size; 3]) -> [SizeClass; 3] {
  [
    SizeClass { block_size: sizes[0], block_count: counts[0] },
    SizeClass { block_size: sizes[1], block_count: counts[1] },
    SizeClass { block_size: sizes[2], block_count: counts[2] },
  ]
}

// A heap with this many blocks of each class.
pub fn heap_with(
  smalls: u32 = 0,
  mediums: u32 = 0,
  larges: u32 = 0,
  sizes: [Size; 3] = usual_sizes,
) -> BlockHeap<3> {
  BlockHeap.new(size_classes([smalls, mediums, larges], sizes))
}

pub fn shared_heap_with(smalls: u32 = 0, mediums: u32 = 0, larges: u32 = 0) -> SharedHeap<3> {
  SharedHeap.new(size_classes([smalls, mediums, larges], usual_sizes))
}

pub fn availability(heap: BlockHeap<3>) -> [u32; 3] {
  [heap.available(small), heap.available(medium), heap.available(large)]
}

// A plan whose one path draws up to this many blocks of each class.
pub fn plan_for(smalls: Size = 0, mediums: Size = 0, larges: Size = 0) -> Plan<3> {
  Plan.sequence([
    Plan.repeat(smalls, Plan.block(small)),
    Plan.repeat(mediums, Plan.block(medium)),
    Plan.repeat(larges, Plan.block(large)),
  ])
}

pub const draw_small = Plan.block(small)
pub const recycle_small = Plan.recycle(1, small)
pub const draw_medium = Plan.block(medium)
pub const recycle_medium = Plan.recycle(1, medium)

// Spells out a sequence of draws and recycles of small blocks, as in "DDR".
pub fn spelled(letters: Str) -> Plan<3> {
  Plan.sequence(letters.bytes.map(letter => if letter == 'D' { draw_small } else { recycle_small }))
}

pub fn must_reserve(edit heap: BlockHeap<3>, plan: Plan<3>) -> Ticket<3> {
  heap.reserve(plan) catch shortage { panic("{shortage}") }
}

// Why the heap refuses a plan. If it accepts it, the ticket is closed again.
pub fn refusal<n>(edit heap: BlockHeap<n>, plan: Plan<n>) -> Shortage? {
  ticket = heap.reserve(plan) catch shortage { return shortage }
  heap.close(take ticket)
  none
}

pub fn must_allocate<n>(edit heap: BlockHeap<n>, class: Class<n>) -> Block<n> {
  heap.allocate(class) else panic("class {class.index} has no block available")
}

pub fn allocate_many<n>(edit heap: BlockHeap<n>, class: Class<n>, count: Size) -> List<Block<n>> {
  List.filled_by(count, _ => must_allocate(edit heap, class))
}

pub fn bytes_of(link: Link) -> [u8; link_size] {
  var bytes = [u8(0x55); link_size]
  link.store(edit bytes, 0)
  bytes
}

// A test provides this with `with Memory = shared_heap_with(…)`.
pub locked port Memory = SharedHeap<3>

// How many of its medium blocks are available, and how many are reserved.
pub fn counts() -> (u32, u32) { (Memory.available(medium), Memory.reserved(medium)) }

// An update's own failure.
pub data GaveUp {}

pub type Stop = by_panic | by_memory_limit

pub const limits = tasks.Limits { memory: 1 << 20 }

pub fn get_stopped(stop: Stop) {
  match stop {
    :by_panic => panic("the caller has a bug")
    :by_memory_limit => _ = List.filled(100 << 20, u8(1))
  }
}
