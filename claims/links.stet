// A link gives the block that it was made from or none, and ordinary numbers aren't links.

part of proved

// A link that I store in my block gives me the very block that it was made from, unless someone has
// freed that. It never gives me another.
pub fn store_and_follow<n>(
  edit heap: BlockHeap<n>,
  edit others: List<Ticket<n>>,
  mine: Block<n>,
  offset: Size,
  target: Block<n>,
  actions: [Action<n>],
) -> Block<n>? {
  proved require owes_only(heap, others) and heap.has(mine) and heap.has(target)

  claim owes_only(heap, others)
  claim if leave_alone(actions, mine) and not try_emptying(actions) {
    if heap.has(target) { result == target } else { result is none }
  }

  target.link().store(edit heap.bytes(mine), offset)
  kept_unless_emptied(edit heap, edit others, mine, actions)
  heap.follow(Link.load(heap.bytes(mine), offset))
}

// Wherever a link fits, any bytes can be read and followed, and any block's link can be stored.
pub fn links_never_panic<n>(
  edit heap: BlockHeap<n>,
  holder: Block<n>,
  offset: Size,
  target: Block<n>,
) {
  proved require heap.has(holder) and offset + link_size <= heap.block_size(holder.class)

  claim never panics
  claim never allocates
  claim terminates

  _ = heap.follow(Link.load(heap.bytes(holder), offset))
  target.link().store(edit heap.bytes(holder), offset)
  Link.nothing().store(edit heap.bytes(holder), offset)
}

// The signed 32-bit number at an offset, with its least significant byte first.
spec fn number_at(bytes: [u8], at: Int) -> Int {
  [a, b, c, d] = bytes.slice(at, at + 4) else return 0
  a + 256 * (b + 256 * (c + 256 * (if d < 128 { d } else { d - 256 })))
}

// Four numbers that are each within a billion of 0 never pass for a link, whatever the heap holds.
pub fn numbers_lead_nowhere<n>(heap: BlockHeap<n>, bytes: [u8], offset: Size) -> Block<n>? {
  require offset + link_size <= bytes.size

  claim result is none or any word in 0..4 {
    not (-1_000_000_000 <= number_at(bytes, offset + 4 * word) <= 1_000_000_000)
  }

  heap.follow(Link.load(bytes, offset))
}
