// A B+ tree that lives in a small heap. An insert may split a node on every level, and there's no
// code to undo a split: an insert is either refused before it starts, or it finishes.

import promised { Block, BlockHeap, Class, Plan, Report, SizeClass, Ticket }

const leaf = Class<2>.at(0)
const branch = Class<2>.at(1)

// A node is a count and then its entries, in order of key. They're 8 bytes each. In a branch, an
// entry has the lowest key that belongs in a child, and that child's index.
data Entry { key: u32, child: u32 = 0 }

// The height counts the levels of branches.
type Tree { root: u32, height: Size = 0 }

fn class_at(height: Size) -> Class<2> {
  if height == 0 { leaf } else { branch }
}

fn node_at(heap: BlockHeap<2>, height: Size, index: u32) -> Block<2> {
  heap.block_at(class_at(height), index) else panic("the tree never frees a node")
}

fn count(node: [u8]) -> Int { node.load_le32(0) }

fn set_count(edit node: [u8], entries: Int) { node.store_le32(0, u32(entries)) }

fn offset(at: Int) -> Int { 8 + 8 * at }

fn entry_at(node: [u8], at: Int) -> Entry {
  Entry { key: node.load_le32(offset(at)), child: node.load_le32(offset(at) + 4) }
}

// A node splits as soon as it's full, so there's always room for one more.
fn add_entry(edit node: [u8], at: Int, entry: Entry) {
  node.copy_items(offset(at), offset(at + 1), offset(count(node)) - offset(at))
  node.store_le32(offset(at), entry.key)
  node.store_le32(offset(at) + 4, entry.child)
  set_count(edit node, count(node) + 1)
}

// A block isn't cleared when it's given out.
fn draw_node(edit heap: BlockHeap<2>, edit ticket: Ticket<2>, height: Size) -> Block<2> {
  node = heap.draw(edit ticket, class_at(height))
  set_count(edit heap.bytes(node), 0)
  node
}

fn Tree.new(edit heap: BlockHeap<2>) -> Tree? {
  root = try heap.allocate(leaf)
  set_count(edit heap.bytes(root), 0)
  Tree { root: root.index }
}

// Either the leaf has room, or it splits. Then each branch above it may split too, and the tree may
// need a new root.
fn Tree.insert_plan(self) -> Plan<2> {
  splits = Plan.sequence([Plan.block(leaf), Plan.repeat(@height + 1, Plan.block(branch))])
  Plan.alternatives([Plan<2>.nothing(), splits])
}

fn Tree.insert(edit self, edit heap: BlockHeap<2>, key: u32) -> Report<2> {
  claim never allocates

  var ticket = heap.reserve(@insert_plan())  // Nothing after this line can fail.
  if insert_below(edit heap, edit ticket, @height, @root, key) is some(sibling) {
    root = draw_node(edit heap, edit ticket, @height + 1)
    add_entry(edit heap.bytes(root), 0, Entry { key: 0, child: @root })
    add_entry(edit heap.bytes(root), 1, sibling)
    @root = root.index
    @height += 1
  }

  heap.close(take ticket)
}

// If the node splits, this returns the entry that its parent needs for the new half.
fn insert_below(
  edit heap: BlockHeap<2>,
  edit ticket: Ticket<2>,
  height: Size,
  index: u32,
  key: u32,
) -> Entry? {
  claim terminates

  node = node_at(heap, height, index)
  at = position_after(heap.bytes(node), key)
  var entry = Entry { key }
  if height > 0 {
    child = entry_at(heap.bytes(node), at - 1).child

    // allow(deep-input): there's one call for each level of a balanced tree.
    entry = try insert_below(edit heap, edit ticket, height - 1, child, key)
  }

  add_entry(edit heap.bytes(node), at, entry)
  total = count(heap.bytes(node))
  if offset(total + 1) <= heap.bytes(node).size { return none }

  sibling = draw_node(edit heap, edit ticket, height)
  kept = total / 2
  heap.copy_bytes(node, offset(kept), sibling, offset(0), offset(total) - offset(kept))
  set_count(edit heap.bytes(sibling), total - kept)
  set_count(edit heap.bytes(node), kept)
  Entry { key: entry_at(heap.bytes(sibling), 0).key, child: sibling.index }
}

fn position_after(node: [u8], key: u32) -> Int {
  for at in 0..count(node) {
    if entry_at(node, at).key > key { return at }
  }

  count(node)
}

fn keys_below(heap: BlockHeap<2>, height: Size, index: u32) -> List<u32> {
  claim terminates

  node = heap.bytes(node_at(heap, height, index))
  entries = List.filled_by(count(node), at => entry_at(node, at))
  if height == 0 { return entries.map(entry => entry.key) }

  // allow(deep-input): there's one call for each level of a balanced tree.
  entries.flat_map(entry => keys_below(heap, height - 1, entry.child))
}

fn Tree.keys(self, heap: BlockHeap<2>) -> List<u32> { keys_below(heap, @height, @root) }

fn new_heap(leaves: u32, branches: u32) -> BlockHeap<2> {
  BlockHeap.new([
    SizeClass { block_size: 40, block_count: leaves },
    SizeClass { block_size: 64, block_count: branches },
  ])
}

fn main() {
  var heap = new_heap(leaves: 40, branches: 10)
  var tree = Tree.new(edit heap) else panic("a new heap has a leaf to spare")
  for number in 1..1000 {
    height = tree.height
    report = tree.insert(edit heap, u32(number * 37 % 1000)) catch refusal {
      Console.print("insert {number} was refused: {refusal}")
      break
    }

    if number == 1 or tree.height > height { Console.print("insert {number} {report}") }
  }

  keys = tree.keys(heap)
  order = if keys.is_sorted() { "in order" } else { "out of order" }
  Console.print("the tree has {keys.size} keys, {order}")
}
