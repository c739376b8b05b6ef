test "the tree holds just the accepted keys, wherever the memory runs out" (
  leaves: u8,
  branches: u8,
  keys: List<u32>,
) {
  var heap = new_heap(u32(leaves) + 1, branches), accepted = List<u32>()
  var tree = try Tree.new(edit heap)

  // Going through the keys many times makes the tree several levels deep.
  for key in keys.repeat(20) {
    _ = tree.insert(edit heap, key) catch _ { continue }
    accepted.push(key)
  }

  expect tree.keys(heap) == accepted.sorted()
  expect heap.reserved(leaf) == 0 and heap.reserved(branch) == 0
}

test "a large tree is refused only when it's out of leaves, and loses nothing" {
  var heap = new_heap(leaves: 2000, branches: 2000), accepted = List<u32>()
  var tree = try Tree.new(edit heap)
  for number in 0..10_000 {
    key = u32(number * 7919 % 10_007)
    _ = tree.insert(edit heap, key) catch _ { break }
    accepted.push(key)
  }

  expect heap.available(leaf) == 0 and tree.height >= 4
  expect tree.keys(heap) == accepted.sorted()
}
