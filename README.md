# Promised Allocations

A heap that reserves real space for an operation's worst case in advance, so the middle of a delicate update can't run out of memory. You describe what you might allocate, and the heap either refuses at once or gives you a ticket that's good for every path through that description.

## Using it
Add it to your program with `stet add DIR me/promised`, where DIR is this folder. Then write `may use tasks` below its entry in package.stet. The package starts no tasks, and only uses that to give each heap an identity of its own.

```stet
import me/promised { BlockHeap, Class, Plan, SizeClass }

const leaf = Class<2>.at(0)
const branch = Class<2>.at(1)

fn main() {
  var heap = BlockHeap.new([
    SizeClass { block_size: 64, block_count: 100 },
    SizeClass { block_size: 512, block_count: 10 },
  ])

  // Either two leaves, or one leaf and up to three branches. That reserves 2 and 3.
  split = Plan.sequence([Plan.block(leaf), Plan.repeat(3, Plan.block(branch))])
  plan = Plan.alternatives([Plan.repeat(2, Plan.block(leaf)), split])
  var ticket = heap.reserve(plan) catch shortage {
    return Console.print("not started: {shortage}")
  }

  // Someone else takes every branch that they can get.
  while heap.allocate(branch) is not none {}

  first = heap.draw(edit ticket, leaf)
  second = heap.draw(edit ticket, branch)
  heap.bytes(second).store_le32(0, first.index)

  Console.print("{heap.close(take ticket)}")
}
```
That prints `drew 1 of 2 x 64 B, 1 of 3 x 512 B, and left 1088 of 1664 bytes unused`. demo/main.stet is a B+ tree whose inserts never need undoing.

| Call | What it does |
|-|-|
| `BlockHeap.new(classes)` | Takes all of the heap's memory from the system, and writes to it so that it's really there. |
| `Class<n>.at(i)`, `heap.class_for(bytes)` | Names a size class by its position, or finds the smallest that fits. |
| `Plan.block(class)`, `Plan<n>.nothing()` | Describes one block, or none. |
| `Plan.sequence(plans)` | All of them. It needs the sum in each class. |
| `Plan.alternatives(plans)` | Any one of them. It needs the largest in each class. |
| `Plan.repeat(at_most, plan)` | Up to that many passes, each by any path. |
| `heap.reserve(plan)` | Returns a ticket, or fails with a `Shortage` and changes nothing. |
| `heap.draw(edit ticket, class)` | Returns a block, which isn't cleared. It panics if `ticket.left(class)` is 0, where `try_draw` returns none. |
| `heap.close(take ticket)` | Gives back what's unused. Its `Report` has `usage(class)`, `reserved_bytes()`, `drawn_bytes()` and `unused_bytes()`. |
| `heap.allocate(class)` | Returns a block without a ticket, or none. It never takes a promised one. |
| `heap.bytes(block)`, `heap.free(block)` | Gives a block's memory to read or change, or frees it. |
| `heap.block_at(class, index)` | Turns a stored `block.index` back into a block. |
| `heap.available(class)`, `heap.reserved(class)` | Counts the free blocks that aren't promised, and those that are. |

- A ticket has to be closed on every path, and can't be copied. The compiler sees to both. Only a panic can lose one, and its blocks then stay reserved.
- A class has at most 2^32 - 1 blocks, so `sequence` and `repeat` fail with `TooManyBlocks` beyond that. Each block takes 12 bytes of bookkeeping.
- To share a heap between cores, put it behind a lock, as tests/sharing.tests does. A panic there ends the process, so ask `heap.has(block)` or `heap.issued(ticket)` about anything that you don't trust.

## Speed
A draw, an `allocate` or a `free` is a push or a pop on a stack. Reserving and closing take time in proportion to the number of classes, however many blocks are promised. bench/main.stet measured about 3 ns a draw in a small heap, and 20 to 25 ns among ten million scattered blocks, where it misses the cache. Building a plan, reserving, drawing twice, closing and freeing took about 15 ns in all.

    stet build bench/main.stet -o tmp/bench && tmp/bench 10000000

## What's proved
The proofs are checked for heaps of three classes. Other numbers of classes run the same code.
- If a description is accepted, every draw along any path that it allows gets a block, whatever other callers reserve, draw, close, allocate, free or write in between (proved.stet).
- Writing to a block changes no other block.
- A sequence needs exactly the sum, alternatives the largest, and a repeat its bound times its body. A reservation sets aside exactly that.
- A reservation is refused exactly when some class is short, and then the heap is unchanged.
- A block that's given out wasn't in use, and a block stays in use until it's freed.
- Closing gives back exactly what wasn't drawn, and the report has the right block counts.
- Reserving, drawing and closing never ask the system for memory.

**Checked on every call:** a freed block, another heap's block or ticket, and a draw beyond the plan all panic before they change anything.

**Only tested:** that a block has its class's size, that a freed block's handle stays refused after its memory is reused, `class_for`, `block_at`, the report's byte totals, what a `Shortage` says, and use from several cores. The tests also compare plans with a list of every path's totals, and the heap with a plain model. A draw has no loop, and its constant time is measured rather than proved. That the memory is resident from the start was measured by hand, on a 6 GB heap.
