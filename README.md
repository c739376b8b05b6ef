# Promised Allocations

Some updates, such as splitting a tree node or rebuilding an index, are hard to undo if memory runs out halfway through. This Stet package is a heap that sets aside an update's worst case before it starts. You describe what you might allocate, and the heap either refuses at once or gives you a ticket that's good for every path through that description, whatever other callers allocate meanwhile.

## Making an update
Add the package to your program with `stet add DIR me/promised`, where DIR is this folder. Then write `may use tasks`, indented, below its entry in package.stet. The package starts no tasks, and only uses that to tell heaps, tickets and jobs apart, and to see which jobs have ended.

```stet
import me/promised { BlockHeap, Class, Plan, SizeClass }

const leaf = Class<2>.at(0)
const branch = Class<2>.at(1)

fn main() {
  var heap = BlockHeap.new([
    SizeClass { block_size: 64, block_count: 100 },
    SizeClass { block_size: 512, block_count: 10 },
  ])

  // Either two leaves, or one leaf and up to three branches. That reserves 2 and 3.
  split = Plan.sequence([Plan.block(leaf), Plan.repeat(3, Plan.block(branch))])
  plan = Plan.alternatives([Plan.repeat(2, Plan.block(leaf)), split])
  var ticket = heap.reserve(plan) catch shortage {
    return Console.print("not started: {shortage}")
  }

  // Someone else takes every branch that they can get.
  while heap.allocate(branch) is not none {}

  for class in [leaf, branch] {
    block = heap.draw(edit ticket, class)
    heap.bytes(block).fill(0)
  }

  Console.print("{heap.close(take ticket)}")
}
```
That prints:
```text
drew 1 of 2 x 64 B, 1 of 3 x 512 B, and left 1088 of 1664 bytes unused
```

1. **Make a heap.** Each size class has a fixed number of blocks. `BlockHeap.new` takes all of their memory from the system, and writes to it so that it's really there. `Class<2>.at(0)` names the first of two classes.
2. **Describe the update** as a `Plan`, from the parts in the table below.
3. **Reserve.** `reserve` returns a `Ticket`. If some class is short, it fails with a `Shortage` and changes nothing.
4. **Draw.** `draw` returns a `Block`, which isn't cleared, and `bytes` gives its memory to read or change. If `ticket.left(class)` is 0, `draw` panics, where `try_draw` returns none.
5. **Close.** `close` gives back all that the ticket has left, and returns a `Report`. What you drew stays in use. The compiler sees that a ticket is closed on every path, and is never copied.

| Plan | What it describes | What it needs in each class |
|-|-|-|
| `Plan.block(class)` | One block. | One, in that class. |
| `Plan<n>.nothing()` | No block. | None. |
| `Plan.sequence(plans)` | All of them, in order. | Their sum. |
| `Plan.alternatives(plans)` | Any one of them. | The largest. |
| `Plan.repeat(at_most, plan)` | Up to that many passes, each by any path. | The bound times the body. |

The report says how generous your plan was. `report.usage(class)` has the blocks that were `reserved`, `drawn` and `recycled`, the `peak` that was needed at once, `unused()`, which is reserved less peak, and `released`, which is what closing made available. The totals are `reserved_bytes()`, `unused_bytes()` and `drawn_bytes()`, which is an i128.

These calls need no ticket:

| Call | What it does |
|-|-|
| `heap.allocate(class)` | Returns a block, or none. It never takes a promised one. |
| `heap.free(block)` | Frees a block for anyone to have. |
| `heap.available(class)`, `heap.reserved(class)` | Counts the free blocks that aren't promised, and those that are. |
| `heap.class_for(bytes)` | Finds the smallest class that fits. |
| `heap.has(block)`, `heap.issued(ticket)` | Says whether a block is in use in this heap, and whether a ticket came from it. |

For a larger example, demo/main.stet is a B+ tree whose inserts never need undoing.

## Recycling
`heap.recycle(edit ticket, block)` frees any block that's in use, and gives your ticket one more of that class, which nobody else can take. `Plan.recycle(count, class)` describes recycling exactly that many.

A plan that recycles can need less than the table above says. In each class, a path's *level* starts at 0, rises by one at each draw, and falls by one for each block recycled. A plan needs the highest level that any of its paths reaches. So this replaces 999 blocks in a heap of 1,000:

```stet
import me/promised { BlockHeap, Class, Plan, SizeClass }

const node = Class<1>.at(0)

fn main() {
  var heap = BlockHeap.new([SizeClass { block_size: 64, block_count: 1000 }])
  var blocks = List.filled_by(999, _ => heap.allocate(node) else panic("the heap has room"))

  // Each pass draws a block and then recycles one, so this reserves 1.
  pass = Plan.sequence([Plan.block(node), Plan.recycle(1, node)])
  var ticket = heap.reserve(Plan.repeat(blocks.size, pass))
  for edit block in blocks {
    replacement = heap.draw(edit ticket, node)
    heap.recycle(edit ticket, block)
    block = replacement
  }

  Console.print("{heap.close(take ticket)}")
}
```
That prints:
```text
peaked at 1 of 1 x 64 B (drew 999, recycled 999), and left 0 of 64 bytes unused
```

**A plain `free` in place of a described recycle leaves the plan.** The block goes to the heap and not to your ticket, so here the second draw would panic. Also, a repeat may make no passes, so the steps after it can't count on its recycles.

## Links and copies
To refer to one block from another, store a `Link` in its bytes. A link takes `link_size` bytes, which is 16, at any offset. `follow` returns the very block that the link was made from, or none once that's been freed or recycled. It never panics, whatever bytes the link was read from.

`heap.copy_bytes(from, from_offset, to, to_offset, length)` copies between any two blocks, or within one, as if all of the bytes had been read first. You can't read one block while you change another, so use this and not the `copy` that the compiler suggests, which asks the system for memory.

```stet
import me/promised { BlockHeap, Class, Link, SizeClass, link_size }

const node = Class<1>.at(0)

fn main() {
  var heap = BlockHeap.new([SizeClass { block_size: 64, block_count: 3 }])
  parent = heap.allocate(node) else return
  sibling = heap.allocate(node) else return
  child = heap.allocate(node) else return

  child.link().store(edit heap.bytes(parent), 32)
  heap.copy_bytes(parent, 32, sibling, 0, link_size)
  link = Link.load(heap.bytes(sibling), 0)
  Console.print("the link gives the child: {heap.follow(link) == child}")

  heap.free(child)
  _ = heap.allocate(node)
  Console.print("and none once that's reused: {heap.follow(link) is none}")
}
```
That prints:
```text
the link gives the child: true
and none once that's reused: true
```

- A reused block may still hold its last owner's links. Where a node has no child, store `Link.nothing()`, which is all zeros.
- A link is only for the heap that made it. In another, it may give an unrelated block.
- Ordinary numbers don't pass for a link. Sixteen bytes never give a block if they hold four signed 32-bit numbers or two 64-bit ones, least significant byte first, each from -1,000,000,000 to 1,000,000,000. Other data may match, so only follow what you stored as a link.
- If you can only spare four bytes, store `block.index`, and get the block back with `heap.block_at(class, index)`. An index can go stale: once its block is freed or recycled, it gives the next owner's.

## Emptying
`free_all` gives a plain `free` to every block in use, whoever has it, and returns how many there were. It clears no bytes.

```stet
import me/promised { BlockHeap, Class, Plan, SizeClass }

const node = Class<1>.at(0)

// Builds an index, and frees none of it.
fn run_job(edit heap: BlockHeap<1>, nodes: Size) {
  var ticket = heap.reserve(Plan.repeat(nodes, Plan.block(node)))
  for _ in 0..nodes { _ = heap.draw(edit ticket, node) }
  heap.close(take ticket)
}

fn main() {
  var heap = BlockHeap.new([SizeClass { block_size: 64, block_count: 1000 }])
  run_job(edit heap, 700)
  Console.print("the first job left {heap.free_all()} blocks behind")
  run_job(edit heap, 1000)
}
```
The second job has the whole heap. That prints:
```text
the first job left 700 blocks behind
```

Emptying is refused while any ticket is open, even one that reserved nothing or has nothing left, since its update may still need the blocks that it drew or means to recycle. `free_all` then fails with `TicketsOpen`, which has their `count`, and changes nothing.

## Sharing
**Don't count on a lock of your own around a `BlockHeap`.** Its calls panic on misuse, and behind a lock anyone's panic ends the process, with everyone's updates. A `SharedHeap` refuses each misuse to the caller that made it, and closes a stopped job's tickets. Make a port from it, run each job in `tasks.isolated`, and reserve with `with_ticket`:

```stet
import cores
import me/promised { Class, Plan, SizeClass }
import me/promised/sharing { SharedHeap, with_ticket }
import tasks

locked port Memory = SharedHeap<1>

const node = Class<1>.at(0)

type Job = healthy | careless | doomed

// Writes a word, moves it to another block, and reads it back.
fn healthy() -> Text {
  with_ticket(Memory, Plan.repeat(2, Plan.block(node)), ticket => {
    first = Memory.draw(ticket, node)
    Memory.write_bytes(first, 0, "kept")
    second = Memory.draw(ticket, node)
    Memory.copy_bytes(first, 0, second, 8, 4)
    Memory.recycle(ticket, first)

    var word = [u8(0); 4]
    Memory.read_bytes(second, 8, edit word)
    "{word.utf8_lossy()}, and {Memory.close(ticket)}"
  })
}

fn careless() -> Text {
  block = Memory.allocate(node) else return "no room"
  Memory.free(block)
  Memory.free(block) catch misuse { return "refused: {misuse}" }
  "freed twice"
}

fn doomed() -> Text {
  with_ticket(Memory, Plan.repeat(4, Plan.block(node)), ticket => {
    _ = Memory.draw(ticket, node)
    panic("this job has a bug")
  })
}

fn run(job: Job) -> Text {
  tasks.isolated(() => match job {
    :healthy => healthy()
    :careless => careless()
    :doomed => doomed()
  }) catch failure { "ended: {failure}" }
}

fn main() {
  with Memory = SharedHeap.new([SizeClass { block_size: 64, block_count: 10 }]) {
    for outcome in cores.map(Job.all, run) { Console.print(outcome) }
    Console.print("{Memory.reserved(node)} reserved, and {Memory.free_all()} left behind")
  }
}
```
That logs the panic, and prints:
```text
kept, and peaked at 2 of 2 x 64 B (drew 2, recycled 1), and left 0 of 128 bytes unused
refused: the block was freed, or is another heap's
ended: the work panicked
0 reserved, and 2 left behind
```

| Call | What it does |
|-|-|
| `with_ticket(Memory, plan, ticket => …)` | Runs an update with a ticket and returns its result, or fails with a `Shortage`. The update's tasks can all use the ticket, but can't keep it. It's closed when the update returns, fails or is stopped. |
| `Memory.close(ticket)` | Closes it sooner, and returns its `Report`. |
| `Memory.read_bytes(block, offset, edit buffer)`, `Memory.write_bytes(block, offset, bytes)` | Fills a buffer from a block, or writes to a block. Store and load links in such a buffer. |
| `draw`, `recycle`, `allocate`, `free`, `copy_bytes`, `free_all`, `follow`, `block_at`, `class_for`, `available`, `reserved` | Does what a `BlockHeap`'s does, but a ticket needs no `edit`. |

- A misuse changes nothing, and fails with a `Misuse`: `:ticket_not_open` if the ticket was closed or is another heap's, `:no_block_left`, `:block_not_in_use` if the block was freed or is another heap's, or `:outside_block`.
- When a job is stopped, by a panic or by a limit on its CPU time or memory, its tickets are closed, whichever of its tasks held them. What it drew or allocated stays in use until it's freed or the heap is emptied.
- A server's request or an item of `tasks.workers` is a job too. Outside any job, a panic in your own code still ends the process.

## Limits
- **A ticket only covers this heap's blocks.** Put `claim never allocates` on your update, as the demo does, so that it needs no other memory.
- **These misuses of a `BlockHeap` panic,** before they change anything: using a block that's no longer in use, using another heap's block or ticket, drawing more than a ticket has left, and copying beyond the end of a block. So does storing or loading a link where it doesn't fit.
- **A ticket only counts blocks.** It doesn't notice draws that are out of order or come from two alternatives, as long as they fit the counts.
- **Neither heap checks whose a block is.** Anyone with your block, its link or its index can write to it or free it, even if you meant to recycle it.
- **A `BlockHeap`'s ticket is lost if its task is stopped,** even by a panic in another task of its job. It stays open, so its blocks stay reserved and that heap can never be emptied again. You can still use the rest of the heap. To start afresh, drop it with all of its links and indexes, and make a new one.
- **A class has at most 2^32 - 1 blocks,** and each takes 12 bytes of bookkeeping. `Plan.sequence`, `Plan.repeat` and `Plan.recycle` fail with `TooManyBlocks` if a plan needs 2^32 or more of a class, or if every path ends at a level of -2^32 or lower in one. Many draws alone don't make a plan too large.

### Speed
A draw, a recycle, an `allocate`, a `free` and each use of a link take constant time. Reserving and closing take time in proportion to the number of classes, a copy to its length, and emptying to the number of blocks that the heap has, whatever their size. A repeat takes no longer to describe for a larger bound. bench/main.stet measured about 3 ns a draw in a small heap, and 20 to 25 ns among ten million scattered blocks.

A `SharedHeap`'s calls also take its lock, and find their ticket in a hash table. Reserving may ask the system for memory to grow that table, before the update starts. After a job is stopped with a ticket open, the next call that reserves, allocates, empties or counts looks once at each open ticket. A draw or a recycle never does.

## What's proved, and what's only tested
The proofs cover heaps of 1, 3 and 100 classes, and take calls one at a time, as a lock does. They leave out three panics on counters that would take centuries to reach 2^63, and they trust the runtime to give each heap an identity of its own.

**This is proved of plans and of a `BlockHeap`:**
- If your description is accepted, every draw along any path that it allows gets a block, whatever other callers do in between, short of a misuse. Each block that you recycle has to be still in use.
- A plan needs exactly the highest level that one of its paths reaches.
- A reservation sets aside just what its plan needs. It's refused exactly when some class is short, and the heap is then unchanged.
- Closing gives back exactly what the ticket had left, and the report has the right counts and peak. Once all tickets are closed, every block that isn't in use is available.
- A block that's given out wasn't in use. It stays in use and keeps its bytes until a call frees it, recycles it, writes to it or empties the heap.
- A copy sets just the bytes that it names, to what the source held before.
- A stored link reads back the same, and gives its block while that's in use. Once a block is freed or recycled, its heap never accepts it again, and its link gives none there. Nor do four 32-bit numbers within a billion of 0 give a block.
- Emptying is refused exactly when a ticket is open, and then changes nothing. Otherwise it frees and counts every block in use.
- Without a misuse, none of the calls on plans, tickets, blocks or links panics or hangs, and nor does emptying.

**This is proved of a `SharedHeap`:**
- No ticket, block or range can make a call panic behind the lock. That leaves out running out of memory, and the runtime's own calls about jobs.
- A draw, recycle, close, free, read, write or copy is refused exactly when it's a misuse, and then changes nothing.
- The blocks that are reserved are always just those that its open tickets have left, and emptying only succeeds if none is left open.

**The compiler checks** that in native code, building a plan, using a link and a `BlockHeap`'s calls after `new` never ask the system for memory. Nor does a `SharedHeap`'s draw, recycle, close, free, read, write or copy. It can't check that of a `SharedHeap`'s `free_all`. Misuse is checked on every call.

**This is only tested:**
- The calls take the time that "Speed" says for a `BlockHeap` as its blocks grow in number and size, and a shared draw or recycle takes at most twice the steps with 1,000 tickets open.
- A new heap's memory is really there, and bytes that nobody has written give no block.
- A `SharedHeap` closes a ticket when its update returns, fails or is stopped, and closes nobody else's. Its accepted calls do what a `BlockHeap`'s would, and its refusals give the right `Misuse`.
- Both heaps work from several cores, and a `BlockHeap` works with other numbers of classes, up to 300, and after it has lost a ticket.
- Emptying one heap leaves another alone.
- Reports and failures have the right wording, and `reserved_bytes()` and `drawn_bytes()` are right.
- The examples on this page print what it says.

To work on the package itself, start with AGENTS.md.
