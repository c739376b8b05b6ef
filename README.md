# Promised Allocations

A heap that reserves real space for an operation's worst case in advance, so the middle of a delicate update can't run out of memory. You describe what you might allocate, and the heap either refuses at once or gives you a ticket that's good for every path through that description.

## Using it
Add it to your program with `stet add DIR me/promised`, where DIR is this folder. Then write `may use tasks` below its entry in package.stet. The package starts no tasks, and only uses that to give each heap an identity of its own.

```stet
import me/promised { BlockHeap, Class, Link, Plan, SizeClass }

const leaf = Class<2>.at(0)
const branch = Class<2>.at(1)

fn main() {
  var heap = BlockHeap.new([
    SizeClass { block_size: 64, block_count: 100 },
    SizeClass { block_size: 512, block_count: 10 },
  ])

  // Either two leaves, or one leaf and up to three branches. That reserves 2 and 3.
  split = Plan.sequence([Plan.block(leaf), Plan.repeat(3, Plan.block(branch))])
  plan = Plan.alternatives([Plan.repeat(2, Plan.block(leaf)), split])
  var ticket = heap.reserve(plan) catch shortage {
    return Console.print("not started: {shortage}")
  }

  // Someone else takes every branch that they can get.
  while heap.allocate(branch) is not none {}

  first = heap.draw(edit ticket, leaf)
  second = heap.draw(edit ticket, branch)
  first.link().store(edit heap.bytes(second), 0)
  Console.print("{heap.close(take ticket)}")

  // The link gives the leaf until that's freed, and none ever after.
  if heap.follow(Link.load(heap.bytes(second), 0)) is some(child) { heap.free(child) }
}
```
That prints:
```text
drew 1 of 2 x 64 B, 1 of 3 x 512 B, and left 1088 of 1664 bytes unused
```
demo/main.stet is a B+ tree whose inserts never need undoing.

### Rebuilding with one block to spare
A block that you recycle goes back into your ticket, where nobody else can take it. In each class, a path's *level* starts at 0, rises by one at each draw, and falls by one for each block recycled. A plan needs the highest level that any of its paths reaches. So this moves all 999 nodes of a list in a heap of 1,000 blocks:

```stet
import me/promised { BlockHeap, Class, Link, Plan, SizeClass }

const node = Class<1>.at(0)
const node_size = 64
const length = 999

fn main() {
  var heap = BlockHeap.new([SizeClass { block_size: node_size, block_count: length + 1 }])

  // Each node starts with a link to the next.
  var head = Link.nothing()
  for _ in 0..length {
    block = heap.allocate(node) else panic("the heap has room")
    head.store(edit heap.bytes(block), 0)
    head = block.link()
  }

  // Each pass draws a block and then recycles one, so this reserves 1.
  pass = Plan.sequence([Plan.block(node), Plan.recycle(1, node)])
  var ticket = heap.reserve(Plan.repeat(length, pass)) catch shortage {
    return Console.print("not started: {shortage}")
  }

  var next = head, previous = Link.nothing()
  while heap.follow(next) is some(original) {
    block = heap.draw(edit ticket, node)
    heap.copy_bytes(original, 0, block, 0, node_size)

    // The old link is about to give none, so whatever held it needs the new one.
    if heap.follow(previous) is some(parent) {
      block.link().store(edit heap.bytes(parent), 0)
    } else {
      head = block.link()
    }

    heap.recycle(edit ticket, original)
    previous = block.link()
    next = Link.load(heap.bytes(block), 0)
  }

  Console.print("{heap.close(take ticket)}")
}
```
That prints:
```text
peaked at 1 of 1 x 64 B (drew 999, recycled 999), and left 0 of 64 bytes unused
```

**A plain `free` in place of a described recycle leaves the plan.** The block goes to the heap and not to your ticket, so a later draw may panic. Here the second one would.

### Starting again between jobs
`free_all` empties a heap, and says how many blocks were still in use. It never asks the system for memory.

```stet
import me/promised { BlockHeap, Class, Plan, SizeClass }

const node = Class<1>.at(0)

// Builds an index, and frees none of it.
fn run_job(edit heap: BlockHeap<1>, nodes: Size) {
  var ticket = heap.reserve(Plan.repeat(nodes, Plan.block(node)))
  for _ in 0..nodes { _ = heap.draw(edit ticket, node) }
  heap.close(take ticket)
}

fn main() {
  var heap = BlockHeap.new([SizeClass { block_size: 64, block_count: 1000 }])
  run_job(edit heap, 700)
  Console.print("the first job left {heap.free_all()} blocks behind")
  run_job(edit heap, 1000)
}
```
That prints:
```text
the first job left 700 blocks behind
```
The second job has the whole heap.

**Emptying is refused while any ticket is open,** even one that reserved nothing or has nothing left, since its update may still need the blocks that it drew or means to recycle. `free_all` then fails with `TicketsOpen`, which has their `count`, and changes nothing.

### Sharing a heap between jobs
A `BlockHeap`'s calls panic on misuse, and behind a lock a panic ends the process, with everyone's updates. So jobs should share a `SharedHeap`, which refuses each misuse to the caller that made it, and closes a stopped job's tickets. Make a port from it, run each job in `tasks.isolated`, and reserve with `with_ticket`:

```stet
import cores
import me/promised { Class, Plan, SizeClass }
import me/promised/sharing { SharedHeap, with_ticket }
import tasks

locked port Memory = SharedHeap<1>

const node = Class<1>.at(0)

type Job = healthy | careless | doomed

// Writes a word, moves it to another block, and reads it back.
fn healthy() -> Text {
  with_ticket(Memory, Plan.repeat(2, Plan.block(node)), ticket => {
    first = Memory.draw(ticket, node)
    Memory.write_bytes(first, 0, "kept")
    second = Memory.draw(ticket, node)
    Memory.copy_bytes(first, 0, second, 8, 4)
    Memory.recycle(ticket, first)

    var word = [u8(0); 4]
    Memory.read_bytes(second, 8, edit word)
    "{word.utf8_lossy()}, and {Memory.close(ticket)}"
  })
}

fn careless() -> Text {
  block = Memory.allocate(node) else return "no room"
  Memory.free(block)
  Memory.free(block) catch misuse { return "refused: {misuse}" }
  "freed twice"
}

fn doomed() -> Text {
  with_ticket(Memory, Plan.repeat(4, Plan.block(node)), ticket => {
    _ = Memory.draw(ticket, node)
    panic("this job has a bug")
  })
}

fn run(job: Job) -> Text {
  tasks.isolated(() => match job {
    :healthy => healthy()
    :careless => careless()
    :doomed => doomed()
  }) catch failure { "ended: {failure}" }
}

fn main() {
  with Memory = SharedHeap.new([SizeClass { block_size: 64, block_count: 10 }]) {
    for outcome in cores.map(Job.all, run) { Console.print(outcome) }
    Console.print("{Memory.reserved(node)} reserved, and {Memory.free_all()} left behind")
  }
}
```
That logs the panic, and prints:
```text
kept, and peaked at 2 of 2 x 64 B (drew 2, recycled 1), and left 0 of 128 bytes unused
refused: the block was freed, or is another heap's
ended: the work panicked
0 reserved, and 2 left behind
```

| Call | What it does |
|-|-|
| `with_ticket(Memory, plan, ticket => …)` | Runs an update with a ticket and returns its result, or fails with a `Shortage`. The update's tasks can all use the ticket, but can't keep it. It's closed when the update returns, fails or is stopped. |
| `Memory.close(ticket)` | Closes it sooner, and returns its `Report`. |
| `Memory.read_bytes(block, offset, edit buffer)`, `Memory.write_bytes(block, offset, bytes)` | Fills a buffer from a block, or writes to a block. Store and load links in such a buffer. |
| `draw`, `recycle`, `allocate`, `free`, `copy_bytes`, `free_all`, `follow`, `block_at`, `class_for`, `available`, `reserved` | The same as a `BlockHeap`'s, below, but a ticket needs no `edit`. |

- A misuse changes nothing, and fails with a `Misuse`: `:ticket_not_open` if the ticket was closed or is another heap's, `:no_block_left`, `:block_not_in_use` if the block was freed or is another heap's, or `:outside_block`.
- When a job is stopped, by a panic or by a limit, its tickets are closed, whichever of its tasks held them. What it drew stays in use until it's freed or the heap is emptied.
- A server's request or an item of `tasks.workers` is a job too. Outside any job, a panic in your own code still ends the process.
- The heap doesn't check whose a block is. A job that has your block, its link or its index can still free it or write to it.

### The calls
| Call | What it does |
|-|-|
| `BlockHeap.new(classes)` | Takes all of the heap's memory from the system, and writes to it so that it's really there. |
| `Class<n>.at(i)`, `heap.class_for(bytes)` | Names a size class by its position, or finds the smallest that fits. |
| `Plan.block(class)`, `Plan<n>.nothing()` | Describes one block, or none. |
| `Plan.recycle(count, class)` | Describes recycling exactly that many blocks. |
| `Plan.sequence(plans)` | All of them, in order. Without recycling, it needs the sum in each class. |
| `Plan.alternatives(plans)` | Any one of them. It needs the largest in each class. |
| `Plan.repeat(at_most, plan)` | Up to that many passes, each by any path. It may make none, so later steps can't count on its recycles. |
| `heap.reserve(plan)` | Returns a ticket, or fails with a `Shortage` and changes nothing. |
| `heap.draw(edit ticket, class)` | Returns a block, which isn't cleared. It panics if `ticket.left(class)` is 0, where `try_draw` returns none. |
| `heap.recycle(edit ticket, block)` | Frees any block that's in use, and gives the ticket one more of that class. The next draw needn't have the same memory. |
| `heap.close(take ticket)` | Gives back all that the ticket has left, including recycled blocks. Its `Report` has `usage(class)`, `reserved_bytes()`, `drawn_bytes()`, which is an i128, and `unused_bytes()`. |
| `report.usage(class)` | Has `reserved`, `drawn`, `recycled`, the `peak` level, `unused()`, which is reserved less peak, and `released`, which is what closing made available. |
| `heap.allocate(class)` | Returns a block without a ticket, or none. It never takes a promised one. |
| `heap.bytes(block)`, `heap.free(block)` | Gives a block's memory to read or change, or frees it for anyone to have. |
| `heap.free_all()` | Gives a plain `free` to every block in use, whoever has it, and returns how many there were. No byte is cleared. It fails with `TicketsOpen` while any ticket is open. |
| `heap.copy_bytes(from, from_offset, to, to_offset, length)` | Copies between any two blocks, or within one, as if all of the bytes had been read first. It panics if a range isn't inside its block. |
| `block.link()`, `Link.nothing()` | Makes a link to a block, or one that means "no child" and is all zeros. |
| `link.store(edit bytes, offset)`, `Link.load(bytes, offset)` | Writes or reads a link's `link_size` bytes, which is 16, at any offset. It panics if they don't fit. |
| `heap.follow(link)` | Returns the very block that the link was made from, or none if that's been freed or recycled since. It never panics, whatever bytes the link was read from. |
| `heap.block_at(class, index)` | Turns a stored `block.index` back into a block, without checking that it's the same one. |
| `heap.available(class)`, `heap.reserved(class)` | Counts the free blocks that aren't promised, and those that are. |

- A ticket has to be closed on every path, and can't be copied. The compiler sees to both. But outside a `SharedHeap`, a task that's stopped, by a panic or by a limit on its CPU time or memory, loses its ticket. **A healthy task loses its ticket too, if another task of its job panics.**
- A lost ticket can't be told from a slow one, so it counts as open. Its blocks stay reserved, and **that heap can never be emptied again.** You can still use the rest of it, and free blocks one at a time. To start afresh, let the other updates finish, drop the heap with all of its links and indexes, and make a new one, preferably a `SharedHeap`.
- A ticket only covers this heap's blocks, so put `claim never allocates` on your update, as the demo does. In particular, you can't read one block while you change another, and the `copy` that the compiler suggests asks the system for memory. Use `copy_bytes` instead, as the demo's split does: `heap.copy_bytes(full, half, sibling, 0, half)` copies the upper half of a block to the start of another.
- To refer to one block from another, store a link. A link is only for the heap that made it, and in another heap it may give an unrelated block. A block isn't cleared when it's reused, so store `Link.nothing()` where a new node has no child.
- Ordinary numbers don't pass for a link. Sixteen bytes never give a block if they hold four signed 32-bit numbers, least significant byte first, each from -1,000,000,000 to 1,000,000,000, or two 64-bit numbers in that range. Other data may still match, so only follow what you stored as a link.
- If you need four-byte links, store `block.index` and use `block_at`. An index can go stale: once its block is freed or recycled, it gives the next owner's. The demo can use them because it never frees a node.
- A class has at most 2^32 - 1 blocks, so `sequence`, `repeat` and `recycle` fail with `TooManyBlocks` if a plan needs 2^32 or more of a class, or if every path ends at a level of -2^32 or lower in one. Many draws alone don't make a plan too large. Each block takes 12 bytes of bookkeeping.
- **These calls panic on misuse, which limits the promise.** If you put a `BlockHeap` behind a lock of your own, any caller's misuse ends the process, and your update with it. Use a `SharedHeap`, or ask `heap.has(block)` and `heap.issued(ticket)` about anything that you don't trust.

## Speed
A draw, a recycle, an `allocate` or a `free` is a push or a pop on a stack. Reserving and closing take time in proportion to the number of classes, however many blocks are promised, and a repeat takes no longer to describe for a larger bound. Emptying takes time in proportion to the number of blocks that the heap has, whatever their size. A copy's time depends only on its length, and a link takes constant time to make, store, read or follow. bench/main.stet measured about 3 ns a draw in a small heap, and 20 to 25 ns among ten million scattered blocks, where it misses the cache. Building a plan, reserving, drawing twice, closing and freeing took about 15 ns in all.

A `SharedHeap`'s calls also take its lock, and find their ticket in a hash table. Reserving may ask the system for memory to grow that table, before the update starts. After a job is stopped with a ticket open, the next call that reserves, allocates, empties or counts looks once at each open ticket. A draw never does.

    stet build bench/main.stet -o tmp/bench && tmp/bench 10000000

## What's proved
The proofs have these limits:
- They cover heaps of 1, 3 and 100 classes. Other numbers run the same code, and are tested up to 300.
- They take calls one at a time, as a lock does. If a `BlockHeap` is behind a plain lock, anyone's misuse panics and ends the process, so your update wouldn't finish.
- They're about a `BlockHeap`, except for those under "A shared heap".
- They leave out three panics that would take centuries to reach: when one block has been reused 2^63 times, when one ticket has had 2^63 blocks of a class, and when 2^63 tickets are open.

**The promise**
- If your description is accepted, every draw along any path that it allows gets a block, whatever other callers do in between. None of your calls or theirs hangs (proved.stet).
- That includes draws which count on your recycles, but only if each block is still in use when you recycle it. If someone has freed or recycled that very block, your recycle panics.
- While your ticket is open, every block in use stays in use and keeps its bytes, unless a call names that very block. So emptying never takes one that you drew or mean to recycle.

**Plans**
- In each class, a plan needs exactly the highest level that one of its paths reaches: no path goes higher, and some path gets there. Alternatives need the largest. Without recycling, a sequence needs the sum, and a repeat needs its bound times its body.
- Building a plan fails exactly when, in some class, its parts add up to a need of 2^32 or more, or to a highest final level of -2^32 or lower.

**Tickets and counts**
- A reservation sets aside exactly what the plan needs. It's refused exactly when some class is short. The heap is then unchanged, and the `Shortage` has the first such class and its numbers.
- A draw takes one block from the ticket and from those reserved, and a recycle adds one to both. `allocate` takes one from those available, and `free` adds one. No other count changes, in any class.
- `try_draw` returns none exactly when the ticket has no block left in that class, and `allocate` exactly when the class has none available. Neither changes anything then.
- Closing gives back exactly what was reserved or recycled and wasn't drawn. The report has the right counts, peak and block size for each class, and the right `unused_bytes()`.
- Once all tickets are closed, every block that isn't in use is available. A ticket that a stopped task lost is never closed, so what it had left stays reserved.

**Blocks and links**
- A block that's given out wasn't in use, and has its class's size. It stays in use and keeps its bytes until someone frees it, recycles it, writes to it or empties the heap. The heap doesn't check who does that: anyone with the block, its link or its index can.
- A copy sets the bytes that it names to what the source held before, even if the ranges overlap. No other byte, block or count changes.
- Following a link gives a block exactly when that block is in use and has that link. Sixteen equal bytes, such as zeros, give none, and so do four signed 32-bit numbers that are each within 1,000,000,000 of 0.
- Once a block is freed or recycled, its heap never accepts it again and its link gives none there, even when its memory is reused. Another heap may give an unrelated block for that link.
- A stored link reads back the same, and changes only its own 16 bytes. Two links that are read are equal exactly when their bytes are.
- `class_for` finds the smallest class that fits, or the first of a tie. `block_at` finds just the block that's now in use at that index.

**Emptying**
- It's refused exactly when a ticket is open. It then says how many are, and the heap is unchanged.
- Otherwise it frees every block that's in use, in every class, and returns exactly how many those were. Their handles and links never work again.
- It changes no byte, and no class's size or number of blocks. All blocks are then available, and none is reserved.

**Panics**
- These misuses never return:
  - reading, writing, copying, freeing or recycling a block that's no longer in use, or that's another heap's
  - using another heap's ticket
  - calling `draw` when the ticket has no block left in that class
  - copying beyond the end of a block
- Other ways of leaving your plan aren't noticed, since a ticket only counts blocks. For example, it may let you draw the blocks of two alternatives.
- Without a misuse, none of the heap's calls on tickets, blocks or links panics or hangs, and nor do emptying, building a plan, `class_for`, `available` or `reserved`. The same goes for storing or reading a link where it fits.
- `BlockHeap.new` doesn't panic if each class's blocks add up to at most 2^56 bytes, though the system may not have the memory.
- Telling one heap's blocks and tickets from another's rests on `tasks.Notify` giving each heap an identity of its own, which isn't proved here.

**A shared heap**
- None of its calls panics behind the lock, whatever ticket, block or range it's given. That leaves out running out of memory, and the runtime's own calls that say which jobs have ended.
- A draw, recycle, close, free, read, write or copy is refused exactly when its ticket isn't open there, it has no block left to draw, a block isn't in use there, or a range isn't inside its block. Nothing has then changed.
- The blocks that are reserved are always just those that its open tickets have left. Emptying only succeeds if no ticket is left open, and otherwise says how many are.

**Checked by the compiler:** in native code, `reserve`, `draw`, `try_draw`, `recycle`, `close`, `allocate`, `free`, `free_all` and `copy_bytes` never call the system's allocator, and nor do `bytes`, `class_for`, `block_at`, `has`, `issued`, `available`, `reserved` and `left`. Nor does building a plan, or making, storing, reading or following a link. Nor does a `SharedHeap`'s draw, recycle, close, free, read, write or copy. A ticket can't be dropped, copied or altered, or kept past its `with_ticket`, and test/misuse.sh sees that this stays so.

**Checked on every call:** the four misuses above panic, before they change anything.

**Only tested:**
- **Constant time.** The slowest draw, `try_draw`, recycle, `allocate` or `free` takes exactly as many steps in a heap of 50,000 blocks, of 100 classes or of 1 MB blocks as in a heap with one block of one byte (tests/steps.tests), and a repeat takes as many to describe for a bound of 2^56 as for 1. In a built program, draws from 4 million blocks may take at most ten times as long as draws from 100 (test/timing.stet). A link's calls, and a copy of 16 bytes, also take the same steps in small heaps and large ones, and a short copy in a 64 MB block may take at most ten times as long as in a small one (test/large_copy.stet).
- **The time that emptying takes.** It takes as many steps for 1 MB blocks as for blocks of one byte, and no more for each of 2,000 blocks than for one (tests/steps.tests). test/large_empty.stet empties 4 million blocks in a built program.
- **That a shared heap's tickets are closed** when their update returns, fails or is stopped, and that nobody else's are. tests/sharing_stops.tests draws jobs that end in each way, and test/large_shared.stet stops jobs on real cores.
- That a `SharedHeap`'s accepted calls do what a `BlockHeap`'s would, and which `Misuse` a refusal gives. test/readme.sh runs the example above. The compiler can't see that its `free_all` asks for no memory, since that asks the runtime which jobs have ended.
- That emptying one heap leaves another alone.
- **That the memory is real.** A heap of 180 MB is resident as soon as it's made, and drawing and writing all of it adds nothing, to within 4 MB (test/resident.stet). What's proved is only that a new heap's blocks aren't filled with zeros, which a system would hand out on credit.
- That a block which nobody has written holds one byte repeated, and so no link, and that a recycled block's bytes aren't cleared.
- Use from several cores, what a stopped task leaves behind a plain lock, which class a `TooManyBlocks` names, `reserved_bytes()` and `drawn_bytes()` on their own, and the wording of reports and failures.

The tests also compare plans with a list of every level that their paths reach, and the heap with a plain model. One check is too slow for the gate, and takes a ticket past 2^32 draws and recycles:

    stet build slow/long_ticket.stet -o tmp/long_ticket && tmp/long_ticket
