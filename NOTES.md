# Notes

## Open questions
- **Who chooses the size classes?** SPEC.md doesn't say. Whoever makes a heap does, and gives each class a fixed number of blocks. Memory never moves from one class to another.
- **What happens to a draw that the description didn't allow?** It never takes a block that wasn't promised. `draw` panics, since that's a bug in the caller, and `try_draw` returns none. A ticket only counts blocks, so it doesn't notice draws that are out of order or come from two alternatives, as long as they fit the counts.
- **What does "how generous" mean?** The report gives the blocks that were reserved, drawn and unused in each class, and the same totals in bytes.
- **Should a stopped task's promise come back by itself?** Today it doesn't, so a server that shares a heap loses some of it with each request that's stopped while it holds a ticket. Other promises are still kept. The alternative is a shared heap in this package whose tickets close themselves. It would need a table of open tickets, and a ticket that's forgotten would no longer be a compile error.
- **Does "real space" mean that it can't be swapped out?** It's taken to mean that every page has been written before `BlockHeap.new` returns. The pages aren't locked, so a system that has swap may still move them out. A program can call `ProcessControl.lock_memory` first. The package doesn't, since that affects the whole process and needs a privilege.
- **Should the heap copy between blocks?** Splitting a node moves bytes from one block to another, but `bytes` lends one block at a time for editing. Callers go through an array, since a `copy` would ask the system for memory halfway through. The alternative is a call such as `heap.copy_bytes(from, to, …)`.
- **Does "whatever other callers do" include their bugs?** No misuse can take a promised block, but two can still spoil an update. Behind a lock, a panic such as a double free ends the process. And `block_at` with a stale index gives the next owner's block, which can then be written or freed. The alternatives are calls that fail in place of panicking, and stored links that include the block's generation.
- **Should a plan that's too large fail before it's reserved?** One that needs 2^32 or more blocks of a class fails as it's built, even if it would then have been repeated zero times. The alternative is that building never fails, and `reserve` refuses it with a `Shortage`.

## Rules that must always hold
1. Once my description is accepted, any path that it allows gets all of its blocks, whatever other callers do.
2. Alternatives reserve the larger need in each class, sequences reserve the sum, and a repeat reserves its bound times its body. Nothing more is set aside.
3. I'm refused only if some class really is short, and a refusal leaves the heap unchanged.
4. No draw or `allocate` gives anyone else my block, or any of its bytes, until it's freed.
5. Closing my ticket gives back exactly what I didn't draw, and the report says how much that was.
6. A draw takes constant time, and never asks the system for memory.

## Other rules
- A block that's freed goes back to the heap, and not to the ticket that drew it. So a plan counts every draw, even of a block that's freed again before the ticket is closed.
- An empty sequence or an empty list of alternatives needs nothing, and even a full heap accepts it.
- A `Shortage` names the first class that was short.
- Classes may be in any order, and may have the same size or no blocks. `class_for` goes by size alone and takes the first of a tie. A class that's short never borrows from a larger one.
- The number of classes is fixed when the program is compiled, and can't be over 20,000. Thousands already make a build slow.
- A class or a plan is only positions and counts, so it works with any heap that has that many classes.
- `free` panics once one block has been reused 2^63 times, since its old handles could then be mistaken for new ones.
- A heap that's too large for the machine stops the program in `BlockHeap.new`, as any other allocation would.
