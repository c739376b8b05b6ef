# Notes

## Open questions
- **Who chooses the size classes?** SPEC.md doesn't say. Whoever makes a heap does, and gives each class a fixed number of blocks. Memory never moves from one class to another.
- **What happens to a draw that the description didn't allow?** It never takes a block that wasn't promised. `draw` panics, since that's a bug in the caller, and `try_draw` returns none. A ticket only counts blocks, so it doesn't notice draws that are out of order or come from two alternatives, as long as they fit the counts.
- **What does "how generous" mean?** The report gives the blocks that were reserved, drawn and unused in each class, and the same totals in bytes.
- **Should a stopped task's promise come back by itself?** Today it doesn't, so a server that shares a heap loses some of it with each request that's stopped while it holds a ticket. Other promises are still kept. The alternative is a shared heap in this package whose tickets close themselves. It would need a table of open tickets, and a ticket that's forgotten would no longer be a compile error.
- **Does "real space" mean that it can't be swapped out?** It's taken to mean that every page has been written before `BlockHeap.new` returns. The pages aren't locked, so a system that has swap may still move them out.

## Rules that must always hold
1. Once my description is accepted, any path that it allows gets all of its blocks, whatever other callers do.
2. Alternatives reserve the larger need in each class, sequences reserve the sum, and a repeat reserves its bound times its body. Nothing more is set aside.
3. I'm refused only if some class really is short, and a refusal leaves the heap unchanged.
4. Nobody else is given a block, or any of its bytes, until I free it.
5. Closing my ticket gives back exactly what I didn't draw, and the report says how much that was.
6. A draw takes constant time, and never asks the system for memory.

## Other rules
- A block that's freed goes back to the heap, and not to the ticket that drew it. So a plan counts every draw, even of a block that's freed again before the ticket is closed.
- An empty sequence or an empty list of alternatives needs nothing, and even a full heap accepts it.
- A plan that needs 2^32 or more blocks of a class fails as it's built, even if it would then have been repeated zero times.
- A `Shortage` names the first class that was short.
- Classes may be in any order, and may have the same size or no blocks. `class_for` goes by size alone and takes the first of a tie. A class that's short never borrows from a larger one.
- A class or a plan is only positions and counts, so it works with any heap that has that many classes.
- `free` panics once one block has been reused 2^63 times, since its old handles could then be mistaken for new ones.
- A heap that's too large for the machine stops the program in `BlockHeap.new`, as any other allocation would.
