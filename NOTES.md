# Notes

## Open questions
None.

## Rules that must always hold
1. Once my description is accepted, any path that it allows gets all of its blocks, whatever other callers do.
2. Alternatives reserve the larger need in each class, sequences reserve the sum, and a repeat reserves its bound times its body. Nothing more is set aside.
3. I'm refused only if some class really is short, and a refusal leaves the heap unchanged.
4. Nobody else is given my block, or any of its bytes, until I free it. `block_at` is the one unchecked way around this: a stale index gives the next owner's block.
5. Closing my ticket gives back exactly what I didn't draw, and the report says how much that was.
6. A draw takes constant time, and never asks the system for memory.
7. A copy changes just the bytes that I named, to what the source held before. No other byte, block or count changes.
8. A link to a block that's been freed never gives anyone a block again.
9. Neither copying nor using a link can run out of memory.

## Other rules
- Whoever makes a heap chooses its classes, and gives each a fixed number of blocks. Memory never moves from one class to another.
- A draw beyond the plan panics, as other misuse does, even behind a lock, where that ends the process. `try_draw` returns none instead. A ticket only counts blocks, so it doesn't notice draws that are out of order or come from two alternatives, as long as they fit the counts.
- A report gives the blocks that were reserved, drawn and unused in each class, and the same totals in bytes.
- A stopped task's promise doesn't come back by itself. Other promises are still kept.
- Every page has been written before `BlockHeap.new` returns, but none is locked, so a system that has swap may still move them out. A program can call `ProcessControl.lock_memory` itself.
- A plan that needs 2^32 or more blocks of a class fails as it's built, even if it would then have been repeated zero times.
- A copy needs no ticket, and its time depends only on its length. Its blocks may be of different classes or the same block, and its ranges may overlap.
- A copy of 0 bytes is allowed at any offset up to and including the block's size. Whatever the length, a range that isn't wholly inside its block, a freed block or another heap's block panics before a byte changes.
- A link is 16 bytes, which include the class, and can be stored at any offset. Storing or reading one that doesn't fit there panics before a byte changes. Making, storing, reading and following one take constant time.
- Following any bytes never panics, and gives a block just if it's in use and has exactly those bytes as its link. All zeros give none, and so do bytes that nobody has written. A reused block isn't cleared, so it may still hold its last owner's links.
- A freed block's `link()` isn't a misuse, and gives a link that leads nowhere.
- A link doesn't know its heap, and isn't a secret. Another heap's link, or bytes that were made up to match, may give a block.
- A block that's freed goes back to the heap, and not to the ticket that drew it. So a plan counts every draw, even of a block that's freed again before the ticket is closed.
- An empty sequence or an empty list of alternatives needs nothing, and even a full heap accepts it.
- A `Shortage` names the first class that was short.
- Classes may be in any order, and may have the same size or no blocks. `class_for` goes by size alone and takes the first of a tie. A class that's short never borrows from a larger one.
- The number of classes is fixed when the program is compiled, and can't be over 20,000. Thousands already make a build slow.
- A class or a plan is only positions and counts, so it works with any heap that has that many classes.
- `free` panics once one block has been reused 2^63 times, since its old handles and links could then be mistaken for new ones.
- A heap that's too large for the machine stops the program in `BlockHeap.new`, as any other allocation would.
