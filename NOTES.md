# Notes

## Rules that must always hold
1. Once my description is accepted, any path that it allows gets all of its blocks, including those it counts on recycling, whatever other callers do or recycle. There's one limit: a `BlockHeap`'s calls panic on misuse, and behind a plain lock anyone's panic ends the process, with my update. A `SharedHeap` has no such limit.
2. In each class, a plan reserves exactly the highest level that one of its paths reaches: never less, and never more. A level starts at 0, rises by one at each draw, and falls by one for each block recycled. So alternatives reserve the larger need, and without recycling, sequences reserve the sum and a repeat reserves its bound times its body.
3. I'm refused only if some class really is short, and a refusal leaves the heap unchanged.
4. Nobody else is given my block, or any of its bytes, until I free or recycle it, or the heap is emptied. `block_at` is the one unchecked way around this: a stale index gives the next owner's block.
5. Closing my ticket gives back exactly what I reserved or recycled and didn't draw, and the report says how much that was.
6. A draw or a recycle takes constant time, and never asks the system for memory.
7. A copy changes just the bytes that I named, to what the source held before. No other byte, block or count changes.
8. A link to a block that's been freed or recycled never gives anyone a block again.
9. Neither copying nor using a link can run out of memory.
10. Recycling never changes how many blocks anyone else can draw, reserve or allocate.
11. No block is ever lost: once all tickets are closed, every block that isn't in use is available.
12. Emptying a heap never asks the system for memory, even when it's refused.
13. The count that emptying gives is exactly the number of blocks that it freed.
14. Emptying never takes a block from an update whose ticket is open, and a refused emptying changes nothing.
15. Sixteen bytes never give a block if they hold four signed 32-bit numbers, least significant byte first, each from -1,000,000,000 to 1,000,000,000.
16. In a `SharedHeap`, no job's misuse or stop ends the process or loses a block. A misuse is refused to that caller, and changes nothing. A stopped job's tickets are closed for it, whichever of its tasks held them.

## Other rules
- Whoever makes a heap chooses its classes, and gives each a fixed number of blocks. Memory never moves from one class to another.
- Where a rule here says that a misuse of a heap panics, a `SharedHeap` refuses it instead. A call that's wrong in several ways gets the first reason, taking its ticket first, and then each block with its range.
- A draw beyond the plan panics, as other misuse does. `try_draw` returns none instead. A ticket only counts blocks, so it doesn't notice draws that are out of order or come from two alternatives, as long as they fit the counts. It also accepts recycles that its plan didn't describe, and may then hold more than it reserved.
- Any of the heap's blocks in use can be recycled, whoever drew or allocated it. It then counts as freed in every rule here, except that its place goes to the ticket. The next draw needn't have the same memory. Recycling a freed block or another heap's, or into another heap's ticket, panics before anything changes.
- For each class, a report gives the blocks that were reserved, drawn, recycled, unused and released, and the peak level. Unused is reserved less peak, and released is what closing made available. Without recycling, both are what wasn't drawn. The totals in bytes are for reserved, drawn and unused.
- A report's text starts with "peaked at" just if the ticket recycled something, and then lists each class that reserved or recycled anything.
- Outside a `SharedHeap`, a ticket that a stopped task lost stays open, so its blocks stay reserved and its heap can never be emptied. Other promises are still kept.
- In a `SharedHeap`, a job is a unit of work, such as a `tasks.isolated` call. A ticket belongs to the job whose task reserved it, so it stays open if only a job inside that one is stopped. What a stopped job drew or allocated stays in use until it's freed or the heap is emptied, and nobody gets a report for its tickets.
- Every page has been written before `BlockHeap.new` returns, but none is locked, so a system that has swap may still move them out. A program can call `ProcessControl.lock_memory` itself.
- A plan is too large if it needs 2^32 or more blocks of a class, or if every path ends at a level of -2^32 or lower in one class. The failure names the first class where either is so, and has the same words for both. Many draws alone don't make a plan too large, and nor does a level that dips that low in the middle of a sequence.
- Each part of a plan is judged as it's built. So one that's too large fails, even if it would then have been repeated zero times, or offset by another part.
- A repeat may stop after any pass or make none, so later steps can't count on a gain from its recycles. Building a plan needs no memory, and a larger bound makes it no slower.
- A copy needs no ticket, and its time depends only on its length. Its blocks may be of different classes or the same block, and its ranges may overlap.
- A copy of 0 bytes is allowed at any offset up to and including the block's size. Whatever the length, a range that isn't wholly inside its block, a freed block or another heap's block panics before a byte changes.
- A link is 16 bytes, which include the class, and can be stored at any offset. Storing or reading one that doesn't fit there panics before a byte changes. Making, storing, reading and following one take constant time.
- Following any bytes never panics, and gives a block just if it's in use and has exactly those bytes as its link. All zeros give none, and so do bytes that nobody has written. A reused block isn't cleared, so it may still hold its last owner's links.
- A freed block's `link()` isn't a misuse, and gives a link that leads nowhere.
- A link doesn't know its heap, and isn't a secret. Another heap's link, or data outside rule 15 that happens to match or was made to, may give a block.
- A plain `free` gives a block back to the heap, and not to the ticket that drew it. So unless it recycles, a plan counts every draw, even of a block that's freed again before the ticket is closed. A plain `free` in place of a described recycle leaves the plan.
- Emptying is refused just while one of the heap's tickets is open, and says how many are. A ticket is open from its acceptance until it's closed, even if it reserved nothing or has nothing left. A refused reservation opens none.
- Emptying a heap gives a plain `free` to every block in use, in every class, whoever drew or allocated it. So no byte is cleared, and no old handle or link works again. Every block is then available and none is reserved. Its time grows with the number of blocks that the heap has, and not with their size.
- An empty sequence or an empty list of alternatives needs nothing, and even a full heap accepts it.
- A `Shortage` names the first class that was short.
- Classes may be in any order, and may have the same size or no blocks. `class_for` goes by size alone and takes the first of a tie. A class that's short never borrows from a larger one.
- The number of classes is fixed when the program is compiled, and can't be over 20,000. Thousands already make a build slow.
- A class or a plan is only positions and counts, so it works with any heap that has that many classes.
- `free`, `free_all` and `recycle` panic once one block has been reused 2^63 times, since its old handles and links could then be mistaken for new ones. `recycle` also panics once one ticket has had 2^63 blocks of a class, since its report couldn't count them. `reserve` panics once 2^63 tickets are open. Each would take centuries.
- A heap that's too large for the machine stops the program in `BlockHeap.new`, as any other allocation would.
