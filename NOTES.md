# Notes

## Rules that must always hold
1. Once my description is accepted, any path that it allows gets all of its blocks, including those it counts on recycling, whatever other callers do. In a `SharedHeap`, no job's misuse or stop ends the process, and a misuse is refused to that caller and changes nothing. Only behind a plain lock does someone else's misuse of a `BlockHeap` end the process, with my update.
2. In each class, a plan reserves exactly the highest level, in draws less recycles, that one of its paths reaches: never less, and never more.
3. I'm refused only if some class really is short, and a refusal leaves the heap unchanged.
4. Nobody else is given my block, or any of its bytes, until I free or recycle it, or the heap is emptied. A stale index given to `block_at` is the one unchecked way around this.
5. No block is ever lost. Closing my ticket gives back exactly what I reserved or recycled and didn't draw, and the report says how much that was. A `SharedHeap` closes a stopped job's tickets for it. Once all tickets are closed, every block that isn't in use is available.
6. A draw, a recycle, a copy, using a link and emptying, even when it's refused, never ask the system for memory.
7. A draw or a recycle takes constant time.
8. Recycling never changes how many blocks anyone else can draw, reserve or allocate.
9. A copy changes just the bytes that I named, to what the source held before. No other byte, block or count changes.
10. A link to a block that's been freed or recycled never gives anyone a block again. Nor do sixteen bytes that hold four signed 32-bit numbers, least significant byte first, each from -1,000,000,000 to 1,000,000,000.
11. Emptying is refused just while one of the heap's tickets is open, and then changes nothing, so it never takes a block from an update. Otherwise it frees every block in use and says exactly how many, and every block is then available.

## Other rules
- Classes may be in any order, and may have the same size or no blocks. `class_for` goes by size alone and takes the first of a tie. Memory never moves between classes, so one that's short never borrows from a larger one.
- The number of classes is fixed when the program is compiled, and can't be over 20,000. Thousands already make a build slow.
- A class or a plan is only positions and counts, so it works with any heap that has that many classes.
- A heap that's too large for the machine stops the program in `BlockHeap.new`, as any other allocation would.
- A heap's pages aren't locked, so a system that has swap may still move them out. A program can call `ProcessControl.lock_memory` itself.
- An empty sequence or an empty list of alternatives needs nothing, and even a full heap accepts it.
- Each part of a plan is judged as it's built. So one that's too large fails, even if it would then have been repeated zero times, or offset by another part. But a level may dip to -2^32 or lower in the middle of a sequence.
- A `Shortage` names the first class that was short, with its numbers. A `TooManyBlocks` names the first that's too high or too low, in the same words for both.
- A ticket accepts recycles that its plan didn't describe, and may then hold more than it reserved. A recycled block's bytes aren't cleared, and the next draw needn't have the same memory.
- A report's text starts with "peaked at" just if the ticket recycled something, and then lists each class that reserved or recycled anything.
- A copy of 0 bytes is allowed at any offset up to and including the block's size, but still needs both blocks to be in use in this heap.
- Bytes give a block just if it's in use and has exactly those bytes as its link, so a link isn't a secret. Sixteen equal bytes give none.
- A freed block's `link()` isn't a misuse, and gives a link that leads nowhere.
- A call on a `SharedHeap` that's wrong in several ways gets the first reason, taking its ticket first, and then each block with its range.
- A shared ticket belongs to the job whose task reserved it, so it stays open if only a job inside that one is stopped. Nobody gets a report for a stopped job's tickets.
- `free`, `free_all` and `recycle` panic once one block has been reused 2^63 times, since its old handles and links could then be mistaken for new ones. `recycle` also panics once one ticket has had 2^63 blocks of a class, since its report couldn't count them. `reserve` panics once 2^63 tickets are open.
