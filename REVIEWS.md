# Reviews

## 2027-01-07, at 95f3252
**No bug found.** This review looked where the one below didn't. Its four gaps are still open, and there are three more cases for the owner here.

### What I tried
All of it was in callers that aren't committed.
- The heap in libraries built for Python, JavaScript and Wasm. Plans at 2^32 - 1 and 2^32, recycles, links, overlapping copies and reports gave the same answers in all three. None of 1,400 heaps made on 7 Python threads accepted another's block, and nor did 300 in JavaScript or Wasm. A heap that was too large stopped in `BlockHeap.new`.
- 18 misuses in a release build, including another heap's ticket in each call, ranges near 2^56, and old handles after `free_all`. Each one panicked.
- An update with 7, 1,000, 4,096 and 20,000 classes, in main, in tasks and on several cores. The last was a `--dev` build, which took 75 s.
- Jobs that were canceled, ran past a deadline or had a failing sibling, and all closed their tickets. README.md's `cleanup` recipe lost no ticket in 100 stops by a CPU limit, which no test covers.
- An accepted update of 200 MB while another task ran the process out of memory. The other task was stopped, and the update finished.
- Losing a ticket through `tasks.map_index`, `tasks.all`, `cores.map`, `Frozen`, a retry, a failure or a `break`, and emptying the heap in the middle of a write to a block. None compiled.
- Drawing, writing and emptying up to 300 million blocks, with at most 4 page faults after `BlockHeap.new`. Emptying those took 0.5 s. Overlapping copies of 255 MB took 21 to 24 ms in either direction.
- The demo's tree with equal, descending and extreme keys until it was refused, a user's test with 5 million blocks, and `stet publish`.

### For the owner to decide
Worst first. I saw each of these happen.
1. **One caller's misuse ends everyone's update.** Two jobs share a heap behind a lock, each in its own `tasks.isolated`. One frees its own block twice while the other is between two promised draws. The process exits with 101, and the good update never finishes. README.md and NOTES.md warn of this, but SPEC.md and rule 1 say "whatever other callers do". Should a shared heap have calls that fail instead, or should rule 1 have that exception?
2. **A healthy task loses its ticket when a sibling panics.** In one `tasks.isolated`, start three tasks on a shared heap. Two each reserve a block and sleep, and the third panics without touching the heap. Both blocks stay reserved. This is gap 2 below, but a reader of README.md could think that only the task at fault needs the `cleanup` recipe. With the recipe, none was lost in 100 runs.
3. **Ordinary numbers can pass for a link.** A block that holds the 64-bit numbers 0 and 3, such as a key and its value, has a link to the first block that a new heap gave out in class 0. `follow` gives that block. NOTES.md says that bytes "made up to match" may do so, but no forging is needed. So a reused block can hold a live link even if no link was ever stored there, which widens gap 3 below.

## 2027-01-07, at 67f1087
**No bug found.** The gaps below are all named in README.md or NOTES.md, and are for the owner to decide.

### What I tried
All of it was in built programs that aren't committed.
- README.md's three examples in a fresh importing project, a release of the first, and the demo.
- 400,000 random nested plans on 20,000 heaps of 5 classes, with tied sizes, empty classes and blocks of 0 bytes. Each accepted plan followed one of its paths while others allocated, freed, copied and emptied. Refusals, reports, counts, bytes and links all matched a plain model.
- Plans at 2^32 - 1 and 2^32 blocks, a repeat of 2^56, a copy of 1 GB in a 5 GB heap, and copies and links that end one byte outside a block.
- 2, 300, 3,000 and 8,000 classes. Draws, recycles, copies and links took 23 to 42 ms for a million passes in each. The build took 79 s for 8,000, and I stopped one for 20,000 after 7 minutes.
- 37,600 heaps made on several cores and in tasks, of which no two had the same identity. One heap emptied 300,000 times while three other callers drew from it, where the counts added up.
- Ways to drop, copy or forge a ticket, plan or block, or to keep a block's bytes past an emptying. None compiled.
- Six planted slips, of which three were allocations. `stet prove` refused each one.

### For the owner to decide
Worst first. I saw each of these happen.
1. **Emptying the heap can break someone else's accepted update.** Allocate a block, reserve "recycle 1, then draw 1", and let another caller call `free_all`. The recycle panics, and `try_draw` gives none although blocks are available. Writing to a block that an open ticket drew before the emptying panics too. Behind a lock, the recycle's panic ended the whole process. SPEC.md and rule 1 in NOTES.md say "whatever other callers do", with no exception, while the request for `free_all` says to free every block. Should emptying be refused while a ticket is open, or should rule 1 have that exception?
2. **Emptying doesn't recover what a stopped job had reserved.** In a shared heap of 10 blocks, a task reserves 4 and panics. `free_all` returns 0 and leaves 6 available and 4 reserved, so the next job's plan for 10 is refused. No call gets those 4 back. The request says that none is reserved afterwards, and cleaning up after a failed job is a likely use. This is the open question in NOTES.md, and refusing to empty, as in 1, would make it worse.
3. **A link or an index can give the wrong block without warning.**
   - A link to one heap's first block gives another heap's first block, even if that heap was made to replace the first.
   - An index that was kept from before `free_all` gives the next job's block through `block_at`.
   - A reused block still holds its last owner's link, which gives that owner's child if it's still in use.
4. **Leaving a plan isn't always noticed.** A ticket for "one small block or one large one" draws both, and its report has no sign of that. Nobody else's promise suffers, but a caller's tests can't rely on a panic to find a wrong description.
