# Notes

## Open questions
- **Who chooses the size classes?** SPEC.md doesn't say. Whoever makes a heap does, and gives each class a fixed number of blocks. Memory never moves from one class to another.
- **What happens to a draw that the description didn't allow?** It never takes a block that wasn't promised. `draw` panics, since that's a bug in the caller, and `try_draw` returns none. A ticket only counts blocks, so it doesn't notice draws that are out of order or come from two alternatives, as long as they fit the counts.
- **What does "how generous" mean?** The report gives the blocks that were reserved, drawn and unused in each class, and the same totals in bytes.

## Rules that must always hold
1. Once my description is accepted, any path that it allows gets all of its blocks, whatever other callers do.
2. Alternatives reserve the larger need in each class, sequences reserve the sum, and a repeat reserves its bound times its body. Nothing more is set aside.
3. I'm refused only if some class really is short, and a refusal leaves the heap unchanged.
4. Nobody else is given a block, or any of its bytes, until I free it.
5. Closing my ticket gives back exactly what I didn't draw, and the report says how much that was.
6. A draw takes constant time, and never asks the system for memory.
