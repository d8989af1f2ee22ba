# Notes

## Open questions
- **Which loops have a known length?** SPEC.md doesn't say. Here it's one that `djnz` closes, on a
  register that `mov` gave a constant. Any other is refused, even if a person could count its laps.
- **What about a route that never gets to the end mark,** as when a false pulse leads to `ret`? It
  isn't between the marks, so it's allowed, left untimed and reported. A route that comes back to
  the start mark is a loop, and is refused.
- **Do the marked instructions count?** The delay runs from when the start instruction begins to
  when the end instruction begins, so only the first does.
- **Fewer bytes or a shorter delay?** Fewer bytes, since SPEC.md asks only for those. The delay can
  be a little longer than the slowest route was.

## Rules that always hold
1. Every route from the start mark to the end mark takes exactly the reported number of cycles,
   counting any jumps that were added.
2. Padding never changes a register or a flag that's still in use, and never touches memory or a
   port. My firmware does what it did before.
3. A region with a loop of unknown length is refused, and no code is written.
4. Padding takes few bytes, and code that's already balanced gets none.
5. My own lines, comments and marks are kept, in order. Only a jump's label may change.
