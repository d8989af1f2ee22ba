# Notes

## Open questions
- **May code reach the end mark with no pulse of its own?** Code outside the marks can jump to the
  end mark or into the region, as in `.end`, `stamp: in r0, 3`, `jz stamp`. That's accepted, and
  only the first arrival after each start mark is timed. Read strictly, "each time the firmware
  reaches .end after .start" would have it refused.
- **Should other line separators be refused, as a stray CR is?** A form feed, a vertical tab,
  U+0085, U+2028 or U+2029 in a comment is part of the comment, though a few editors break the line
  there.

## Rules that always hold
1. Every route from the latest start mark to the next end mark takes exactly the reported number of
   cycles, counting any jumps that were added, however many false pulses came first. That's the
   figure on the output's first line too, and the output has no other delay line.
2. Padding never changes a register or a flag that's still in use, even if only by a false pulse or
   a later one, and never touches memory or a port. My firmware does what it did before.
3. Code with a loop of unknown length on a timed route is refused, and no code is written.
4. Padding takes few bytes, and code that's already balanced gets none.
5. My own lines, comments and marks are kept, in order. Only a jump's label may change, and only old
   delay lines are dropped.
6. `measure` exits with 0 only if every route takes the number of cycles that it prints.

## Other rules that a user would notice
- Only a loop that `djnz` closes, on a register that `mov` gave a constant, has a known length. Any
  other is refused, even if a person could count its laps, as with `dec r1` and `jnz`, or a count
  that's copied from another register.
- A route that never reaches the end mark is allowed, left untimed and reported. The exit code is 0
  even if that route can spin forever.
- The start instruction counts toward the delay, and the end instruction doesn't.
- Fewer bytes win over a shorter delay. The delay can be longer than the slowest route was, and a
  loop multiplies the difference: 200 laps of `jz` over a `tst` go from 1,401 cycles to 1,801.
- A route of more than 10^14 cycles is refused, and so is a loop whose second lap would take that
  long, even if its count is 1.
- Code is refused if the padding that was found doesn't fit in the 64 KiB.
- A loop's count may be loaded before the start mark, and 0 means 256. Every way into the loop has
  to bring the same count, apart from the jump back of an outer loop that has the same head. So if a
  false pulse can leave from inside the loop, the count has to be loaded again on its way back.
- The marks have to be on different instructions, and the start mark can't be inside a loop that
  comes back to it without passing the wait or the end mark, even a counted one.
- Code outside the marks that jumps into the region runs the padding that it meets there.
- Added instructions end with `; padding`, and added labels are `pad1`, `pad2` and so on, skipping
  any that are taken. Padding that needs a jump of its own goes at the end of the file.
- Old padding counts as the user's code, and is never removed.
- The first stray CR is reported ahead of any mistake in the syntax. Its line is counted by LFs.
- A number is decimal, even with a leading 0, unless it begins with `0x`.
- Labels are case-sensitive, and nothing else is. Output lines end with LF.
- `-o` may name the input, which is then replaced whole.
