# Notes

## Open questions
- **Which cycles does `.delay` add?** Without it, the delay may be longer than the shortest, to save
  bytes, and some of that padding may come before a way out. For now, `.delay` with just that figure
  adds nothing, and gives the same padding. At any other figure, all that's above the shortest delay
  counts as added, and goes after the ways out even if that takes more bytes.

## Rules that always hold
1. Every route from the latest start mark to the next end mark takes exactly the reported number of
   cycles, counting any jumps that were added, however many false pulses came first. That's the
   figure on the output's first line too, and the output has no other delay line. With
   `.delay N`, that number is N, or no code is written.
2. Padding never changes a register or a flag that's still in use, even if only by a false pulse or
   a later one, and never touches memory or a port. The written code does what the file that I gave
   does, even when old padding was taken out. A mark on old padding goes to my next instruction.
3. Code with a loop of unknown length on a timed route is refused, and no code is written. But with
   `.delay`, `balance` takes out such a loop if it's all old padding and is sure to finish.
4. Padding takes few bytes. Code that's already balanced gets none, unless `.delay` asks for more.
5. My own lines, comments and marks are kept, in order. Only a jump's label may change. Only old
   delay lines are dropped, and old padding in a file with `.delay`.
6. `measure` exits with 0 only if every route takes the number of cycles that it prints. With
   `.delay N`, that number is N.
7. With `.delay`, every N below the shortest delay, M, is refused, and every other is accepted if
   its padding fits. M is never more than the code gets without `.delay`, and it's the slowest
   route's length whenever each quicker route can wait just where it joins a slower one. Adding
   `.scratch` to a file that has none never raises M.
8. Balancing the output again gives the same text.
9. A delay that's given as a time gets the same padding as that delay given in cycles. N is then
   exactly the time multiplied by the rate, and the first line ends with both, as I spelled them. A
   time that isn't a whole number of cycles is bad input, and is never rounded.
10. Times make no difference to a file with `.delay` in cycles, or with none, even to its errors.
11. A route that leaves never runs the cycles that `.delay` adds. Only padding that evens out the
    routes comes before a way out. The rest goes where a route can no longer leave, even on a later
    lap. That wins over saving bytes, and if it doesn't fit there, the code is refused.

## Other rules that a user would notice
- Only a loop that `djnz` closes, on a register that `mov` gave a constant, has a known length. Any
  other is refused, even if a person could count its laps, as with `dec r1` and `jnz`, or a count
  that's copied from another register.
- A route that never reaches the end mark is allowed, left untimed and reported. The exit code is 0
  even if that route can spin forever.
- Code outside the marks may reach the end mark with no pulse of its own. Only the first arrival
  after each start mark is timed.
- The start instruction counts toward the delay, and the end instruction doesn't.
- Without `.delay`, fewer bytes win over a shorter delay. The delay can be longer than the slowest
  route was, and a loop multiplies the difference: 200 laps of `jz` over a `tst` go from 1,401
  cycles to 1,801. With `.delay`, meeting it wins over saving bytes.
- What `.delay` adds may go inside a counted loop of mine, which spaces out its laps, but only if
  every route takes that loop, and none can leave from it or after it. A loop whose count is 1 is
  no exception.
- A route of more than 10^14 cycles is refused, and so is a loop whose second lap would take that
  long, even if its count is 1.
- Code is refused if the padding that was found doesn't fit in the 64 KiB, even if padding by hand
  would fit.
- `measure` ignores the first line, even if its figure or its time is out of date.
- A loop's count may be loaded before the start mark, and 0 means 256. Every way into the loop has
  to bring the same count, apart from the jump back of an outer loop that has the same head. So if a
  false pulse can leave from inside the loop, the count has to be loaded again on its way back.
- The marks have to be on different instructions, and the start mark can't be inside a loop that
  comes back to it without passing the wait or the end mark, even a counted one.
- Code outside the marks that jumps into the region runs the padding that it meets there. With
  `.delay`, it may also run padding that it falls into, where a wait is too short for a jump. If
  that would bring another count to a loop, it gets a jump over the padding instead.
- Added instructions end with `; padding`, and added labels are `pad1`, `pad2` and so on, skipping
  any that are taken. Padding that needs a jump of its own goes at the end of the file.
- The notes on old padding go by the marks as I wrote them. So padding that `.start` marks gets no
  note, and padding that `.end` marks gets one. A `jmp` that only jumps over timed padding gets
  none, since `balance` writes those itself.
- Old padding counts as my code for `measure`, and in a file without `.delay`.
- With `.delay`, `balance` accepts a file that's only over 64 KiB because of its old padding.
- Blanks after `; padding`, or around a label such as `pad1:`, don't stop it being old padding.
- Old padding is also refused if it returns, chooses between my instructions, takes code that falls
  into it anywhere but to my next instruction, or has a loop that `djnz` isn't sure to end. If
  nothing leads into it, it's only refused for touching memory or a port.
- Moving a mark off old padding is refused if it would change which routes pass the mark, or how
  often, or put both marks on one instruction.
- Zeros at either end of a time or a rate count toward its nine digits.
- A wrong `.delay` gets the message about times if it has `at` or a unit. Any other, such as
  `.delay 1.5` or `.delay 5 cycles`, gets the one about cycles.
- If a jump of mine leads through old padding to an instruction with several labels, it gets the
  last. If there's none, one such as `pad1` is added, and counts as mine from then on.
- The first stray CR is reported ahead of any mistake in the syntax. Its line is counted by LFs.
- A form feed, a vertical tab, U+0085, U+2028 or U+2029 in a comment is part of the comment.
- A number is decimal, even with a leading 0, unless it begins with `0x`.
- Labels are case-sensitive, and nothing else is. Output lines end with LF.
- `-o` may name the input, which is then replaced whole.
