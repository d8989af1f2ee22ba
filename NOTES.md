# Notes

## Rules that always hold
1. Every route from the latest start mark to the next end mark takes exactly the reported number of
   cycles, counting any jumps that were added, however many false pulses came first. That's the
   figure on the output's first line too, and the output has no other delay line. With
   `.delay N`, that number is N, or no code is written.
2. Padding never changes a register or a flag that's still in use, even if only by a false pulse or
   a later one, and never touches memory or a port. The written code does what the file that I gave
   does, even when old padding was taken out. A mark on old padding goes to my next instruction.
3. Code with a loop of unknown length on a timed route is refused, and no code is written. But with
   `.delay`, `balance` takes out such a loop if it's all old padding and is sure to finish.
4. Padding takes few bytes. Code that's already balanced gets none, unless `.delay` asks for more.
5. My own lines, comments and marks are kept, in order. Only a jump's label may change. Only old
   delay lines are dropped, and old padding in a file with `.delay`.
6. `measure` exits with 0 only if every route takes the number of cycles that it prints. With
   `.delay N`, that number is N.
7. With `.delay`, every N below the shortest delay, M, is refused, and every other is accepted if
   its padding fits. M is never more than the code gets without `.delay`, and it's the slowest
   route's length whenever each quicker route can wait just where it joins a slower one. Adding
   `.scratch` to a file that has none never raises M.
8. Balancing the output again gives the same text.
9. A delay that's given as a time gets the same padding as that delay given in cycles. N is then
   exactly the time multiplied by the rate, and the first line ends with both, as I spelled them. A
   time that isn't a whole number of cycles is bad input, and is never rounded.
10. A route that leaves never runs the cycles that `.delay` adds. Only padding that evens out the
    routes comes before a way out. If `.delay` asks for just what the code takes without it, it adds
    nothing and gets the same padding. At any other figure, all that's above M counts as added, and
    goes where a route can no longer leave, even on a later lap, whatever the loop's count. That
    wins over saving bytes, and if it doesn't fit there, the code is refused.

## Other rules that a user would notice

### Routes and loops
- Code outside the marks may reach the end mark with no pulse of its own. Only the first arrival
  after each start mark is timed.
- The marks have to be on different instructions, and the start mark can't be inside even a counted
  loop, unless that passes the wait or the end mark.
- A loop's count has to be one constant from a `mov`, which may come before the start mark, and 0
  means 256. A count that's copied from another register isn't known, nor is one that `dec` and
  `jnz` run down. Every way into the loop has to bring the same count, apart from the jump back of
  an outer loop that has the same head. So if a false pulse can leave from inside the loop, the
  count has to be loaded again on its way back.
- A route of more than 10^14 cycles is refused, and so is a loop whose second lap would take that
  long, even if its count is 1.

### New padding
- Without `.delay`, fewer bytes win over a shorter delay, and a loop multiplies the difference: 200
  laps of `jz` over a `tst` go from 1,401 cycles to 1,801. With `.delay`, meeting it wins.
- Code outside the marks that jumps into the region runs the padding that it meets there. With
  `.delay`, it may also run padding that it falls into, where a wait is too short for a jump. If
  that would bring another count to a loop, it gets a jump over the padding instead.
- A new label skips any name that's taken. Padding that needs a jump of its own goes at the end of
  the file.

### Old padding
- Blanks after `; padding`, or around a label such as `pad1:`, don't stop it being old padding. It
  doesn't count toward the 64 KiB if `balance` is about to take it out.
- It's refused if it returns, chooses between my instructions, takes code that falls into it
  anywhere but to my next instruction, or has a loop that `djnz` isn't sure to end. So is a mark on
  it, if moving that would change which routes pass the mark, or how often, or put both marks on one
  instruction. Padding that nothing leads into is only refused for touching memory or a port.
- If a jump of mine leads through it to an instruction with several labels, the jump gets the last.
  If there's none, one such as `pad1` is added, and counts as mine from then on.
- Its notes go by the marks as I wrote them. So padding that `.start` marks gets no note, and
  padding that `.end` marks gets one. A `jmp` that only jumps over timed padding gets none, since
  `balance` writes those itself.

### Text and files
- Labels are case-sensitive, and nothing else is. A number is decimal, even with a leading 0, unless
  it begins with `0x`.
- Zeros at either end of a time or a rate count toward its nine digits. A wrong `.delay` gets the
  message about times if it has `at` or a unit. Any other, such as `.delay 1.5` or
  `.delay 5 cycles`, gets the one about cycles.
- The first stray CR is reported ahead of any mistake in the syntax, and its line is counted by LFs.
  A form feed, a vertical tab, U+0085, U+2028 or U+2029 in a comment is part of the comment. Output
  lines end with LF.
- `-o` may name the input, which is then replaced whole.
