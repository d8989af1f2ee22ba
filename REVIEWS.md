# Reviews

## 2027-01-07, at 1309955

**No bug was found.** Tried on the built program:

- About 16,000 random programs, with nested loops, false pulses and jumps into the region. They were
  balanced with no `.delay`, at the shortest delay and above it, with a time, and again after
  careless edits. A separate emulator agreed on the cycles, the accesses and the returned values,
  and balancing again gave the same text.
- 40,000 more, for delays at the limit of 10^14. Where they had no counted loop, the figures, the
  number of notes, the refusals and the shortest delay were checked against a separate model.
- About 50,000, for a delay that costs far more bytes than one a few cycles away. None did.
- 38 odd spellings and limits of `.delay`, a byte order mark, and empty and non-UTF-8 input. `-o`
  onto the input, through links, and onto a folder or a device.
- 16 large programs, with up to 6,000 branches or 3,000 loops. The slowest took 2.2 s.

### For the owner to decide

These all follow the written rules, but could hurt a user. The worst is first.

1. **Padding can go in front of the check for a false pulse.** Here the pin is read again 4 cycles
   after `.start`. Once balanced, that's 9,992 cycles, since the whole wait goes after `in r1, 3`.
   So a real pulse that's shorter than about 1 ms is taken for noise, and noise leaves the firmware
   deaf for as long. Nothing warns of it. Any two accesses between the marks can be parted like
   this, such as the reads of a timer's two bytes. Should there be a way to keep padding out?

       .delay 1ms at 10MHz
       wait:   in r0, 0
               tst r0
               jz wait
       .start
               in r1, 3
               in r0, 0
               tst r0
               jz wait
       .end
               out 4, r1
               jmp wait

2. **A pause that was written by hand goes without a word,** if its comment is `; padding` and the
   file has `.delay`. With `out 1, r0`, `nop ; padding` and `in r0, 1` above `.start`, the `nop` is
   dropped and nothing replaces it. The summary says only `added:  0 bytes`. Should it say what was
   taken out, at least outside the marks?
3. **`measure` passes a first line that's out of date.** A file that begins with `… takes 250 cycles
   (25us at 10MHz)`, but now has `.delay 1us at 1MHz` and takes 1 cycle, exits with 0. Someone could
   calibrate from that line.
4. **A time that isn't a whole number of cycles is refused,** which is the open question in
   NOTES.md. At the ticket's own 14.7456MHz, the only whole microseconds that pass are multiples of
   625. Giving cycles instead loses the time on the first line.
5. **A long delay can be refused for lack of room when it would fit.** Each side of a `jz` had its
   own loop of 200 laps, and r6 and r7 were spare only inside those. `.delay 4s at 10MHz` was
   refused. With a wait put into each loop by hand, it balanced, with 762 bytes added in all.

Two more gaps behave as NOTES.md says, and the owner has settled them: a route that spins forever
exits with 0, and code may reach `.end` with no pulse.

## 2027-01-07, at b384f51

**One bug was found, and it's only about speed.** No wrong code, wrong figure or panic was seen. This
review looked where the one above didn't, on the built program:

- 20,000 random programs, balanced up to three times without `.delay`, with edits between, so that
  padding could land on padding. They were then given a `.delay`. They had labels such as `r1`, `nop`
  and `pad1`, and comments that resemble `; padding`. The old padding always came out, my lines were
  kept, `measure` passed, and balancing again gave the same text.
- 60,000 copies of that output, cut short or with stray characters, through both commands.
- 135,000 small programs, for a shortest delay that depends on `.scratch`. For 266 it did.
- The tool piped into itself, a file given twice, closed and full streams, odd file names, and `-o`
  onto a FIFO, a hard link and `/dev/stdout`. A write that failed left the old file whole.
- About 250 large programs, with up to 21,000 branches: deep nests, jump tables and long loops.

### Bugs

1. **`balance` takes minutes on deeply nested branches, if no register is spare.** This prints a
   program of 64,001 bytes:

       awk 'BEGIN { n = 16000; print ".start"
         for (i = 0; i < n; i++) print "jz a" i
         for (i = n - 1; i >= 0; i--) print "inc r0\na" i ":"
         print ".end\nret" }'

   It should be refused for lack of room within seconds, since README.md says that a full program
   "usually takes under a second", and that "thousands of branches that overlap can take a few
   seconds". The refusal did come, but after **2 min 50 s**, or **8 min 35 s** with
   `.delay 1s at 10MHz`. With `.scratch r5, r6, r7, z, c` and no `.delay` it took 1 s, and `measure`
   took 0.05 s. With n = 4,000 it took 8 s, and with 8,000 it took 43 s.

   It's minor, since only generated code would nest so deeply. Every input that took over 10 s was
   refused in the end, apart from two that I stopped at 100 s. The slowest that was accepted took 8 s.

### For the owner to decide

1. **Listing a spare register can make a `.delay` too short.** This balances, at 3,001 cycles. Add
   `.scratch r7, z, c` to it or to the output, and `balance` exits with 3, saying `too short: the
   shortest delay is 3,401 cycles`. Yet `measure` still passes that output at 3,001.

       .delay 3001
       .start
               mov r2, 200
       lap:    jz slow
               jc skip
               jnc done
       skip:   jmp done
       slow:   mul r1, 3
       done:   djnz r2, lap
       .end
               ret

   That follows rule 7 in NOTES.md, since the shortest delay needn't be the least possible. But
   README.md advises "List what you can", and someone who believes the message will raise the delay
   and calibrate every host again, for an edit that changed no instruction. Should more spare
   registers never raise the shortest delay?
