#!/bin/sh
# Balances programs that fill up to the whole 64 KiB once padded, in the shapes that are hardest for the pass.
set -eu

# Writes a program whose region is what the awk statements print.
program() {
  awk "BEGIN { srand(1); print \".scratch r6, r7\n.start\nnop\"; $2; print \".end\ndone: ret\" }" > "$1.s"
}

program straight 'for (i = 0; i < 65534; i++) print "nop"'
program choices 'for (i = 0; i < 5000; i++) print "jz a" i "\nmul r0, r1\na" i ":"'
program fan_in 'for (i = 0; i < 9000; i++) print "jz done\ninc r0"'
program tangle 'for (i = 0; i < 7000; i++) print "a" i ": jc a" (i + 1 + int(rand() * 9)) "\ninc r0"
  for (; i < 7010; i++) print "a" i ":"'

# Each level needs a delay of its own, of some 13 bytes, so not many more than these fit.
program nested 'for (i = 0; i < 3000; i++) print "jz a" i
  for (i = 2999; i >= 0; i--) print "inc r0\na" i ":"'
program loops 'for (i = 0; i < 2500; i++)
  print "jz a" i "\nmov r1, " int(rand() * 256) "\nb" i ": nop\ndjnz r1, b" i "\na" i ":"'
program slow_tangle 'for (i = 0; i < 1500; i++)
  print "a" i ": jc a" (i + 1 + int(rand() * 9)) "\nmov r1, " int(rand() * 256) "\nmov r2, " \
    int(rand() * 99 + 1) "\nb" i ": djnz r1, b" i "\ndjnz r2, b" i
  for (; i < 1510; i++) print "a" i ":"'

# Its long wait only fits if it moves back past 12,000 branches, to where r6 and r7 are spare.
program far_spare 'print "jz slow\nmov r6, 0\nmov r7, 0"
  for (i = 0; i < 12000; i++) print "jc a" i "\nnop\na" i ":"
  print "jmp last\nslow: mov r6, 0\nmov r7, 0\nb: nop\ndjnz r6, b\ndjnz r7, b\nlast: out r6, r7"'

# It has a long wait, and 4,000 ways back to it.
awk 'BEGIN { for (i = 0; i < 4500; i++) print "w" i ": jz w" i; print ".start"
  for (i = 0; i < 4000; i++) print "jc w" i "\njz a" i "\ninc r0\ninc r0\na" i ":"
  print ".end\njmp w0" }' > noisy.s

for name in straight choices fan_in tangle nested loops slow_tangle far_spare noisy; do
  "$PROGRAM" balance "$name.s" -o even.s 2> summary || { cat summary; exit 1; }
  "$PROGRAM" measure even.s > measured
  delay=$(grep -v 'can go back to .start' measured)
  grep -qxF "after:  $delay" summary || { echo "$name: $delay, but: $(cat summary)"; exit 1; }
done

# Each can also be held at its shortest delay, and at a longer one, and then stays the same.
for name in choices fan_in tangle nested loops slow_tangle far_spare noisy; do
  { echo ".delay 1"; cat "$name.s"; } > held.s
  shortest=$("$PROGRAM" balance held.s 2>&1 | sed -n 's/.*shortest delay is \(.*\) cycles/\1/p' | tr -d ,)
  for cycles in "$shortest" "$((shortest + 20001))"; do
    { echo ".delay $cycles"; cat "$name.s"; } > held.s
    "$PROGRAM" balance held.s -o even.s 2> summary || { echo "$name: $(cat summary)"; exit 1; }
    "$PROGRAM" measure even.s > measured || { echo "$name: $(head -2 measured)"; exit 1; }
    "$PROGRAM" balance even.s 2> summary | cmp -s - even.s || { echo "$name changed"; exit 1; }
  done
done
