#!/bin/sh
# Programs whose padding can't fit have to be refused within ten seconds.
set -eu

# Takes a name, and awk statements that print a region. It's tried with and without a long delay.
expect_refused() {
  for directive in '' '.delay 1s at 10MHz'; do
    awk "BEGIN { srand(1); print \"$directive\n.start\"; $2; print \".end\ndone: ret\" }" > big.s
    code=0
    timeout 10 "$PROGRAM" balance big.s > out 2> err || code=$?
    if [ "$code" != 3 ] || ! grep -q "the padding doesn't fit" err; then
      echo "$1, with '$directive': exit code $code (124 is a timeout): $(cat err)"
      exit 1
    fi
  done
}

for n in 4000 16000; do
  expect_refused "nested $n deep" "n = $n"'; for (i = 0; i < n; i++) print "jz a" i
    for (i = n - 1; i >= 0; i--) print "inc r0\na" i ":"'
done

# Each of these fills most of the 64 KiB, and has thousands of waits that bear on each other.
expect_refused "nested, with two sides each" 'for (i = 0; i < 8000; i++) print "jz b" i
  for (i = 7999; i >= 0; i--) print "inc r0\njmp a" i "\nb" i ": dec r0\na" i ":"'
expect_refused "nested, with one side out of line" 'for (i = 0; i < 9000; i++) print "jz b" i
  for (i = 8999; i >= 0; i--) print "inc r0\na" i ":"
  print "jmp done"; for (i = 0; i < 9000; i++) print "b" i ": jmp a" i'
expect_refused "nested, with a register spare here and there" \
  'for (i = 0; i < 12000; i++) print "jz a" i
  for (i = 11999; i >= 0; i--) print (rand() < 0.1 ? "in r1, 0" : "out 0, r1") "\na" i ":"'
expect_refused "nested in a loop" 'print "mov r1, 3\nlap:"; for (i = 0; i < 16000; i++) print "jz a" i
  for (i = 15999; i >= 0; i--) print "inc r0\na" i ":"
  print "djnz r1, lap"'
expect_refused "nested around a way out" 'for (i = 0; i < 16000; i++) print "jz a" i
  print "jc on\nret\non:"; for (i = 15999; i >= 0; i--) print "inc r0\na" i ":"'
expect_refused "a jump table" 'for (i = 0; i < 16000; i++) print "jz a" i
  for (i = 0; i < 16000; i++) print "a" i ": inc r0"'

for reach in 10 100 3000; do
  expect_refused "a tangle of jumps over up to $reach others" "reach = $reach"'
    for (i = 0; i < 12000; i++) print "a" i ": jc a" (i + 1 + int(rand() * reach)) "\ninc r0"
    for (; i <= 12000 + reach; i++) print "a" i ":"'
done
