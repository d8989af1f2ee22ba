#!/bin/sh
# Programs whose padding can't fit have to be refused within ten seconds.
set -eu

# Takes a name, and awk statements that print a region. It's tried with and without a long delay.
expect_refused() {
  for directive in '' '.delay 1s at 10MHz'; do
    awk "BEGIN { srand(1); print \"$directive\n.start\"; $2; print \".end\ndone: ret\" }" > big.s
    code=0
    timeout 10 "$PROGRAM" balance big.s > out 2> err || code=$?
    if [ "$code" != 3 ] || ! grep -q "the padding doesn't fit" err; then
      echo "$1, with '$directive': exit code $code (124 is a timeout): $(cat err)"
      exit 1
    fi
  done
}

for n in 4000 16000; do
  expect_refused "nested $n deep" "n = $n"'; for (i = 0; i < n; i++) print "jz a" i
    for (i = n - 1; i >= 0; i--) print "inc r0\na" i ":"'
done
