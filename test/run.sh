#!/bin/sh
# Tests the output and exit codes of the built program, $PROGRAM. It runs in an empty folder.
set -eu

# Runs a command, saves what it prints in the files out and err, and checks its exit code.
expect_exit() {
  expected_code=$1
  shift
  code=0
  "$@" > out 2> err || code=$?
  if [ "$code" != "$expected_code" ]; then
    echo "$*: expected exit code $expected_code, but got $code: $(cat err)"
    exit 1
  fi
}

expect_text() {
  grep -qF -- "$2" "$1" || { echo "expected '$2' in $1, but got: $(cat "$1")"; exit 1; }
}

printf '.start\njz done\nmul r0, r1\n.end\ndone: ret\n' > uneven.s
expect_exit 1 "$PROGRAM" measure uneven.s
expect_text out 'routes take 3 to 11 cycles'

# Output that's lost is never a success.
if [ -w /dev/full ]; then
  printf '.start\nnop\n.end\nret\n' > even.s
  for command in measure balance; do
    expect_exit 4 sh -c '"$0" "$1" even.s > /dev/full' "$PROGRAM" "$command"
  done
fi

expect_exit 2 "$PROGRAM" measure missing
expect_text err 'no such file or folder'

expect_exit 0 "$PROGRAM" --help
expect_text out usage
