import ./helpers { program_of }

// Returns what r1 is known to hold after the lines.
fn r1_after(lines: Str) -> u8? {
  program = program_of(".start | {lines} | .end | ret")
  known = find(program)[program.end] else panic("the end can be reached")
  known[1]
}

test "a constant lasts until its register is written" {
  expect r1_after("mov r1, 5 | inc r2 | cmp r1, 1") == 5
  expect r1_after("mov r1, 5 | inc r1") is none
  expect r1_after("mov r1, 5 | xchg r2, r1") is none
  expect r1_after("nop") is none
}

test "routes that meet have to agree" {
  expect r1_after("mov r1, 5 | jz a | mov r1, 5 | a:") == 5
  expect r1_after("mov r1, 5 | jz a | mov r1, 6 | a:") is none
  expect r1_after("mov r1, 5 | a: jz b | inc r1 | jmp a | b:") is none
}

test "a finished countdown leaves 0" { expect r1_after("a: djnz r1, a") == 0 }

test "code that can't run changes nothing" {
  expect r1_after("mov r1, 5 | jmp a | inc r1 | a:") == 5
  expect find(program_of(".start | ret | .end | ret"))[1] is none
}
