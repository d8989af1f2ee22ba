import ./helpers { source }

fn balanced(lines: Str) -> Balanced { balance(assembly.parse(source(lines))) }

// Returns the balanced code in the form that the tests write it.
fn code_of(lines: Str) -> Text {
  balanced(lines).text.lines()[1..].map(line => line.trim_suffix("; padding").trim()).join(" | ")
}

test "a quick route that falls in is padded where it is" {
  expect code_of(".start | jz a ; why | .end | a: ret")
    == ".start | jz a ; why | nop | .end | a: ret"
}

test "only a jump's label changes, and new labels avoid the user's" {
  expect code_of(".start | pad1:\tdjnz r1,a  ; a | swap r0 | nop | .end | a: ret")
    == ".start | pad1:\tdjnz r1,pad2  ; a | swap r0 | nop | .end | a: ret | pad2: | jmp a"
}

test "a wait that's too short for a jump lengthens the delay" {
  result = balanced(".start | jz a | tst r0 | .end | a: ret")
  expect result.before.slowest == 4 and result.delay == 6
}

test "a long wait becomes a loop if a register is spare" {
  slow = ".start | jz a | mov r1, 100 | b: djnz r1, b | .end | a: ret"

  // The wait is 300 cycles: 3 bytes for the jump, and 6 for 74 laps of a loop around a nop.
  expect balanced(".scratch r1 | {slow}").added_bytes == 9
  expect balanced(slow).added_bytes == 152
}

test "padding that can't fit is refused" {
  expect balanced(
    ".start | jz a | mov r1, 0 | mov r2, 0 | b: djnz r1, b | djnz r2, b | .end | a: ret"
  ) fails Refusal { reason: :no_room, at: 5 }
}
