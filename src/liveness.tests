import ./helpers { program_of }

const names: List<Text> = ["r0", "r1", "r2", "r3", "r4", "r5", "r6", "r7", "z", "c"]

// Returns what's live at the first instruction.
fn live_at_first(lines: Str) -> Text {
  live = find(program_of(".start | nop | .end | {lines}"))[0]
  names.filter(name => live.has(names.find(name) else panic("it's in the list"))).join(" ")
}

test "the caller needs whatever isn't scratch" {
  expect live_at_first("ret") == "r0 r1 r2 r3 r4 r5 r6 r7 z c"
  expect live_at_first(".scratch r0, r1, r2, r3, r4, z | mov r5, 1 | ret") == "r6 r7 c"
}

test "a value is live until it's replaced" {
  expect live_at_first("mov r0, r1 | out 0, r0 | a: jmp a") == "r1"
  expect live_at_first("inc r0 | adc r1, 0 | a: jz a | jmp a") == "r0 r1 c"
  expect live_at_first("cmp r0, 1 | a: jc a | jmp a") == "r0"
}

test "a use on any route counts, even on a later lap" {
  expect live_at_first("jz a | mov r2, 0 | a: st r3, r2 | b: jmp b") == "r2 r3 z"
  expect live_at_first("jmp b | a: out 0, r4 | b: nop | jmp a") == "r4"
}
