import ./helpers { heading, program_of, source }
import ./value_check { Origin }

// Checks a version of a small program that has one instruction of padding.
fn passes_with(padding: Str, delay: Cycles, stated: Str = "3 cycles", time: Text? = none) -> Bool {
  origins = [(0, false), (1, true), (1, false)].map(((at, is_padding)) => Origin { at, is_padding })
  text = source("{heading} {stated} | .start | jz a | {padding} | .end | a: ret")
  passes(program_of(".start | jz a | .end | a: ret"), Rewritten { text, origins }, delay, time)
}

test "the text has to pass every check" {
  expect passes_with("nop", 3)
  expect not passes_with("nop", 4, stated: "4 cycles")
  expect not passes_with("inc r0", 3)
  expect not passes_with("nonsense", 3)
}

test "padding that never finishes is rejected" { expect not passes_with("b: jmp b", 3) }

test "the first line has to give the delay" {
  expect not passes_with("nop", 3, stated: each("4 cycles", "30 cycles", "3 cycles or so", "3", ""))
}

test "the first line has to give the time, if and only if one was asked for" {
  expect passes_with("nop", 3, stated: "3 cycles (3s at 1Hz)", time: "3s at 1Hz")
  expect not passes_with("nop", 3, stated: "3 cycles (3s at 1Hz)")
  stated = each("3 cycles", "3 cycles (3s at 1hz)", "3 cycles (1s at 3Hz)")
  expect not passes_with("nop", 3, stated, time: "3s at 1Hz")
}

test "no other line may give a delay" {
  stale = "{heading} 7 cycles"
  expect not passes_with("nop | {stale}", 3)
  expect passes_with("nop {stale} |  {stale}", 3)
}

test "a jump that isn't timed may only lead out of padding" {
  text = source("{heading} 1 cycle | .start | nop | .end")
  origins = [(0, false), (1, false), (2, true), (2, false)].map(((at, is_padding)) => Origin {
    at,
    is_padding,
  })

  original = program_of(".start | nop | .end | nop | a: ret")
  (jump, is_right) = each(("jmp a", true), ("b: jmp b", false))
  code = Rewritten { text: text + source("nop | {jump} | a: ret"), origins }
  expect passes(original, code, 1) == is_right
}
