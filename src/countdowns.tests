import ./helpers { program_of }
import ./value_check { Origin }

// Takes the lines between the first instruction and the last as padding.
fn finishes(padding: Str, evidence_from: Str? = none) -> Bool {
  (program, model) = (
    program_of(".start | nop | {padding} | .end | done: ret"),
    program_of(".start | nop | {evidence_from else padding} | .end | done: ret"),
  )
  origins =
    List.filled_by(program.code.size, at => Origin { at: 0, is_padding: 0 < at < program.end })
  levels = find(model, model.edges().filter(edge => edge.from > 0))
  finish_check.always_descends(program, origins, levels)
}

test "countdowns finish, even if their counts aren't known" {
  expect finishes(
    each(
      "nop",
      "jmp b | a: nop | jmp done | b: jmp a",
      "a: djnz r1, a",
      "a: djnz r1, a | b: swap r2 | djnz r1, b",
      "a: djnz r1, a | djnz r2, a",
      "a: mov r1, 5 | b: jz c | nop | c: djnz r1, b | djnz r2, a",
      "jc b | a: nop | b: djnz r1, a",
      "a: {List.filled_by(8, n => "djnz r{n}, a").join(" | ")}",
    )
  )
}

test "any other loop is refused" {
  expect finishes(
    each(
      "a: jmp a",
      "a: jz a",
      "a: mov r1, 5 | djnz r1, a",
      "a: djnz r1, a | djnz r1, a",
      "a: djnz r1, a | jmp a",
      "a: jz a | djnz r1, a",
      "a: djnz r1, done | jmp a",
    )
  ) fails Refusal { reason: :padding_may_not_end, .. }
}

test "the check isn't fooled by evidence for other code" {
  padding = each("a: inc r1 | djnz r1, a", "a: nop | djnz r2, a", "a: nop | jz a", "ret | nop")
  expect not finishes(padding, evidence_from: "a: nop | djnz r1, a")
}
