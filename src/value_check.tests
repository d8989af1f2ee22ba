import ./helpers { program_of }
import ./liveness

const original_lines = ".scratch r1, c | .start | cmp r0, 1 | jz a | inc r2 | .end | a: ret"

// Checks a version of that program, in which position `added` is padding before the next
// instruction.
fn accepts(lines: Str, added: Size, is_honest: Bool = true) -> Bool {
  original = program_of(original_lines)
  var origins = List.filled_by(original.code.size, at => Origin { at, is_padding: false })
  origins.insert(added, Origin { at: added, is_padding: true })
  live = liveness.find(original).map(found => if is_honest { found } else { places.empty() })
  behaves_alike(original, program_of(".scratch r1, c | {lines}"), Evidence { origins, live })
}

fn with_padding(padding: Str) -> Text {
  ".start | cmp r0, 1 | {padding} | jz a | inc r2 | .end | a: ret"
}

test "padding may write what's spare" {
  expect accepts(with_padding(each("nop", "swap r1", "xchg r0, r0", "mov r1, r0")), 1)
}

test "padding can't write what's in use, touch the outside or change the route" {
  padding = each("swap r2", "tst r1", "xchg r1, r0", "in r1, 0", "st 0, r1", "ret", "jc a")
  expect not accepts(with_padding(padding), 1)
}

test "evidence can't hide that a value is in use" {
  expect not accepts(with_padding("swap r2"), 1, is_honest: false)
}

test "the user's instructions, jumps and marks have to stay as they were" {
  expect not accepts(".start | cmp r0, 2 | nop | jz a | inc r2 | .end | a: ret", 1)
  expect not accepts(".start | cmp r0, 1 | nop | jnz a | inc r2 | .end | a: ret", 1)
  expect not accepts(".start | cmp r0, 1 | nop | jz a | a: inc r2 | .end | ret", 1)
  expect not accepts(".start | cmp r0, 1 | nop | jz a | .end | inc r2 | a: ret", 1)
  expect not accepts("cmp r0, 1 | .start | nop | jz a | inc r2 | .end | a: ret", 1)
}

test "the scratch registers have to stay as they were" {
  expect not accepts(".scratch r2 | {with_padding("nop")}", 1)
}

test "evidence can't hide that an instruction runs" {
  (original, padded) =
    (program_of(original_lines), program_of(".scratch r1, c | {with_padding("swap r2")}"))
  var origins = List.filled_by(original.code.size, at => Origin { at, is_padding: false })
  origins.insert(1, Origin { at: 1, is_padding: true, can_run: false })
  origins[0].can_run = each(true, false)
  expect not behaves_alike(original, padded, Evidence { origins, live: liveness.find(original) })
}
