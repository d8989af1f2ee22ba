// Returns the error for a program whose second line is `line`.
fn complaint(line: Str) -> Text {
  _ = parse(".start\n{line}\nnop\n.end\nlast: ret\nbeyond:") catch e {
    return if e.line == 1 { e.message } else { "elsewhere: {e.message}" }
  }

  "accepted"
}

fn file_complaint(source: Str) -> Text {
  _ = parse(source) catch e { return e.message }
  "accepted"
}

test "labels and marks belong to the next instruction" {
  listing =
    parse("; a: comment\r\n.scratch R7, c\ntop:\n.start\n  MOV\tr1, 0x1f ; b\na: b: .end\njmp top")
  expect listing.program.code == [:binary(:move, 1, :constant(31)), :jump(:always, 0)]
  expect listing.program.start == 0 and listing.program.end == 1
  expect listing.program.scratch == places.matching(place => place == 7 or place == carry_flag)
  expect listing.line_of == [4, 6]
  expect listing.labels == Map.of_pairs([("top", 0), ("a", 1), ("b", 1)])
}

test "only labels are case-sensitive" {
  expect complaint("MOV R1, 0X1F") == "accepted"
  expect complaint("jz LAST") == "unknown label 'LAST'"
}

test "what's written reads back the same" (instruction: Instruction) {
  expected = if instruction is :jump(condition, _) { :jump(condition, 1) } else { instruction }
  expect parse(".start\n{format(instruction, "last")}\n.end\nlast: ret").program.code[0] == expected
}

test "each instruction has the bytes and cycles that README.md gives" {
  (statement, bytes, cycles) = each(
    ("nop", 1, 1),
    ("inc r0", 1, 1),
    ("dec r0", 1, 1),
    ("shl r0", 1, 1),
    ("shr r0", 1, 1),
    ("tst r0", 1, 2),
    ("swap r0", 1, 3),
    ("mov r0, 1", 2, 2),
    ("add r0, r1", 2, 2),
    ("adc r0, 1", 2, 2),
    ("sub r0, 1", 2, 2),
    ("sbc r0, 1", 2, 2),
    ("cmp r0, 1", 2, 2),
    ("and r0, 1", 2, 2),
    ("or r0, 1", 2, 2),
    ("xor r0, 1", 2, 2),
    ("mul r0, 1", 2, 9),
    ("xchg r0, r1", 2, 4),
    ("ld r0, 1", 2, 3),
    ("st 1, r0", 2, 3),
    ("in r0, 1", 2, 4),
    ("out 1, r0", 2, 4),
    ("jz last", 3, 2),
    ("djnz r0, last", 3, 2),
    ("ret", 1, 4),
  )
  instruction = parse(".start\n{statement}\n.end\nlast: ret").program.code[0]
  expect instruction.bytes() == bytes and instruction.cycles() == cycles
  if instruction is :jump(_, _) { expect instruction.cycles(is_taken: true) == 3 }
}

test "a mistake is reported with its line" {
  expect complaint("fly r0") == "unknown instruction 'fly'"
  expect complaint("add r0") == "expected 'add REGISTER, VALUE'"
  expect complaint("inc r8") == "expected r0 to r7, but found 'r8'"
  expect complaint("mov r0, 256") == "expected r0 to r7 or a number from 0 to 255, but found '256'"
  expect complaint("mov r0, -1") == "expected r0 to r7 or a number from 0 to 255, but found '-1'"
  expect complaint("ret r0") == "ret takes no operands"
  expect complaint("jz nowhere") == "unknown label 'nowhere'"
  expect complaint("jz beyond") == "'beyond' has no instruction after it"
  expect complaint("1st: nop") == "'1st' can't be a label"
  expect complaint("a: a: nop") == "the label 'a' is defined twice"
  expect complaint(".start") == "there's already a .start"
  expect complaint(".end nop") == ".end goes on a line of its own"
  expect complaint(".org 0") == "unknown directive '.org'"
  expect complaint(".scratch r1, x") == "expected r0 to r7, z or c, but found 'x'"
}

test "a file needs two marks, and can't run off its end" {
  expect file_complaint("") == "there's no .start mark"
  expect file_complaint(".start\nret") == "there's no .end mark"
  expect file_complaint(".start\nret\n.end") == "a mark has no instruction after it"
  expect file_complaint(".start\n.end\nret") == ".start and .end mark the same instruction"
  expect file_complaint(".start\na: nop\n.end\njz a") == "the last instruction has to be ret or jmp"
}

test "the code has to fit in 64 KiB" {
  expect file_complaint(".start\n{"mul r0, r0\n".repeat(32_767)}.end\nnop\nret") == "accepted"
  expect file_complaint(".start\n{"mul r0, r0\n".repeat(32_768)}.end\nret")
    == "the code takes 65537 bytes, and only 65536 fit"
}

test "any line is read or refused, without a panic" (line: Text) { _ = complaint(line) }
