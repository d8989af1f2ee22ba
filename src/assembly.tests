import ./emulator { Machine, place_names }
import ./processor { Access, Values }

// Returns the error for a program whose second line is `line`.
fn complaint(line: Str) -> Text {
  _ = parse(".start\n{line}\nnop\n.end\nlast: ret\nbeyond:") catch e {
    return if e.line == 1 { e.message } else { "elsewhere: {e.message}" }
  }

  "accepted"
}

fn file_complaint(source: Str) -> Text {
  _ = parse(source) catch e { return e.message }
  "accepted"
}

test "labels and marks belong to the next instruction" {
  listing =
    parse("; a: comment\r\n.scratch R7, c\ntop:\n.start\n  MOV\tr1, 0x1f ; b\na: b: .end\njmp top")
  expect listing.program.code == [:binary(:move, 1, :constant(31)), :jump(:always, 0)]
  expect listing.program.start == 0 and listing.program.end == 1
  expect listing.program.scratch == places.matching(place => place == 7 or place == carry_flag)
  expect listing.line_of == [4, 6]
  expect listing.labels == Map.of_pairs([("top", 0), ("a", 1), ("b", 1)])
}

test "only labels are case-sensitive" {
  expect complaint("MOV R1, 0X1F") == "accepted"
  expect complaint("jz LAST") == "unknown label 'LAST'"
  expect parse(".start\na: jz A\nA: jz a\n.end\nret").program.code
      .map(jump => jump.successor(0, true))
    == [1, 0, none]
}

test "a number is decimal unless it begins with 0x, and has to fit in a byte" {
  expect parse_source(each("10", "010", "0xa", "0x00A")) == :constant(10)
  expect parse_source(each("0x100", "256", "0x", "1f", "0b1", "+1", "")) fails Mistake { .. }
}

test "what's written reads back the same" (instruction: Instruction) {
  expected = if instruction is :jump(condition, _) { :jump(condition, 1) } else { instruction }
  expect parse(".start\n{format(instruction, "last")}\n.end\nlast: ret").program.code[0] == expected
}

test "each instruction has the bytes and cycles that README.md gives" {
  (statement, bytes, cycles) = each(
    ("nop", 1, 1),
    ("inc r0", 1, 1),
    ("dec r0", 1, 1),
    ("shl r0", 1, 1),
    ("shr r0", 1, 1),
    ("tst r0", 1, 2),
    ("swap r0", 1, 3),
    ("mov r0, 1", 2, 2),
    ("add r0, r1", 2, 2),
    ("adc r0, 1", 2, 2),
    ("sub r0, 1", 2, 2),
    ("sbc r0, 1", 2, 2),
    ("cmp r0, 1", 2, 2),
    ("and r0, 1", 2, 2),
    ("or r0, 1", 2, 2),
    ("xor r0, 1", 2, 2),
    ("mul r0, 1", 2, 9),
    ("xchg r0, r1", 2, 4),
    ("ld r0, 1", 2, 3),
    ("st 1, r0", 2, 3),
    ("in r0, 1", 2, 4),
    ("out 1, r0", 2, 4),
    ("jz last", 3, 2),
    ("djnz r0, last", 3, 2),
    ("ret", 1, 4),
  )
  instruction = parse(".start\n{statement}\n.end\nlast: ret").program.code[0]
  expect instruction.bytes() == bytes and instruction.cycles() == cycles
  if instruction is :jump(_, _) { expect instruction.cycles(is_taken: true) == 3 }
}

// Every mnemonic but `ret`, with each kind of operand. A and B stand for registers, and N for a
// number.
fn statement_forms() -> List<Text> {
  var forms: List<Text> = ["nop", "xchg A, B", "djnz A, last"]
  for name in ["inc", "dec", "shl", "shr", "tst", "swap"] { forms.push("{name} A") }
  for name in ["jmp", "jz", "jnz", "jc", "jnc"] { forms.push("{name} last") }
  for value in ["B", "N"] {
    for name in ["mov", "add", "adc", "sub", "sbc", "cmp", "and", "or", "xor", "mul", "ld", "in"] {
      forms.push("{name} A, {value}")
    }

    for name in ["st", "out"] { forms.push("{name} {value}, A") }
  }

  forms
}

fn access_text(access: Access) -> Text {
  match access {
    :load(:memory, address) => "ld {address}"
    :load(:ports, address) => "in {address}"
    :store(:memory, address, value) => "st {address} {value}"
    :store(:ports, address, value) => "out {address} {value}"
  }
}

fn by_name(values: Values) -> Map<Text, Int> {
  Map.of_pairs(List.filled_by(values.size, place => (place_names[place], Int(values[place]))))
}

// Runs a statement through the parser and the processor, and on the emulator, with all four
// settings of the flags.
fn check_meaning(statement: Str, registers: [u8; 8], answer: u8) {
  text = ".start\n{statement}\nnop\n.end\nlast: ret"
  (instruction, routine) = (parse(text).program.code[0], emulator.load(text))
  for flags in u8(0)..4 {
    var values: Values = [0; 10]
    for register, value in registers { values[register] = value }
    (values[zero_flag], values[carry_flag]) = (flags % 2, flags / 2)

    var machine = Machine { values: by_name(values) }
    machine.step(routine, answer)

    is_taken = instruction.is_taken(values)
    actual = Machine {
      values: by_name(instruction.execute(values, answer)),
      at: instruction.successor(0, is_taken) else panic("only ret leads nowhere"),
      cycles: instruction.cycles(is_taken),
      accesses: if instruction.access(values) is some(access) { [access_text(access)] } else { [] },
    }

    expect (statement, actual) == (statement, machine)
  }
}

test "each mnemonic does what README.md says, at the edges of a byte" {
  form = each(statement_forms()).replace("A", "r2").replace("B", "r5")
  edges: List<u8> = [0, 1, 2, 15, 16, 127, 128, 254, 255]
  for left in edges {
    for right in edges {
      check_meaning(form.replace("N", "{right}"), [90, 91, left, 93, 94, right, 96, 97], 77)
    }
  }
}

test "each mnemonic does what README.md says, for any operands and in either case" (
  first: Register,
  second: Register,
  number: u8,
  registers: [u8; 8],
  answer: u8,
) {
  for form in statement_forms() {
    statement = form.replace("A", "r{first}").replace("B", "r{second}")
    check_meaning(statement.replace("N", "{number}"), registers, answer)
    in_capitals = statement.replace("N", "0x{number.hex(2)}").upper_ascii().replace("LAST", "last")
    check_meaning(in_capitals, registers, answer)
  }
}

test ".scratch frees just the register or flag that it names" {
  name = each(place_names)
  scratch =
    parse(".scratch {each(name, name.upper_ascii())}\n.start\nnop\n.end\nret").program.scratch
  for place, other in place_names { expect scratch.has(place) == (other == name) }
}

test "a mistake is reported with its line" {
  expect complaint("fly r0") == "unknown instruction 'fly'"
  expect complaint("add r0") == "expected 'add REGISTER, VALUE'"
  expect complaint("inc r8") == "expected r0 to r7, but found 'r8'"
  expect complaint("mov r0, 256") == "expected r0 to r7 or a number from 0 to 255, but found '256'"
  expect complaint("mov r0, -1") == "expected r0 to r7 or a number from 0 to 255, but found '-1'"
  expect complaint("ret r0") == "ret takes no operands"
  expect complaint("jz nowhere") == "unknown label 'nowhere'"
  expect complaint("jz beyond") == "'beyond' has no instruction after it"
  expect complaint("1st: nop") == "'1st' can't be a label"
  expect complaint("a: a: nop") == "the label 'a' is defined twice"
  expect complaint(".start") == "there's already a .start"
  expect complaint(".end nop") == ".end goes on a line of its own"
  expect complaint(".org 0") == "unknown directive '.org'"
  expect complaint(".scratch r1, x") == "expected r0 to r7, z or c, but found 'x'"
}

test ".delay may be anywhere, in decimal or hex" {
  (figure, cycles) = each(
    ("1", 1),
    ("0776", 776),
    ("0x3e8", 1000),
    ("0X3E8 ; a comment", 1000),
    ("100000000000000", 100_000_000_000_000),
  )
  var lines: List<Text> = [".start", "nop", ".end", "ret"]
  line = each(0..=lines.size)
  lines.insert(line, "{each(".delay", "a: .DELAY\t")} {figure}")
  expect parse(lines.join("\n")).delay == Delay { cycles, line }
}

test "any other .delay is a mistake, and so is a second" {
  figure = each("", "0", "0x0", "-1", "+1", "1,000", "5,", "1_000", "1 2", "1.5", "1e3", "0x", "r1")
  too_long = each("100000000000001", "0xffffffffffffffff", "18446744073709551617")
  for operand in [figure, too_long] {
    expect complaint(".delay {operand}")
      == ".delay takes one number, from 1 to 100,000,000,000,000, with no commas"
  }

  expect parse(".delay 5\n.start\nnop\n.delay 5\n.end\nret") fails SyntaxError {
    line: 3,
    message: "there's already a .delay",
  }
}

test ".delay may be a time" {
  listing = parse(".start\nnop\na: .DELAY  0.7US\tAT  10mhz ; at 1Hz\n.end\nret")
  expect listing.delay == Delay { cycles: 7, line: 2, time: "0.7US at 10mhz" }
}

test "a wrong time is a mistake, and so is a second .delay of either kind" {
  wrong = each("25us", "25 at 10", "0us at 10MHz", "1,000us at 1MHz", "1s at 1Hz,", "1s, at 1Hz")
  expect complaint(".delay {wrong}")
    == ".delay takes a time and a rate as in '25us at 10MHz', each above 0 and with at most nine digits"
  (first, second) = (each("5", "5s at 1Hz"), each("5", "5s at 1Hz"))
  expect parse(".delay {first}\n.start\nnop\n.delay {second}\n.end\nret") fails SyntaxError {
    line: 3,
    message: "there's already a .delay",
  }
}

test "wrong cycles aren't taken for a time" {
  expect complaint(".delay {each("5 cycles", "5cycles", "flat", "5 ticks")}")
    == ".delay takes one number, from 1 to 100,000,000,000,000, with no commas"
}

type Outcome = accepted(Listing) | refused(SyntaxError)

fn outcome_of(source: Str) -> Outcome {
  listing = parse(source) catch e { return :refused(e) }
  :accepted(listing)
}

test "a carriage return anywhere is refused by its line, unless it makes a CR LF" {
  lines = [".start", "a: nop ; wait", "", "  ; note", each("jz a", "mistake"), ".end", "ret"]
  text = lines.join(each("\n", "\r\n")) + each("", "\n")
  for at in 0..=text.size {
    (before, after) = (text[..at], text[at..])
    changed = "{before}\r{after}"
    if after.starts_with("\n") and not before.ends_with("\r") {
      expect outcome_of(changed) == outcome_of(text)
    } else {
      expect outcome_of(changed) is :refused(e)
        and e.line == before.count("\n")
        and e.message.contains("carriage return")
    }
  }
}

test "a file needs two marks, and can't run off its end" {
  expect file_complaint("") == "there's no .start mark"
  expect file_complaint(".start\nret") == "there's no .end mark"
  expect file_complaint(".start\nret\n.end") == "a mark has no instruction after it"
  expect file_complaint(".start\n.end\nret") == ".start and .end mark the same instruction"
  expect file_complaint(".start\na: nop\n.end\njz a") == "the last instruction has to be ret or jmp"
}

test "the code has to fit in 64 KiB" {
  expect file_complaint(".start\n{"mul r0, r0\n".repeat(32_767)}.end\nnop\nret") == "accepted"
  expect file_complaint(".start\n{"mul r0, r0\n".repeat(32_768)}.end\nret")
    == "the code takes 65537 bytes, and only 65536 fit"
}

test "any line is read or refused, without a panic" (line: Text) { _ = complaint(line) }
