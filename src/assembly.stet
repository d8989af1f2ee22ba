// Reads and writes assembly language. README.md has the syntax.
import ./padding_syntax
import ./places { Places }
import ./processor { Binary, Condition, Instruction, Place, Register, Source, Space, Unary }
import ./processor { carry_flag, code_space, zero_flag }
import ./program { Program }
import ./timed_delay
import ./timeline { max_cycles }

// A program, with the text that it came from.
pub data Listing {
  program: Program,
  lines: List<Text>,
  line_of: List<Size>,  // Each instruction's index in `lines`.
  labels: Map<Text, Size>,
  delay: Delay?,
  padding: Set<Size>,  // The instructions whose lines look like padding.
}

// What a `.delay` directive asks for, and its index in the lines. If it was given as a time,
// `time` is how that was spelled, as in `25us at 10MHz`.
pub data Delay { cycles: Int, line: Size, time: Text? = none } where 1 <= cycles <= max_cycles

// `line` is an index, and is none if the fault is with the whole file.
pub data SyntaxError { line: Size?, message: Text }

// A fault in the line that's being read.
type Mistake { message: Text }

table Branch | mnemonic: Str | condition: Condition {
  always     | "jmp"         | :always
  zero       | "jz"          | :if_set(zero_flag)
  not_zero   | "jnz"         | :if_clear(zero_flag)
  carry      | "jc"          | :if_set(carry_flag)
  no_carry   | "jnc"         | :if_clear(carry_flag)
}

const name_bytes = ascii_set_where(c => c is 'a'..='z' | 'A'..='Z' | '0'..='9' | '_')

// What the first pass finds: everything but the instructions' meanings, which need all the labels.
type Outline {
  statements: List<Text> = [],
  line_of: List<Size> = [],
  labels: Map<Text, Size> = Map(),
  start: Size? = none,
  end: Size? = none,
  scratch: Places = places.empty(),
  delay: Delay? = none,
  padding: Set<Size> = Set(),
}

// Old padding needs no room in a file that's to be balanced with `.delay`, since it's taken out.
pub fn parse(source: Str, is_to_balance: Bool = false) -> Listing {
  claim if succeeds and not (is_to_balance and result.delay is not none) {
    result.program.bytes() <= 65_536
  }

  // Editors disagree on whether a CR by itself ends a line, so it could hide an instruction.
  claim if succeeds {
    every at, byte in source.bytes {
      if byte == '\r' { source.get(at + 1) == '\n' }
    }
  }

  check_line_endings(source)
  lines: List<Text> = source.lines().map(line => "{line}")
  var outline = Outline {}
  for index, line in lines {
    outline.add_line(index, line) catch mistake {
      fail SyntaxError { line: index, message: mistake.message }
    }
  }

  var code = List<Instruction>()
  for at, statement in outline.statements {
    instruction = outline.parse_instruction(statement) catch mistake {
      fail SyntaxError { line: outline.line_of[at], message: mistake.message }
    }

    code.push(instruction)
  }

  program = outline.program(code, is_to_balance) catch mistake {
    fail SyntaxError { line: none, message: mistake.message }
  }

  Listing {
    program,
    lines,
    line_of: outline.line_of,
    labels: outline.labels,
    delay: outline.delay,
    padding: outline.padding,
  }
}

fn check_line_endings(source: [u8]) {
  for at, byte in source {
    if byte == '\r' and source.get(at + 1) != '\n' {
      line = source[..at].count(earlier => earlier == '\n')
      fail SyntaxError { line, message: "a carriage return has no line feed after it" }
    }
  }
}

fn Outline.add_line(edit self, index: Size, line: Str) {
  (code, comment) = line.cut(';')
  var statement = code.trim()
  while statement.cut(':') is (label, some(rest)) {
    @add_label(label.trim())
    statement = rest.trim()
  }

  if statement.starts_with(".") {
    @add_directive(index, statement)
  } else if not statement.is_empty() {
    if padding_syntax.is_padding(code, comment) { @padding.add(@statements.size) }
    @statements.push(statement)
    @line_of.push(index)
  }
}

fn Outline.add_label(edit self, label: Str) {
  if label.is_empty() or label[0].is_digit() or label.skip(0, name_bytes) < label.size {
    fail Mistake { message: "'{label}' can't be a label" }
  }

  if @labels.has(label) {
    fail Mistake { message: "the label '{label}' is defined twice" }
  }

  @labels[label] = @statements.size
}

fn Outline.add_directive(edit self, index: Size, statement: Str) {
  (name, operands) = split_statement(statement)
  match name {
    ".start" | ".end" => {
      if not operands.is_empty() { fail Mistake { message: "{name} goes on a line of its own" } }
      edit mark = if name == ".start" { @start } else { @end }
      if mark is not none { fail Mistake { message: "there's already a {name}" } }
      mark = @statements.size
    }
    ".scratch" => for operand in operands { @scratch.add(parse_place(operand)) }
    ".delay" => {
      if @delay is not none { fail Mistake { message: "there's already a .delay" } }
      @delay = parse_delay(operands, index)
    }
    else => fail Mistake { message: "unknown directive '{name}'" }
  }
}

fn Outline.program(self, take code: List<Instruction>, is_to_balance: Bool) -> Program {
  start = @start else fail Mistake { message: "there's no .start mark" }
  end = @end else fail Mistake { message: "there's no .end mark" }
  if max(start, end) >= code.size {
    fail Mistake { message: "a mark has no instruction after it" }
  }

  if start == end {
    fail Mistake { message: ".start and .end mark the same instruction" }
  }

  if code[code.size - 1] is not :ret | :jump(:always, _) {
    fail Mistake { message: "the last instruction has to be ret or jmp" }
  }

  program = Program { code, start, end, scratch: @scratch }
  var bytes = program.bytes()
  if is_to_balance and @delay is not none {
    for at in @padding { bytes -= program.code[at].bytes() }
  }

  if bytes > code_space {
    fail Mistake { message: "the code takes {bytes} bytes, and only {code_space} fit" }
  }

  program
}

// Returns the first word in lower case, and the operands that follow it.
fn split_statement(statement: Str) -> (Text, List<Str>) {
  gap = statement.find_in(ascii_set(" \t")) else return (statement.lower_ascii(), [])
  (statement[..gap].lower_ascii(), statement[gap..].split(',').map(operand => operand.trim()))
}

fn Outline.parse_instruction(self, statement: Str) -> Instruction {
  (name, operands) = split_statement(statement)
  if Binary.all.first_where(operation => operation.mnemonic == name) is some(operation) {
    [register, source] = operands else fail usage(name, "REGISTER, VALUE")
    return :binary(operation, parse_register(register), parse_source(source))
  }

  if Unary.all.first_where(operation => operation.mnemonic == name) is some(operation) {
    [register] = operands else fail usage(name, "REGISTER")
    return :unary(operation, parse_register(register))
  }

  if Space.all.first_where(space => space.load_mnemonic == name) is some(space) {
    [register, address] = operands else fail usage(name, "REGISTER, ADDRESS")
    return :load(space, parse_register(register), parse_source(address))
  }

  if Space.all.first_where(space => space.store_mnemonic == name) is some(space) {
    [address, register] = operands else fail usage(name, "ADDRESS, REGISTER")
    return :store(space, parse_source(address), parse_register(register))
  }

  if Branch.all.first_where(branch => branch.mnemonic == name) is some(branch) {
    [label] = operands else fail usage(name, "LABEL")
    return :jump(branch.condition, @target(label))
  }

  match name {
    "djnz" => {
      [counter, label] = operands else fail usage(name, "REGISTER, LABEL")
      :jump(:count_down(parse_register(counter)), @target(label))
    }
    "xchg" => {
      [first, second] = operands else fail usage(name, "REGISTER, REGISTER")
      :exchange(parse_register(first), parse_register(second))
    }
    "nop" | "ret" if not operands.is_empty() => fail Mistake { message: "{name} takes no operands" }
    "nop" => :nop
    "ret" => :ret
    else => fail Mistake { message: "unknown instruction '{name}'" }
  }
}

fn usage(mnemonic: Str, operands: Str) -> Mistake {
  Mistake { message: "expected '{mnemonic} {operands}'" }
}

fn Outline.target(self, label: Str) -> Size {
  at = @labels.get(label) else fail Mistake { message: "unknown label '{label}'" }
  if at == @statements.size {
    fail Mistake { message: "'{label}' has no instruction after it" }
  }

  at
}

fn register_named(word: Str) -> Register? {
  ['r' | 'R', digit] = word.bytes else return none
  Register.of(try digit.to_digit(10))
}

fn parse_register(word: Str) -> Register {
  register_named(word) else fail Mistake { message: "expected r0 to r7, but found '{word}'" }
}

fn parse_place(word: Str) -> Place {
  if word is "z" | "Z" { return zero_flag }
  if word is "c" | "C" { return carry_flag }
  register_named(word)
    else fail Mistake { message: "expected r0 to r7, z or c, but found '{word}'" }
}

fn number_named(word: Str) -> Int? {
  if word.lower_ascii().strip_prefix("0x") is some(digits) { return digits.parse_digits(16) }
  word.parse_digits(10)
}

fn byte_named(word: Str) -> u8? { u8.of(try number_named(word)) }

fn parse_delay(operands: [Str], line: Size) -> Delay {
  if operands is [word] and number_named(word) is some(cycles) and 1 <= cycles <= max_cycles {
    return Delay { cycles, line }
  }

  if operands.any(operand => timed_delay.is_meant(operand)) {
    timed = timed_delay.parse(operands.join(",")) catch fault {
      fail Mistake { message: fault.message() }
    }

    return Delay { cycles: timed.cycles, line, time: timed.spelling }
  }

  fail Mistake {
    message: ".delay takes one number, from 1 to {max_cycles.with_commas()}, with no commas",
  }
}

fn parse_source(word: Str) -> Source {
  if register_named(word) is some(register) { return :register(register) }
  if byte_named(word) is some(byte) { return :constant(byte) }
  fail Mistake { message: "expected r0 to r7 or a number from 0 to 255, but found '{word}'" }
}

// Returns a name for each instruction that has any. It's the one that's written last.
pub fn names_of(labels: Map<Text, Size>) -> Map<Size, Text> {
  Map.of_pairs(labels.map((label, at) => (at, label)))
}

// Returns where the label is in a line that holds a jump. It's the last word before any comment.
fn target_span(line: Str) -> (Size, Size) {
  statement = line.cut(';').0.trim_end()
  gap = statement.bytes.find_last_where(byte => not name_bytes.has(byte))
    else panic("a jump has a mnemonic before its label")
  (gap + 1, statement.size)
}

pub fn target_of(jump_line: Str) -> Str {
  (from, to) = target_span(jump_line)
  jump_line[from..to]
}

pub fn with_target(jump_line: Str, label: Str) -> Text {
  (from, to) = target_span(jump_line)
  "{jump_line[..from]}{label}{jump_line[to..]}"
}

// Writes an instruction. If it's a jump, `label` is the name of its target.
pub fn format(instruction: Instruction, label: Str = "") -> Text {
  match instruction {
    :nop => "nop"
    :binary(operation, register, source) => "{operation.mnemonic} r{register}, {operand(source)}"
    :unary(operation, register) => "{operation.mnemonic} r{register}"
    :exchange(first, second) => "xchg r{first}, r{second}"
    :load(space, register, address) => "{space.load_mnemonic} r{register}, {operand(address)}"
    :store(space, address, register) => "{space.store_mnemonic} {operand(address)}, r{register}"
    :jump(:count_down(counter), _) => "djnz r{counter}, {label}"
    :jump(condition, _) => {
      branch = Branch.all.first_where(branch => branch.condition == condition)
        else panic("every flag has its branches")
      "{branch.mnemonic} {label}"
    }
    :ret => "ret"
  }
}

fn operand(source: Source) -> Text {
  match source {
    :register(register) => "r{register}"
    :constant(byte) => "{byte}"
  }
}
