// Runs assembly text as README.md describes it. It imports nothing from the program, so a slip in
// the parser or the processor can't be in here too. It expects text that has no mistakes.
import random

data Statement { name: Text, operands: List<Text>, is_padding: Bool }

pub data Routine {
  statements: List<Statement> = [],
  labels: Map<Text, Int> = Map(),
  start: Int = 0,
  end: Int = 0,
  scratch: List<Text> = [],
}

pub fn load(text: Str) -> Routine {
  var routine = Routine {}
  for line in text.lines() {
    pieces = line.cut(';').0.split(':').list()
    for label in pieces[..pieces.size - 1] {
      routine.labels[label.trim()] = routine.statements.size
    }

    words: List<Text> = pieces[pieces.size - 1].replace(",", " ").words().map(word => "{word}")
    name = (words.first() else continue).lower_ascii()
    match name {
      ".start" => routine.start = routine.statements.size
      ".end" => routine.end = routine.statements.size
      ".scratch" => routine.scratch.append(words[1..].map(word => word.lower_ascii()))
      ".delay" => {}
      else => {
        is_padding = pieces.size == 1 and line.cut(';').1 == " padding"
        routine.statements.push(Statement { name, operands: words[1..], is_padding })
      }
    }
  }

  routine
}

pub const place_names: List<Text> = ["r0", "r1", "r2", "r3", "r4", "r5", "r6", "r7", "z", "c"]

pub data Machine {
  values: Map<Text, Int>,  // By name. A flag is 0 or 1.
  at: Int = 0,
  cycles: Int = 0,
  accesses: List<Text> = [],  // Such as "in 3" or "st 16 255".
}

fn Machine.value(self, operand: Str) -> Int {
  word = operand.lower_ascii()
  if word.strip_prefix("0x") is some(hex) { return hex.parse_digits(16) else panic("bad hex") }
  word.to_int() else @values.get(word) else panic("no such register")
}

// Keeps the low byte of a result, and sets the flags that are named.
fn Machine.put(edit self, register: Str?, exact: Int, flags: Str) {
  byte = exact.floor_mod(256)
  if register is some(name) { @values[name.lower_ascii()] = byte }
  if flags.has('Z') { @values["z"] = Int(byte == 0) }
  if flags.has('C') { @values["c"] = Int(byte != exact) }
}

fn Machine.branch(edit self, routine: Routine, label: Str, is_taken: Bool) {
  if not is_taken { return }
  @at = routine.labels.get(label) else panic("no such label")
  @cycles += 1
}

// A jump takes one more if it's taken.
table cycles_of(name: Str) -> Int {
  "nop" or "inc" or "dec" or "shl" or "shr" => 1
  "swap" or "ld" or "st"                    => 3
  "xchg" or "in" or "out" or "ret"          => 4
  "mul"                                     => 9
  else                                      => 2
}

// Runs any instruction but `ret`. `answer` is the byte that it gets if it reads one.
pub fn Machine.step(edit self, routine: Routine, answer: Int) {
  statement = routine.statements[@at]
  (name, a, b) =
    (statement.name[..], statement.operands.get(0) else "", statement.operands.get(1) else "")
  @at += 1
  @cycles += cycles_of(name)
  match name {
    "nop" => {}
    "inc" => @put(a, @value(a) + 1, "Z")
    "dec" => @put(a, @value(a) - 1, "Z")
    "shl" => @put(a, @value(a) * 2, "ZC")
    "shr" => {
      @values["c"] = @value(a) % 2
      @put(a, @value(a) / 2, "Z")
    }
    "tst" => @put(none, @value(a), "Z")
    "swap" => @put(a, @value(a) % 16 * 16 + @value(a) / 16, "")
    "mov" => @put(a, @value(b), "")
    "add" => @put(a, @value(a) + @value(b), "ZC")
    "adc" => @put(a, @value(a) + @value(b) + @value("c"), "ZC")
    "sub" => @put(a, @value(a) - @value(b), "ZC")
    "sbc" => @put(a, @value(a) - @value(b) - @value("c"), "ZC")
    "cmp" => @put(none, @value(a) - @value(b), "ZC")
    "and" => @put(a, @value(a) & @value(b), "Z")
    "or" => @put(a, @value(a) | @value(b), "Z")
    "xor" => @put(a, @value(a) ^ @value(b), "Z")
    "mul" => @put(a, @value(a) * @value(b), "ZC")
    "xchg" => {
      first = @value(a)
      @put(a, @value(b), "")
      @put(b, first, "")
    }
    "ld" | "in" => {
      @accesses.push("{name} {@value(b)}")
      @put(a, answer, "")
    }
    "st" | "out" => @accesses.push("{name} {@value(a)} {@value(b)}")
    "jmp" => @branch(routine, a, true)
    "jz" => @branch(routine, a, @value("z") == 1)
    "jnz" => @branch(routine, a, @value("z") == 0)
    "jc" => @branch(routine, a, @value("c") == 1)
    "jnc" => @branch(routine, a, @value("c") == 0)
    "djnz" => {
      @put(a, @value(a) - 1, "")
      @branch(routine, b, @value(a) != 0)
    }
    else => panic("no such instruction")
  }
}

// What the world sees of a run, and the cycles from each latest start mark to the next end mark.
// `false_pulses` has the cycles from each other start mark to the next one, or to `ret`.
pub data Run {
  accesses: List<Text> = [],
  returned: List<Int> = [],
  delays: List<Int> = [],
  false_pulses: List<Int> = [],
}

// Runs until ret, the fifth end mark or the twentieth pulse. Each load gets a random byte. Code
// that may spin forever needs `max_steps`, which leaves out padding.
pub fn run(routine: Routine, seed: u64, max_steps: Int? = none) -> Run {
  var rng = random.new(seed), machine = Machine { values: Map() }
  for name in place_names {
    machine.values[name] = rng.below(2) * if name is "z" | "c" { 1 } else { rng.below(256) }
  }

  var seen = Run {}, started: Int? = none, pulses = 0, ends = 0, steps = 0
  while ends < 5 and pulses < 20 and steps != max_steps {
    if not routine.statements[machine.at].is_padding { steps += 1 }
    if machine.at == routine.start {
      if started is some(cycles) { seen.false_pulses.push(machine.cycles - cycles) }
      started = machine.cycles
      pulses += 1
    }

    if machine.at == routine.end {
      if started.take() is some(cycles) { seen.delays.push(machine.cycles - cycles) }
      ends += 1
    }

    name = routine.statements[machine.at].name[..]
    if name == "ret" {
      if started is some(cycles) { seen.false_pulses.push(machine.cycles - cycles) }
      for place in place_names {
        if not routine.scratch.has(place) { seen.returned.push(machine.value(place)) }
      }

      break
    }

    machine.step(routine, if name is "ld" | "in" { rng.below(2) * rng.below(256) } else { 0 })
  }

  seen.accesses = machine.accesses
  seen
}

// Checks that the padded text does what the original does, and always has that delay.
pub fn check_alike(original_text: Str, padded_text: Str, delay: Int, max_steps: Int? = none) {
  (original, padded) = (load(original_text), load(padded_text))
  for inputs in u64(0)..10 {
    (before, after) = (run(original, inputs, max_steps), run(padded, inputs, max_steps))
    expect after.accesses == before.accesses and after.returned == before.returned
    expect after.delays == before.delays.map(_ => delay)
  }
}
