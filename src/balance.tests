import random
import ./emulator
import ./helpers { heading, source }
import ./model
import ./samples { BlockSize }

fn balanced(lines: Str) -> Balanced { balance(assembly.parse(source(lines))) }

// Balances the text with a `.delay` of that many cycles.
pub fn held(text: Str, cycles: Int) -> Balanced {
  balance(assembly.parse(".delay {cycles}\n{text}"))
}

// Balances the text with a `.delay` that's `extra` cycles more than it would take without one.
fn held_above_usual(text: Str, extra: Int) -> Balanced {
  held(text, balance(assembly.parse(text)).delay + extra)
}

// Returns the balanced code in the form that the tests write it, without its first line or the
// `.delay` that `cycles` adds.
pub fn code_of(lines: Str, cycles: Int? = none) -> Text {
  result = if cycles is some(asked) { held(source(lines), asked) } else { balanced(lines) }
  result.code.text.lines()[1..]
    .filter(line => cycles is none or not line.starts_with(".delay"))
    .map(line => line.trim_suffix("; padding").trim())
    .join(" | ")
}

// Makes a program of `bytes` in all, from a region of `region_bytes` and code after its end mark.
fn filled(region: Str, region_bytes: Int, bytes: Int) -> Text {
  left = bytes - region_bytes - 1
  "{region} | .end | a: {"mul r0, r0 | ".repeat(left / 2)}{"nop | ".repeat(left % 2)}ret"
}

// Returns a region with one route, which takes that many cycles.
fn lasting(cycles: Int) -> Text {
  var lines = ".start"
  for at, instruction in delay.generate(cycles, places.empty().complement()) {
    label = if instruction is :jump(_, head) { "l{head}" } else { "" }
    lines.add(" | l{at}: {assembly.format(instruction, label)}")
  }

  "{lines} | .end | ret"
}

// Runs the text before and after balancing, on an emulator that shares no code with the pass.
fn check_runs(text: Str) {
  result = balance(assembly.parse(text))
  emulator.check_alike(text, result.code.text, result.delay)
}

// Returns a line without the label that it jumps to, if it's a jump.
fn without_target(line: Str) -> Text {
  statement = line.cut(';').0.trim_end()
  words = statement.cut_last(':').1 else statement
  is_jump = words.words().first() is some(name) and name.lower_ascii().has('j')
  if not is_jump { return "{line}" }
  label = words.words().list().last() else panic("it has a first word")
  "{statement.trim_suffix(label)}{line[statement.size..]}"
}

fn check_same_again(once: Balanced) {
  twice = balance(assembly.parse(once.code.text))
  expect twice.code.text == once.code.text
  expect twice.before == once.before and twice.added_bytes == once.added_bytes
  expect twice.spare_cycles == once.spare_cycles
}

// Every route takes the reported delay

test "every route takes the reported delay" (seed: u64, size: BlockSize) {
  result = balance(assembly.parse(samples.firmware(seed, size)))
  expect model.route_lengths(assembly.parse(result.code.text).program).keys() == [result.delay]
}

test "the spread before is that of the real routes" (seed: u64, size: BlockSize) {
  listing = assembly.parse(samples.firmware(seed, size))
  lengths = model.route_lengths(listing.program).keys()
  before = balance(listing).before
  expect lengths.min() == before.quickest and lengths.max() == before.slowest
}

test "a wait that's too short for a jump lengthens the delay" {
  result = balanced(".start | jz a | tst r0 | .end | a: ret")
  expect result.before.slowest == 4 and result.delay == 6
}

// `balance` panics if what it made fails the proved checks.
test "any tangle of jumps is balanced or refused" {
  var padded = 0
  for seed in u64(0)..3000 {
    result = balance(assembly.parse(samples.tangle(seed))) catch Refusal(_) { continue }
    if result.added_bytes > 0 { padded += 1 }
  }

  expect padded > 200
}

test "the first line gives the delay, however long, in place of an old one" {
  (cycles, figure) = each(
    (1, "1 cycle"),
    (999, "999 cycles"),
    (1001, "1,001 cycles"),
    (4_294_967_297, "4,294,967,297 cycles"),
    (100_000_000_000_000, "100,000,000,000,000 cycles"),
  )
  old_line = each("", "{heading} 7 cycles | ")
  expect balanced("{old_line}{lasting(cycles)}").code.text
    == source("{heading} {figure} | {lasting(cycles)}")
}

test "an old delay line is dropped wherever it is, and a comment with its words is kept" {
  own = "  {heading} 9 cycles on rev A"
  lines = "; Board rev B | {heading} 4 cycles | .start |  nop |  in r0, 1 | {heading} 1 cycle"
  kept = "; Board rev B | .start |  nop |  in r0, 1 | {own} | .end |  ret"
  expect balanced("{lines} | {own} | .end |  ret").code.text
    == source("{heading} 5 cycles | {kept}")
}

test "old delay lines make no difference, and lines that are only like them stay" (
  seed: u64,
  size: BlockSize,
) {
  alike = [" {heading} 7 cycles", "\t{heading} 7", "nop {heading} 7", ";{heading} 7", "{heading}"]
  var rng = random.new(seed), plain = "", stale = ""
  for line in samples.firmware(seed, size).lines() + [""] {
    while rng.chance(0.2) { stale.add("{heading} {rng.below(999)} cycles\n") }
    if rng.chance(0.1) { stale.add("{heading} \r\n") }
    var own = "{line}\n"
    if line.ends_with(":") and rng.chance(0.3) { own.add("{alike[rng.below(alike.size)]}\n") }
    plain.add(own)
    stale.add(own)
  }

  code = balance(assembly.parse(stale)).code.text
  expect code == balance(assembly.parse(plain)).code.text
  expect code.lines()[1..].filter(line => line.contains(heading))
    == plain.lines().filter(line => line.contains(heading))
}

test "a delay that's given as a time gets the same padding as in cycles, and keeps it" (
  seed: u64,
  size: BlockSize,
  more: u16,
) {
  text = samples.firmware(seed, size)
  in_cycles = held_above_usual(text, more)
  time = "{in_cycles.delay * 125}ns at 8MHz"
  expected =
    in_cycles.code.text.replace("\n.delay {in_cycles.delay}\n", " ({time})\n.delay {time}\n")
  as_time = balance(assembly.parse(".delay {time}\n{text}"))
  expect as_time == Balanced { ..in_cycles, code: Rewritten { ..in_cycles.code, text: expected } }
  check_same_again(as_time)
}

// The code does what it did

test "balanced firmware does what it did before" (seed: u64, size: BlockSize) {
  text = samples.firmware(seed, size)
  check_runs(text)
  check_runs(samples.restyled(text, seed))
}

test "padding spares a flag that's read later, when all else is free" {
  use = each("jz b", "jnz b", "jc b", "jnc b", "adc r2, 0", "sbc r2, 0", "dec r2 | jc b")
  choice = "djnz r0, a | jmp c | a: {"swap r3 | ".repeat(each(1..8))}c:"
  before = ".scratch r1, z, c | in r0, 0 | and r0, 1 | in r4, 0 | sub r4, {each(0, 1)}"
  check_runs(source("{before} | .start | {choice} | .end | {use} | out 0, r2 | b: ret"))
}

test "padding spares what only a false pulse, or the pulse after it, reads" {
  use = "out 5, r1 | mov r1, 0 | jc c | out 6, r0 | c:"
  (noise, wait, next) = each((use, "nop", "nop"), ("nop", use, "nop"), ("nop", "nop", use))
  choice = "jz a | {"swap r3 | ".repeat(each(1..8))}a: in r0, 0 | tst r0 | jz b"
  region = "in r0, 0 | {next} | in r1, 1 | shr r1 | {choice}"
  check_runs(
    source(".scratch r1, z, c | w: {wait} | .start | {region} | .end | ret | b: {noise} | jmp w")
  )
}

// The user's lines are kept

test "a quick route that falls in is padded where it is" {
  expect code_of(".start | jz a ; why | .end | a: ret")
    == ".start | jz a ; why | nop | .end | a: ret"
}

test "only a jump's label changes, and new labels avoid the user's" {
  expect code_of(".start | pad1:\tdjnz r1,a  ; a | swap r0 | nop | .end | a: ret")
    == ".start | pad1:\tdjnz r1,pad2  ; a | swap r0 | nop | .end | a: ret | pad2: | jmp a"
}

test "new labels skip all that are taken" {
  lines = ".start | pad1: pad2: pad4: jz a | swap r0 | jc a | mul r0, r0 | .end | a: ret"
  expect balanced(lines).code.text.lines().filter(line => line.ends_with(":")).sorted()
    == ["pad3:", "pad5:"]
}

test "the user's lines are kept in order" (seed: u64, size: BlockSize) {
  plain = samples.firmware(seed, size)
  for text in [plain, samples.restyled(plain, seed)] {
    code = balance(assembly.parse(text)).code.text
    expect not code.has('\r')
    kept = code.lines()[1..]
      .filter(line => not line.starts_with("pad") and not line.ends_with("; padding"))
    expect kept.map(line => without_target(line)) == text.lines().map(line => without_target(line))
    for index, line in text.lines() { expect kept[index] == line or kept[index].contains("pad") }
  }
}

// Padding takes few bytes

test "the added bytes are those that were reported" (seed: u64, size: BlockSize) {
  listing = assembly.parse(samples.firmware(seed, size))
  result = balance(listing)
  padded = assembly.parse(result.code.text).program
  expect padded.bytes() == listing.program.bytes() + result.added_bytes
}

test "a long wait becomes a loop if a register is spare" {
  slow = ".start | jz a | mov r1, 100 | b: djnz r1, b | .end | a: ret"

  // The wait is 300 cycles: 3 bytes for the jump, and 6 for 74 laps of a loop around a nop.
  expect balanced(".scratch r1 | {slow}").added_bytes == 9
  expect balanced(slow).added_bytes == 152
}

test "a wait moves to where a register is spare" {
  slow = "a: mov r1, 100 | b: djnz r1, b"
  padding = "mov r1, 74 | pad1: | nop | djnz r1, pad1"  // The routes take 7 and 304 cycles.
  expect code_of(".start | jz a | mov r1, 7 | jmp c | {slow} | .end | c: ret")
    == ".start | jz a | {padding} | mov r1, 7 | jmp c | {slow} | .end | c: ret"
}

test "a spare register is found at the far end of a long run" {
  quick = "mov r1, 7 | {"nop | ".repeat(500)}jmp c"
  slow = "mov r1, 200 | b: nop | nop | djnz r1, b"
  expect balanced(".start | jz a | {quick} | a: {slow} | .end | c: ret").added_bytes <= 7
}

test "a wait that two routes share is split, if each has a spare register" {
  one = "one: out 4, r1 | mov r1, 0 | jmp done"
  two = "two: out 4, r2 | mov r2, 0 | jmp done"

  // One loop on each route takes about 6 bytes for 600 cycles, and 392 for 197,000.
  (slow, bytes) = each(
    ("mov r3, 200 | b: djnz r3, b", 12),
    ("mov r3, 0 | mov r4, 0 | b: djnz r3, b | djnz r4, b", 784),
  )
  result = balanced(".start | jz one | jc two | {slow} | .end | done: ret | {one} | {two}")
  expect result.added_bytes <= bytes
}

test "spare registers are found beyond many branches" {
  branches = List.filled_by(60, n => "jc a{n} | nop | a{n}:").join(" | ")
  quick = "mov r1, 7 | mov r2, 7 | {branches} | jmp c"
  slow = "mov r1, 0 | mov r2, 0 | b: djnz r1, b | djnz r2, b"
  expect balanced(".start | jz a | {quick} | a: {slow} | .end | c: ret").added_bytes <= 10
}

test "long waits cost no more than a delay loop on each quick route" (seed: u64) {
  sample = samples.lopsided(seed)
  expect balance(assembly.parse(sample.text)).added_bytes <= sample.bytes
}

test "a choice costs the same however many others follow it" {
  choice = ".scratch r1 | jz a | mul r0, r0 | inc r0 | jmp b | a: nop | b:"
  many = List.filled_by(200, n => choice.replace(" a", " a{n}").replace(" b", " b{n}")).join(" | ")
  expect balanced(".start | {many} | .end | ret").added_bytes
    == 200 * balanced(".start | {choice} | .end | ret").added_bytes
}

test "even the longest wait is split, if that's where registers are spare" {
  uses = List.filled_by(6, n => "out 0, r{n}") + List.filled_by(6, n => "mov r{n}, 0")
  quick = "{uses.join(" | ")} | jmp done"
  slow = lasting(99_000_000_000_000)
    .replace(".start", ".start | jz one | jc two")
    .replace("| ret", "| done: ret")
  expect balanced("{slow} | one: {quick} | two: {quick}").added_bytes <= 2 * 40
}

// The limits on bytes and cycles

test "padding that can't fit is refused" {
  expect balanced(
    ".start | jz a | mov r1, 0 | mov r2, 0 | b: djnz r1, b | djnz r2, b | .end | a: ret"
  ) fails Refusal { reason: :no_room, at: 5 }
}

test "padding may fill the 64 KiB to the last byte, and no further" {
  // The first needs a nop, and the second needs 3 bytes of delay and a jump back.
  (region, bytes, padding) = each((".start | jz a", 3, 1), (".start | jz a | mul r0, r1", 5, 6))
  full = balanced(filled(region, bytes, 65_536 - padding))
  expect full.added_bytes == padding and assembly.parse(full.code.text).program.bytes() == 65_536
  expect balanced(filled(region, bytes, 65_537 - padding)) fails Refusal { reason: :no_room, .. }
}

test "a route may take 10^14 cycles, and no more" {
  expect balanced(lasting(100_000_000_000_000)).delay == 100_000_000_000_000
  expect balanced(lasting(100_000_000_000_001)) fails Refusal { reason: :too_slow, .. }
}

// Balancing again

test "balancing again changes nothing" (seed: u64, size: BlockSize) {
  once = balance(assembly.parse(samples.firmware(seed, size)))
  twice = balance(assembly.parse(once.code.text))
  expect twice.code.text == once.code.text and twice.added_bytes == 0
}

test "with .delay, balancing again gives the same text" (seed: u64, size: BlockSize, more: u16) {
  plain = samples.firmware(seed, size)
  for text in [plain, samples.restyled(plain, seed)] {
    check_same_again(held_above_usual(text, 0))
    check_same_again(held_above_usual(text, more))
  }
}

test "the delay that code got without .delay can be kept" (seed: u64, size: BlockSize) {
  once = balance(assembly.parse(samples.firmware(seed, size)))
  kept = balance(assembly.parse("{once.code.text}.delay {once.delay}\n"))
  expect kept.before == once.before and kept.added_bytes == once.added_bytes
}

test "edited firmware is refused, or keeps its delay and does what it did" {
  set_time_limit(120s)
  var accepted = 0, refused = 0
  for seed in u64(0)..1500 {
    once = held_above_usual(samples.firmware(seed, 6), 900)
    text = samples.edited(once.code.text, seed)
    listing = assembly.parse(text) catch _ { continue }
    if listing.delay is none { continue }
    twice = balance(listing) catch e {
      if e is Refusal(refusal) and refusal.reason.message.contains("old padding") {
        expect listing.padding.has(refusal.at)
        refused += 1
      }

      continue
    }

    // An edit can make the wait spin forever.
    emulator.check_alike(text, twice.code.text, once.delay, max_steps: 200)
    check_same_again(twice)
    accepted += 1
  }

  expect accepted > 500 and refused > 100
}

// `balance` panics if taking the padding out fails the proved checks.
test "an edited tangle is balanced or refused" {
  var accepted = 0
  for seed in u64(0)..6000 {
    once = held_above_usual(samples.tangle(seed), Int(seed % 40)) catch _ { continue }
    check_same_again(once)
    listing = assembly.parse(samples.edited(once.code.text, seed)) catch _ { continue }
    if listing.delay is none { continue }
    check_same_again(balance(listing) catch _ { continue })
    accepted += 1
  }

  expect accepted > 200
}

// The longer example

test "examples/pulse.s is balanced at 253 cycles with 9 bytes" {
  result = balance(assembly.parse(samples.pulse()))
  expect result.before == Spread { quickest: 12, slowest: 221 }
  expect result.delay == 253 and result.added_bytes == 9
  expect model.route_lengths(assembly.parse(result.code.text).program).keys() == [253]
}

test "examples/pulse.s is held at 1,000 cycles with 15 bytes" {
  text = samples.pulse()
  result = balance(assembly.parse("{text}.delay 1000"))
  expect result.added_bytes == 15 and result.spare_cycles == 747
}
