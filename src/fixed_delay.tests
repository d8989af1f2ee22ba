import ./balance { code_of, held }
import ./delay { Means }
import ./emulator
import ./helpers { source }
import ./model
import ./refusal { Refusal }
import ./samples { BlockSize }
import ./timeline

fn shortest_of(text: Str) -> Int {
  _ = held(text, 1) catch TooShort(refusal) { return refusal.shortest }
  1
}

// Returns true if no route that jumps to a join needs a wait there of 1 or 2 cycles, and more than
// a route that falls in.
fn can_wait_at_joins(text: Str) -> Bool {
  program = assembly.parse(text).program
  found = region.find(program)
  slowest = timeline.build(program, found, timeline.slowest)
  found.incoming.all(edges => {
    falling = edges.first_where(edge => not edge.is_taken) else return true
    edges.all(edge => not slowest.wait(program, falling) < slowest.wait(program, edge) < 3)
  })
}

// Returns the shortest delay, having checked the rules on it.
fn checked_shortest(text: Str) -> Int {
  usual = balance.balance(assembly.parse(text))
  shortest = shortest_of(text)
  expect usual.before.slowest <= shortest <= usual.delay
  if can_wait_at_joins(text) { expect shortest == usual.before.slowest }
  if shortest > 1 {
    expect held(text, shortest - 1) fails TooShort {
      asked: Delay { cycles: shortest - 1, line: 0, time: none },
      shortest,
    }
  }

  shortest
}

// Returns how long each pulse that doesn't reach the end mark keeps the firmware busy, in some
// runs.
fn false_pulses(text: Str) -> List<Int> {
  routine = emulator.load(text)
  List
    .filled_by(8, seed => emulator.run(routine, u64(seed), max_steps: 200).false_pulses)
    .flat_map(cycles => cycles)
}

// Leaves that many registers spare for a moment.
fn spare_for_a_moment(count: Int) -> Text {
  (List.filled_by(count, n => "out 0, r{n}") + List.filled_by(count, n => "mov r{n}, 0")).join(
    " | "
  )
}

// Returns the bytes of one delay that makes a route of these lines take `cycles`.
fn by_hand(route: Str, cycles: Int, registers: Int) -> Int {
  var prices = Prices.new()
  wait = cycles - shortest_of(source(".start | {route} | .end | b: ret"))
  prices.bytes(wait, Means { registers, has_zero: false, has_carry: false })
}

const long_delays = [(2000, 1), (1_000_003, 3), (100_000_000_000_000, 7)]

// Every delay from the shortest up is met, if it fits

test "routes that were already equal are lengthened" {
  expect code_of(".start | nop | .end | ret", 1) == ".start | nop | .end | ret"
  expect code_of(".start | nop | .end | ret", 2) == ".start | nop | nop | .end | ret"
}

test "meeting the delay wins over saving bytes" {
  quick = "xchg r1, r0 | jz done | mov r0, 5 | out 199, r4"
  region = "mov r1, 2 | djnz r0, late | {quick} | late: shr r6 | mov r1, 1"
  text = source(".scratch r1, r2, r4, r5 | .start | {region} | .end | done: ret")
  expect balance.balance(assembly.parse(text)).delay > 19
  expect held(text, 19).spare_cycles == 0
}

test "firmware takes any delay from the shortest up, and does what it did" (
  seed: u64,
  size: BlockSize,
  more: u8,
) {
  text = samples.firmware(seed, size)
  shortest = checked_shortest(text)
  for spare in [0, 1, 2, Int(more)] {
    result = held(text, shortest + spare)
    padded = assembly.parse(result.code.text).program
    expect result.spare_cycles == spare
    expect model.route_lengths(padded).keys() == [shortest + spare]
    expect padded.bytes() == assembly.parse(text).program.bytes() + result.added_bytes
    emulator.check_alike(text, result.code.text, shortest + spare)
  }
}

// `balance` panics if what it made fails the proved checks.
test "a tangle that can be balanced takes any delay from the shortest up" {
  var accepted = 0
  for seed in u64(0)..3000 {
    text = samples.tangle(seed)
    _ = balance.balance(assembly.parse(text)) catch _ { continue }
    shortest = checked_shortest(text)
    for spare in [0, 1, 2, 3, 1000] { expect held(text, shortest + spare).spare_cycles == spare }
    accepted += 1
  }

  expect accepted > 400
}

test "a delay whose padding can't fit is refused" {
  // Nothing is spare, so each 2 cycles take a byte.
  text = source(".start | nop | .end | ret")
  expect held(text, 1 + 2 * 65_532 + 2).added_bytes == 65_534
  expect held(text, each(1 + 2 * 65_532 + 3, 100_000_000_000_000)) fails Refusal {
    reason: :no_room,
    ..,
  }
}

// Untimed code that falls into padding

test "untimed code runs padding that it falls into, if a wait is too short for a jump" {
  lines = "jc quick | .start | jmp stamp | quick: inc r1 | .end | stamp: ret"
  expect code_of(lines, 4)
    == "jc quick | .start | jmp pad1 | quick: inc r1 | pad1: | nop | .end | stamp: ret"
  expect code_of(lines, 6)
    == "jc quick | .start | jmp pad1 | quick: inc r1 | .end | stamp: ret | pad1: | jmp stamp"
}

test "padding may come before the first instruction" {
  expect code_of("a: .end | in r0, 0 | .start | jmp a", 4)
    == "pad1: | nop | a: .end | in r0, 0 | .start | jmp pad1"
}

test "untimed code jumps over the padding in front of a loop, if it brings another count" {
  // The routes get to the loop after 3 and 5 cycles, and it takes 11.
  (outside, bytes) = each(("nop", 2), ("mov r1, 4", 2), ("mov r1, 5", 5), ("in r1, 0", 5))
  region = "jz lap | jmp lap | other: {outside} | lap: djnz r1, lap"
  text = source("mov r1, 4 | jc other | .start | {region} | .end | ret")
  expect shortest_of(text) == 16 and held(text, 16).added_bytes == bytes
  for cycles in 16..21 {
    code = held(text, cycles).code.text
    emulator.check_alike(text, code, cycles)
    expect balance.balance(assembly.parse(code)).code.text == code
  }
}

test "the caller jumps over the padding in front of a loop at the first instruction" {
  tail = ".end | nop | .start | mov r1, 4"
  expect code_of("a: djnz r1, a | {tail} | jz a | jmp a", 18)
    == "jmp a | pad1: | nop | nop | a: djnz r1, a | {tail} | jz pad1 | jmp a"
}

// `.scratch` and the shortest delay

test "adding .scratch to a file that has none never raises the shortest delay" {
  set_time_limit(120s)
  for seed in u64(0)..3000 {
    sample = if seed % 10 == 0 { samples.firmware(seed, 8) } else { samples.knot(seed) }
    bare = sample.lines().filter(line => not line.starts_with(".scratch")).join("\n")
    before = shortest_of(bare)
    for scratch in ["z", "r7", "r7, z, c", "r0, r1, r2, r3, r4, r5, r6, r7, z, c"] {
      text = ".scratch {scratch}\n{bare}"
      expect shortest_of(text) <= before
      expect held(text, before).delay == before
    }
  }
}

test "spare registers are still used, when the shortest delay is the one without them" {
  lap = "lap: jz slow | jc skip | jnc done | skip: jmp done | slow: mul r1, 3 | done: djnz r2, lap"
  long = "long: mov r3, 0 | mov r4, 0 | a: djnz r3, a | djnz r4, a"

  // With no `.scratch`, the long wait goes where r1 is spare, and takes some 390 bytes.
  quick = "mov r1, 0 | out r6, r7 | jmp b"
  bare = source("mov r2, 200 | .start | jz long | {quick} | {long} | b: {lap} | .end | ret")
  expect held(".scratch r6, r7, z, c\n{bare}", shortest_of(bare)).added_bytes < 40
}

test "a delay is met even if only the schedule without .scratch is within 10^14 cycles" {
  loads = "mov r0, 6 | a: mov r2, 0 | b: mov r3, 0 | c: mov r4, 0 | d: mov r5, 0 | e: mov r6, 0"
  lap = "lap: jz slow | jc skip | jnc done | skip: jmp done | slow: mul r1, 3 | done: djnz r6, lap"
  jumps = "djnz r5, e | djnz r4, d | djnz r3, c | djnz r2, b | djnz r0, a"
  text = source(".scratch r7, z, c | .start | {loads} | {lap} | {jumps} | .end | ret")
  expect balance.balance(assembly.parse(text)) fails Refusal { reason: :too_slow, .. }
  expect held(text, 99_059_529_947_161).spare_cycles == 0
}

// Routes that leave

test "a route that leaves runs none of the cycles that .delay adds" {
  set_time_limit(120s)
  var leaving = 0
  for seed in u64(0)..3000 {
    text = if seed % 5 == 0 { samples.firmware(seed, 8) } else { samples.tangle(seed) }
    usual = balance.balance(assembly.parse(text)) catch _ { continue }
    if usual.exits.is_empty() { continue }

    shortest = shortest_of(text)
    quickest = false_pulses(held(text, shortest).code.text)
    if usual.before.is_even() { expect quickest == false_pulses(text) }
    for cycles in [shortest + 1, shortest + 2, usual.delay, usual.delay + 1, usual.delay + 300] {
      taken = false_pulses(held(text, cycles).code.text)
      if cycles == usual.delay {
        expect taken == false_pulses(usual.code.text)
        continue
      }

      expect taken.size == quickest.size
      for index, took in taken { expect took <= quickest[index] }
    }

    if not quickest.is_empty() { leaving += 1 }
  }

  expect leaving > 200
}

test "a delay is refused if it only fits in front of a way out" {
  (spare, way_out) = (spare_for_a_moment(3), each("jc gone", "jc wait"))
  (early, late) = each(
    ("{spare} | {way_out}", "{way_out} | {spare}"),
    ("a: {way_out} | {spare} | djnz r7, a", "{way_out} | a: {spare} | djnz r7, a"),
    (
      "b: {way_out} | mov r7, 2 | a: {spare} | djnz r7, a | djnz r6, b",
      "{way_out} | b: nop | mov r7, 2 | a: {spare} | djnz r7, a | djnz r6, b",
    ),
  )
  head = "wait: out r6, r7 | mov r6, 2 | mov r7, 2 | .start | nop"
  expect held(source("{head} | {early} | .end | ret | gone: ret"), 1_000_000) fails Refusal {
    reason: :no_room,
    ..,
  }

  expect held(source("{head} | {late} | .end | ret | gone: ret"), 1_000_000).added_bytes < 30
}

test "a route that can't leave waits where it has spare registers, beside one that can" {
  spare = spare_for_a_moment(3)
  leaving = "{spare} | jc gone | {spare} | jmp b"
  text = source(".start | jz a | {leaving} | a: {spare} | nop | .end | b: ret | gone: ret")
  result = held(text, 1_000_000)
  expect result.added_bytes < 50 and false_pulses(result.code.text) == false_pulses(text)
}

test "padding that evens out the routes may come before a way out" {
  expect code_of(".start | jz a | a: jc gone | .end | ret | gone: ret", 7)
    == ".start | jz a | nop | a: jc gone | nop | nop | .end | ret | gone: ret"
}

// Where a long wait goes

test "a long wait goes where a register is spare" {
  expect code_of(".start | nop | mov r1, 7 | in r0, 1 | .end | ret", 776)
    == ".start | nop | mov r1, 0 | pad1: | djnz r1, pad1 | mov r1, 7 | in r0, 1 | .end | ret"
}

test "a long wait costs no more than one delay, however far off the spare registers are" {
  (cycles, registers) = each(long_delays)
  (before, after) = each((0, 0), (0, 300), (300, 0), (300, 300))
  first = List.filled_by(before, n => "jc a{n} | nop | a{n}: ").join("")
  last = List.filled_by(after, n => "jc b{n} | nop | b{n}: ").join("")
  route = "{first}{spare_for_a_moment(registers)} | {last}nop"
  expect held(source(".start | {route} | .end | ret"), cycles).added_bytes
    <= by_hand(route, cycles, registers)
}

test "a long wait is split, if each route has spare registers of its own" {
  (cycles, registers) = each(long_delays)
  spare = spare_for_a_moment(registers)
  one = "{spare} | {"nop | ".repeat(each(0..6))}jmp b"
  expect held(source(".start | jz a | {one} | a: {spare} | .end | b: ret"), cycles).added_bytes
    <= by_hand("tst r0 | {one}", cycles, registers)
      + by_hand("swap r0 | {spare}", cycles, registers)
}

test "long waits cost little at the shortest delay too" (seed: u64) {
  sample = samples.lopsided(seed)
  expect held(sample.text, shortest_of(sample.text)).added_bytes <= sample.bytes
}

test "a long wait goes inside a loop, if that's where registers are spare" {
  body = spare_for_a_moment(3)
  region = each(
    "a: {body} | djnz r7, a",
    "a: {body} | djnz r7, a | djnz r6, a",
    "a: {body} | djnz r7, a | mov r7, 3 | djnz r6, a",
    "b: out 0, r7 | mov r7, 5 | a: {body} | djnz r7, a | djnz r6, b",
    "b: {body} | mov r7, 2 | a: djnz r7, a | djnz r6, b",
  )
  count = each(1, 2, 7)
  text = source("mov r6, {count} | mov r7, {count} | .start | nop | {region} | .end | ret")

  // What doesn't divide by the laps waits outside, where 2 cycles take a byte.
  expect held(text, 123_456_789).added_bytes <= 40 + 7 * 256 / 2
}

test "a loop's laps multiply a short wait" {
  expect code_of("mov r1, 200 | .start | nop | a: nop | djnz r1, a | .end | ret", 1001)
    == "mov r1, 200 | .start | nop | nop | a: nop | nop | djnz r1, a | .end | ret"
}

test "a loop that some routes skip gets none of the wait" {
  text =
    source(".start | mov r1, 9 | jz b | a: {spare_for_a_moment(1)} | djnz r1, a | .end | b: ret")
  expect model.route_lengths(assembly.parse(held(text, 2000).code.text).program).keys() == [2000]
}

test "a wait stays out of a loop if it would make a lap too long" {
  // A second lap of the outer loop would run the inner one 256 times.
  inner = "a: {spare_for_a_moment(6)} | djnz r7, a | djnz r6, a"
  text = source("mov r6, 1 | mov r7, 1 | .start | {spare_for_a_moment(4)} | {inner} | .end | ret")
  expect held(text, 1_000_000_000_000).added_bytes < 200
}
