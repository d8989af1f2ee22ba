// Makes random firmware that has a constant delay to be found: branches in any shape, counted
// loops, blocks out of line, and routes that give up or go back to wait.
import random { Rng }

// The text of the longer example.
pub fn pulse() -> Str { pulse_bytes.utf8() else panic("the example is text") }

const pulse_bytes: [u8] = embed "../examples/pulse.s"

// The sizes that generated tests ask `firmware` for.
pub type BlockSize = Int where 0 <= it <= 16

type Author {
  rng: Rng,
  has_false_pulses: Bool = false,
  lines: List<Text> = [],
  out_of_line: List<Text> = [],
  labels: Int = 0,
}

// The instructions compute in r0 to r4, and loops count in the rest.
const first_counter = 5

// The region's outermost block has `size` statements. An odd seed allows false pulses.
pub fn firmware(seed: u64, size: Int) -> Text {
  var author = Author { rng: random.new(seed), has_false_pulses: seed % 2 == 1 }
  for place in ["r0", "r1", "r2", "r3", "r4", "r5", "r6", "r7", "z", "c"] {
    if author.rng.chance(0.5) { author.lines.push(".scratch {place}") }
  }

  // The wait may read what a false pulse left behind.
  author.lines.push("wait:")
  if author.has_false_pulses { author.add_plain() }
  author.lines.extend(["in r0, 0", "tst r0", "jz wait", ".start", "in r1, 1"])
  author.add_block(size, first_counter)
  author.lines.extend([".end", "in r2, 2"])
  for _ in 0..author.rng.below(4) { author.add_plain() }
  author.lines.push(if author.rng.chance(0.7) { "ret" } else { "jmp wait" })
  (author.lines + author.out_of_line).join("\n") + "\n"
}

fn Author.pick(edit self, words: [Str]) -> Text { words[@rng.below(words.size)] }

fn Author.new_label(edit self) -> Text {
  @labels += 1
  "l{@labels}"
}

fn Author.add_plain(edit self) {
  register = "r{@rng.below(first_counter)}"
  other = "r{@rng.below(first_counter)}"
  value = if @rng.chance(0.5) { "r{@rng.below(8)}" } else { "{@rng.below(256)}" }
  line = match @rng.below(7) {
    0 => "mov {register}, {value}"
    1 =>
      "{@pick(["add", "adc", "sub", "sbc", "cmp", "and", "or", "xor", "mul"])} {register}, {value}"
    2 | 3 => "{@pick(["inc", "dec", "shl", "shr", "tst", "swap"])} {register}"
    4 => "{@pick(["ld", "in"])} {register}, {value}"
    5 => "{@pick(["st", "out"])} {value}, {register}"
    else => "xchg {register}, {other}"
  }

  @lines.push(line)
}

// Any statement may branch to any later one in the block, so the branches needn't nest.
fn Author.add_block(edit self, size: Int, counter: Int) {
  labels = List.filled_by(size + 1, _ => @new_label())
  for position in 0..size {
    @lines.push("{labels[position]}:")
    later = labels[@rng.between(position + 1, min(position + 5, size))]
    branch = @pick(["jz", "jnz", "jc", "jnc", "djnz r0,"])
    match @rng.below(12) {
      0..=2 => @lines.push("{branch} {later}")
      3 => {
        other_side = @new_label()
        @lines.push("{branch} {other_side}")
        @add_plain()
        @lines.extend(["jmp {later}", "{other_side}:"])
      }
      4 => {
        detour = @new_label()
        @lines.push("{branch} {detour}")
        way_back = if @rng.chance(0.8) { "jmp {later}" } else { "ret" }
        @out_of_line.extend(["{detour}: mul r3, r4", way_back])
      }
      5 if counter < 8 => @add_loop(counter)
      6 if @has_false_pulses => @add_false_pulse()
      else => @add_plain()
    }
  }

  @lines.push("{labels[size]}:")
}

// It goes back to wait directly, or through code that reports a register and may poll a port.
fn Author.add_false_pulse(edit self) {
  if @rng.chance(0.5) { @lines.extend(["in r0, 0", "tst r0"]) }
  target = if @rng.chance(0.5) { "wait" } else { @new_label() }
  @lines.push("{@pick(["jz", "jnz", "jc", "jnc"])} {target}")
  if target == "wait" { return }

  @out_of_line.push("{target}: out 5, r{@rng.below(8)}")
  if @rng.chance(0.3) { @out_of_line.extend(["in r0, 0", "tst r0", "jnz {target}"]) }
  @out_of_line.push("jmp wait")
}

fn Author.add_loop(edit self, counter: Int) {
  head = @new_label()
  @lines.push("mov r{counter}, {@rng.between(1, 5)}")
  if @rng.chance(0.3) { @add_block(2, 8) }
  @lines.push("{head}:")
  @add_block(@rng.below(5), counter + 1)
  @lines.push("djnz r{counter}, {head}")
}

// `bytes` is enough to balance it by hand.
pub data Lopsided { text: Text, bytes: Int }

// Makes a choice between one slow route and some quick ones. Each quick route has registers to
// spare at just one place, which may be far from both of its ends.
pub fn lopsided(seed: u64) -> Lopsided {
  var author = Author { rng: random.new(seed) }, bytes = 0
  is_in_loop = author.rng.chance(0.3)
  author.lines.extend([".start", "mov r7, 2", "again:"])
  for _ in 0..author.rng.between(1, 2) { bytes += author.add_lopsided_choice() }
  if is_in_loop { author.lines.push("djnz r7, again") }
  author.lines.extend([".end", "ret"])
  Lopsided { text: (author.lines + author.out_of_line).join("\n") + "\n", bytes }
}

// Returns the bytes that it takes to give each quick route a delay loop of its own.
fn Author.add_lopsided_choice(edit self) -> Int {
  (head, done) = (@new_label(), @new_label())
  laps = 1 << @rng.between(2, 8)
  var bytes = 0
  for _ in 0..@rng.between(1, 4) {
    (quick, spare) = (@new_label(), @rng.between(1, 2))
    @lines.push("{@pick(["jz", "jnz", "jc", "jnc"])} {quick}")
    @out_of_line.push("{quick}:")
    @add_even_branches()
    first = @rng.below(4)
    for register in first..first + spare { @out_of_line.push("out 0, r{register}") }
    for register in first..first + spare { @out_of_line.push("mov r{register}, 0") }
    @add_even_branches()
    @out_of_line.push("jmp {done}")

    // A loop takes 5 bytes for each counter, and 2 cycles of its body take a byte. The cycles that
    // are left over may need a short loop, and a jump.
    bytes += 5 * spare + laps * 770 / 256.pow(spare) / 2 + 10
  }

  @lines.extend(["mov r5, 0", "mov r6, {laps % 256}", "{head}: djnz r5, {head}"])
  @lines.extend(["djnz r6, {head}", "{done}:"])
  bytes
}

fn Author.add_even_branches(edit self) {
  for _ in 0..[0, 0, 1, 3, 70][@rng.below(5)] {
    next = @new_label()
    @out_of_line.extend(["jc {next}", "nop", "{next}:"])
  }
}

// Writes the same firmware as people might: with comments, blank lines, capitals, tabs, labels in
// front of other things, and CR LF.
pub fn restyled(text: Str, seed: u64) -> Text {
  var author = Author { rng: random.new(seed) }, styled = ""
  for line in text.lines() {
    if line.ends_with(":") and author.rng.chance(0.5) {
      styled.add(line)
      continue
    }

    // Only labels are case-sensitive, and these are `wait`, `l1`, `l2` and so on.
    words = line.words().map(word => {
      is_label = word == "wait" or word.ends_with(":") or (word[0] == 'l' and word != "ld")
      if is_label or author.rng.chance(0.7) { "{word}" } else { word.upper_ascii() }
    })

    styled.add(author.pick(["", "  ", "\t"]))
    styled.add(words.join(author.pick([" ", "\t", "   "])))
    styled.add(author.pick(["", "", " ", ";l1", " ; note: jz l1, 5 µs", "\n", "\n; .end"]))
    styled.add(author.pick(["\n", "\r\n"]))
  }

  styled
}

// Makes a program with no structure at all: its jumps and its marks may be anywhere.
pub fn tangle(seed: u64) -> Text {
  var author = Author { rng: random.new(seed) }
  size = author.rng.between(3, 14)
  start = author.rng.below(size / 2)
  end = (start + author.rng.between(1, size)) % (size + 1)
  author.lines.push(".scratch {author.pick(["r1", "r1, r2", "z", "r3, z, c"])}")
  for at in 0..=size {
    if at == start { author.lines.push(".start") }
    if at == end { author.lines.push(".end") }
    anywhere = "l{author.rng.below(size + 1)}"
    nearby = "l{max(at - author.rng.below(3), 0)}"
    later = "l{author.rng.between(min(at + 1, size), size)}"
    counter = author.pick(["r1", "r2"])
    statement = match if at == size { author.rng.below(2) } else { author.rng.below(20) } {
      0 => "ret"
      1 => "jmp {anywhere}"
      2 => "jc {anywhere}"
      3 => "jmp {later}"
      4..=7 => "jz {later}"
      8..=10 => "djnz {counter}, {nearby}"
      11..=16 => "mov {counter}, {author.pick(["0", "2", "2"])}"
      else => author.pick(["nop", "mul r3, r1", "inc r2", "out 0, r3"])
    }

    author.lines.push("l{at}: {statement}")
  }

  author.lines.join("\n")
}

// Makes a few quick branches that overlap, maybe in a loop, and no `.scratch`. Their waits are
// often too short for a jump, so that the shortest delay is hard to find.
pub fn knot(seed: u64) -> Text {
  var author = Author { rng: random.new(seed) }
  size = author.rng.between(4, 8)
  author.lines.extend([".start", "mov r2, 3"])
  for at in 0..size {
    later = "l{author.rng.between(at + 1, size)}"
    statement = match author.rng.below(12) {
      0..=5 => "{author.pick(["jz", "jc", "jnc"])} {later}"
      6 | 7 => "jmp {later}"
      else => author.pick(["nop", "mul r1, 3", "tst r1", "in r1, 0"])
    }

    author.lines.push("l{at}: {statement}")
  }

  author.lines.extend(["l{size}: {author.pick(["nop", "djnz r2, l0"])}", ".end", "ret"])
  author.lines.join("\n") + "\n"
}

// Makes a few careless edits to balanced code, to its padding as much as to the rest.
pub fn edited(text: Str, seed: u64) -> Text {
  var author = Author { rng: random.new(seed) }
  var lines: List<Text> = text.lines().map(line => "{line}")
  labels = lines.filter_map(line => if line.has(':') and line[0] != ';' {
    "{line.cut(':').0}"
  } else {
    none
  })

  for _ in 0..author.rng.between(1, 3) {
    at = author.rng.below(lines.size)
    match author.rng.below(6) {
      0 => _ = lines.remove(at)
      1 => lines.swap(at, min(at + 1, lines.size - 1))
      2 => lines[at] = "{lines[at]} ; padding"
      3 => lines.insert(at, "jc {labels[author.rng.below(labels.size)]}")
      else => {
        author.add_plain()
        lines.insert(at, author.lines.pop() else panic("one was just added"))
      }
    }
  }

  lines.join("\n") + "\n"
}
