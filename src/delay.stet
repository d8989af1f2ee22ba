// Makes short code that takes an exact number of cycles, and writes only spare registers and flags.
//
// A delay is some countdown loops, and then some filler instructions. The loops of one countdown
// share their head, so only their first counts have to be loaded, and later ones are all 256:
//
//         mov r6, 17
//         mov r7, 200
//     top: (fillers)
//         djnz r6, top
//         djnz r7, top
import ./places { Places }
import ./processor { Instruction, Register, carry_flag, register_count, taken_cycles }
import ./processor { untaken_cycles, zero_flag }

// What a delay may overwrite. Its size doesn't depend on which registers those are.
pub data Means { registers: Int, has_zero: Bool, has_carry: Bool }

pub fn means_of(spare: Places) -> Means {
  Means {
    registers: spare_registers(spare).size,
    has_zero: spare.has(zero_flag),
    has_carry: spare.has(carry_flag),
  }
}

// Returns true if these means allow every delay that the others do.
pub fn Means.covers(self, other: Means) -> Bool {
  @registers >= other.registers and @has_zero >= other.has_zero and @has_carry >= other.has_carry
}

fn spare_registers(spare: Places) -> List<Register> {
  var registers = List<Register>()
  for register in reverse 0..register_count {
    if spare.has(register) { registers.push(register) }
  }

  registers
}

// These are in order of cycles for each byte. Taking as many as fit of each gives the fewest bytes.
type Filler = multiply | swap_nibbles | exchange | test_zero | nop

table is_usable(filler: Filler, has_register: Bool, has_zero: Bool, has_carry: Bool) -> Bool {
  :multiply         | true | true | true => true
  :swap_nibbles     | true | _    | _    => true
  :test_zero        | _    | true | _    => true
  :exchange or :nop | _    | _    | _    => true
  _                 | _    | _    | _    => false
}

fn Filler.instruction(self, register: Register) -> Instruction {
  match self {
    :multiply => :binary(:multiply, register, :register(register))
    :swap_nibbles => :unary(:swap_nibbles, register)
    :exchange => :exchange(register, register)
    :test_zero => :unary(:test_zero, register)
    :nop => :nop
  }
}

// Calls `use` with each filler that a delay without loops needs, and how many of it.
fn choose_fillers(cycles: Int, means: Means, use: fn(Filler, Int)) {
  var left = cycles
  for filler in Filler.all {
    if is_usable(filler, means.registers > 0, means.has_zero, means.has_carry) {
      each_takes = Int(filler.instruction(0).cycles())
      use(filler, left / each_takes)
      left %= each_takes
    }
  }
}

fn filler_bytes(cycles: Int, means: Means) -> Int {
  var bytes = 0
  choose_fillers(cycles, means, (filler, count) => bytes += count * filler.instruction(0).bytes())
  bytes
}

const load_count: Instruction = :binary(:move, 0, :constant(0))
const loop_bytes = load_count.bytes() + processor.jump_bytes
const loop_overhead = untaken_cycles + Int(load_count.cycles())

// `repeats` has how often each loop jumps back at first, beginning with the innermost.
type Countdown { body_cycles: Int, repeats: List<u8>, cycles: Int }

// Returns the longest countdown of this shape that takes at most `limit` cycles.
fn longest_countdown(depth: Int, body_cycles: Int, limit: Int) -> Countdown? {
  var cycles = depth * loop_overhead + body_cycles
  if cycles > limit { return none }

  var laps: List<Int> = [body_cycles + taken_cycles]
  for level in 1..depth { laps.push(256 * laps[level - 1] + untaken_cycles) }

  var repeats = List.filled(depth, u8(0))
  for level in reverse 0..depth {
    repeats[level] = u8(min((limit - cycles) / laps[level], 255))
    cycles += laps[level] * repeats[level]
  }

  Countdown { body_cycles, repeats, cycles }
}

type Plan { countdowns: List<Countdown>, filler_cycles: Int, bytes: Int }

// A slightly longer or shorter body often leaves less to make up. Trying more than this many cycles
// either way gains next to nothing.
const body_leeway = 9

fn plan(cycles: Int, means: Means, leeway: Int = body_leeway) -> Plan {
  var best = Plan { countdowns: [], filler_cycles: cycles, bytes: filler_bytes(cycles, means) }

  // The deepest is tried first, since it rules out the long bodies that the others would need.
  var deepest = 0
  while deepest < means.registers and 256.pow(deepest) <= cycles { deepest += 1 }
  for depth in reverse 1..deepest + 1 {
    body_means = Means { ..means, registers: means.registers - depth }
    needed = max(cycles.ceil_div(256.pow(depth)) - taken_cycles, 0)
    for body_cycles in max(needed - leeway, 0)..=needed + leeway {
      bytes = depth * loop_bytes + filler_bytes(body_cycles, body_means)
      if bytes >= best.bytes { continue }
      countdown = longest_countdown(depth, body_cycles, cycles) else continue
      var rest = plan(cycles - countdown.cycles, means, leeway: 0)
      if bytes + rest.bytes < best.bytes {
        rest.countdowns.push(countdown)
        rest.bytes += bytes
        best = rest
      }
    }
  }

  best
}

// Returns about what a delay needs. Unlike the true size, it never falls as the delay grows.
pub fn rough_bytes(cycles: Int, means: Means) -> Int {
  var body_bytes = cycles / 2, fewest = body_bytes
  for depth in 1..=means.registers {
    body_bytes /= 256
    fewest = min(fewest, depth * loop_bytes + body_bytes)
  }

  fewest
}

// Remembers the sizes of long delays, since a search asks for the same ones many times.
pub type Prices { known: Map<(Int, Means), Int> = Map() }

pub fn Prices.new() -> Prices { Prices {} }

// Returns the size of what `generate` would make.
pub fn Prices.bytes(edit self, cycles: Int, means: Means) -> Int {
  require cycles >= 0

  plain = filler_bytes(cycles, means)
  if plain <= loop_bytes or means.registers == 0 { return plain }
  @known.get_or_insert_by((cycles, means), () => plan(cycles, means).bytes)
}

// The targets of the jumps count from the delay's first instruction.
pub fn generate(cycles: Int, spare: Places) -> List<Instruction> {
  require cycles >= 0

  means = means_of(spare)
  registers = spare_registers(spare)
  chosen = plan(cycles, means)
  var code = List<Instruction>()
  for countdown in reverse chosen.countdowns {
    depth = countdown.repeats.size
    for level, repeats in countdown.repeats {
      code.push(:binary(:move, registers[level], :constant(repeats +% 1)))
    }

    head = code.size
    body_means = Means { ..means, registers: means.registers - depth }
    add_fillers(edit code, countdown.body_cycles, body_means, registers[depth..])
    for counter in registers[..depth] { code.push(:jump(:count_down(counter), head)) }
  }

  add_fillers(edit code, chosen.filler_cycles, means, registers)
  code
}

fn add_fillers(edit code: List<Instruction>, cycles: Int, means: Means, registers: [Register]) {
  // The fillers that need no spare register leave theirs as it was, so they can name any.
  register = registers.first() else 0
  choose_fillers(
    cycles,
    means,
    (filler, count) => code.grow_by(count, filler.instruction(register)),
  )
}
