// Slow and plain ways to see what a program does, which use nothing of the pass.
import random
import ./processor { Access, Values, place_count }
import ./program { Program }

// Returns the cycles of every route between the marks. A `djnz` that jumps back counts down what a
// `mov` loaded, and every other branch goes both ways.
pub fn route_lengths(program: Program) -> Set<Int> {
  var counters = Set<Int>()
  for at, instruction in program.code {
    if instruction is :jump(:count_down(counter), target) and target <= at { counters.add(counter) }
  }

  first = (Int(program.start), [u8(0); 8], 0)
  var lengths = Set<Int>(), seen = Set.of([first]), pending: List<(Int, [u8; 8], Int)> = [first]
  while pending.pop() is some((at, counts, cycles)) {
    if at == program.end {
      lengths.add(cycles)
      continue
    }

    var after = counts, ways: List<(Int, Int)> = []
    if program.code[at] is :binary(:move, register, :constant(count)) and counters.has(register) {
      after[register] = count
    }

    match program.code[at] {
      :ret => {}
      :jump(:always, target) => ways = [(target, 3)]
      :jump(:count_down(counter), target) if target <= at => {
        after[counter] = counts[counter] -% 1
        ways = if after[counter] == 0 { [(at + 1, 2)] } else { [(target, 3)] }
      }
      :jump(_, target) => ways = [(target, 3), (at + 1, 2)]
      else => ways = [(at + 1, Int(program.code[at].cycles()))]
    }

    for (to, takes) in ways {
      if seen.add((to, after, cycles + takes)) { pending.push((to, after, cycles + takes)) }
    }
  }

  lengths
}

// What the world sees of a run, and the cycles from each start mark to the next end mark.
pub data Run { accesses: List<Access> = [], returned: List<u8> = [], delays: List<Int> = [] }

// Runs until ret, or until the end mark has been passed five times. Each load gets a random byte.
pub fn run(program: Program, seed: u64) -> Run {
  var rng = random.new(seed), values: Values = [0; place_count]
  for edit value in values { value = u8(rng.below(2) * rng.below(256)) }

  var seen = Run {}, at = 0, clock = 0
  while seen.delays.size < 5 {
    if at == program.start { clock = 0 }
    if at == program.end { seen.delays.push(clock) }
    instruction = program.code[at]
    if instruction == :ret {
      for place in 0..place_count {
        if not program.scratch.has(place) { seen.returned.push(values[place]) }
      }

      break
    }

    var answer: u8 = 0
    if instruction.access(values) is some(access) {
      seen.accesses.push(access)
      answer = u8(rng.below(2) * rng.below(256))
    }

    is_taken = instruction.is_taken(values)
    clock += instruction.cycles(is_taken)
    values = instruction.execute(values, answer)
    at = instruction.successor(at, is_taken) else panic("only ret leads nowhere")
  }

  seen
}
