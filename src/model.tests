// A slow and plain way to time every route, which uses nothing of the pass.
import ./program { Program }

// Returns the cycles of every route between the marks. A `djnz` that jumps back counts down what a
// `mov` loaded, and every other branch goes both ways.
pub fn route_lengths(program: Program) -> Set<Int> {
  var counters = Set<Int>()
  for at, instruction in program.code {
    if instruction is :jump(:count_down(counter), target) and target <= at { counters.add(counter) }
  }

  first = (Int(program.start), [u8(0); 8], 0)
  var lengths = Set<Int>(), seen = Set.of([first]), pending: List<(Int, [u8; 8], Int)> = [first]
  while pending.pop() is some((at, counts, cycles)) {
    if at == program.end {
      lengths.add(cycles)
      continue
    }

    var after = counts, ways: List<(Int, Int)> = []
    if program.code[at] is :binary(:move, register, :constant(count)) and counters.has(register) {
      after[register] = count
    }

    match program.code[at] {
      :ret => {}
      :jump(:always, target) => ways = [(target, 3)]
      :jump(:count_down(counter), target) if target <= at => {
        after[counter] = counts[counter] -% 1
        ways = if after[counter] == 0 { [(at + 1, 2)] } else { [(target, 3)] }
      }
      :jump(_, target) => ways = [(target, 3), (at + 1, 2)]
      else => ways = [(at + 1, Int(program.code[at].cycles()))]
    }

    for (to, takes) in ways {
      if seen.add((to, after, cycles + takes)) { pending.push((to, after, cycles + takes)) }
    }
  }

  lengths
}
