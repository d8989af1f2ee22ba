// A slow and plain way to time every route, which uses nothing of the pass.
import ./program { Program }

pub fn successors(program: Program, at: Int) -> List<Int> {
  match program.code[at] {
    :ret => []
    :jump(:always, target) => [target]
    :jump(_, target) => [at + 1, target]
    else => [at + 1]
  }
}

// Returns where routes from the `firsts` can get to, if none goes on from any of the `stops`.
pub fn reached(program: Program, firsts: [Int], stops: [Int]) -> Set<Int> {
  var seen = Set<Int>(), pending = copy firsts
  while pending.pop() is some(at) {
    if seen.add(at) and not stops.has(at) { pending.append(successors(program, at)) }
  }

  seen
}

// Returns what can run before the start mark first does, and has no other way to the end mark.
fn wait_of(program: Program) -> Set<Int> {
  reached(program, [0], [program.start]).filter(at => {
    at != program.start and not reached(program, [at], [program.start]).has(program.end)
  })
}

// Returns the instructions on routes from the start mark to the end mark that avoid the wait.
pub fn timed(program: Program) -> Set<Int> {
  stops = wait_of(program).keys() + [Int(program.end)]
  reached(program, [program.start], stops)
    .filter(at => reached(program, [at], stops).has(program.end))
}

// Returns the cycles of every route between the marks. A `djnz` that jumps back counts down what a
// `mov` loaded, and every other branch goes both ways.
pub fn route_lengths(program: Program) -> Set<Int> {
  var counters = Set<Int>()
  for at, instruction in program.code {
    if instruction is :jump(:count_down(counter), target) and target <= at { counters.add(counter) }
  }

  on_route = timed(program)
  first = (Int(program.start), [u8(0); 8], 0)
  var lengths = Set<Int>(), seen = Set.of([first]), pending: List<(Int, [u8; 8], Int)> = [first]
  while pending.pop() is some((at, counts, cycles)) {
    if at == program.end {
      lengths.add(cycles)
      continue
    }

    var after = counts, ways: List<(Int, Int)> = []
    if program.code[at] is :binary(:move, register, :constant(count)) and counters.has(register) {
      after[register] = count
    }

    match program.code[at] {
      :ret => {}
      :jump(:always, target) => ways = [(target, 3)]
      :jump(:count_down(counter), target) if target <= at => {
        after[counter] = counts[counter] -% 1
        ways = if after[counter] == 0 { [(at + 1, 2)] } else { [(target, 3)] }
      }
      :jump(_, target) => ways = [(target, 3), (at + 1, 2)]
      else => ways = [(at + 1, Int(program.code[at].cycles()))]
    }

    for (to, takes) in ways {
      if not on_route.has(to) { continue }
      if seen.add((to, after, cycles + takes)) { pending.push((to, after, cycles + takes)) }
    }
  }

  lengths
}
