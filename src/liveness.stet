// Finds the registers and flags that are still in use.
import ./places { Places }
import ./program { Program }

// Returns the places that are live before each instruction: those that some route from there reads
// before it writes them. The routes go on past the end mark, and the caller reads all but the
// scratch places.
pub fn find(program: Program) -> List<Places> {
  var predecessors = List.filled(program.code.size, List<Size>())
  for edge in program.edges() { predecessors[edge.to].push(edge.from) }

  written = program.code.map(instruction => places.matching(place => instruction.writes(place)))
  var live = program.code.map(instruction => {
    if instruction == :ret {
      program.scratch.complement()
    } else {
      places.matching(place => instruction.reads(place))
    }
  })

  var pending: List<Size> = List.filled_by(program.code.size, at => at)
  while pending.pop() is some(at) {
    for from in predecessors[at] {
      grown = live[from].union(live[at].without(written[from]))
      if grown != live[from] {
        live[from] = grown
        pending.push(from)
      }
    }
  }

  live
}
