// A routine with its two marks. It's entered at its first instruction.
import ./places { Places }
import ./processor { Instruction }

pub data Program {
  code: List<Instruction>,
  start: Size,
  end: Size,
  scratch: Places,  // What the caller doesn't need after `ret`.
}

pub fn Program.bytes(self) -> Int { @code.sum(instruction => instruction.bytes()) }

// One way from an instruction to the next one that runs.
pub data Edge { from: Size, to: Size, is_taken: Bool }

pub fn Program.edges_from(self, from: Size) -> List<Edge> {
  [false, true].filter_map(is_taken => {
    Edge { from, to: try @code[from].successor(from, is_taken), is_taken }
  })
}

pub fn Program.edges(self) -> List<Edge> {
  var edges = List<Edge>()
  for from in 0..@code.size { edges.append(@edges_from(from)) }
  edges
}
