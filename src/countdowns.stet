// Finds the evidence that padding finishes, for `finish_check`.
import ./finish_check { Digit, Level }
import ./processor { Register, register_count }
import ./program { Edge, Program }
import ./refusal { Refusal }
import ./region { graph_of }

// Takes the edges that leave the padding's instructions, and refuses a loop that may never end.
pub fn find(program: Program, take edges: List<Edge>) -> List<Level> {
  // Cutting the jumps that close the outermost loops uncovers the loops inside them.
  var levels = List<Level>()
  loop {
    routes = graph_of(program, edges)
    groups = routes.strongly_connected_components()
    var level = groups.labels.map(group => Digit { group, counter: none }), latches = Set<Int>()
    for group in 0..groups.count {
      members = groups.members(group)
      if not routes.is_on_cycle(groups, members[0]) { continue }

      (latch, counter) = latch_of(program, members, at => groups.labels[at] == group)
        else fail Refusal { reason: :padding_may_not_end, at: members.max() else members[0] }
      for at in members { level[at].counter = counter }
      latches.add(latch)
    }

    levels.push(level)
    if latches.is_empty() { return levels }
    edges.retain(edge => not (edge.is_taken and latches.has(edge.from)))
  }
}

// Returns a `djnz` that leaves the loop when its count runs out, and whose counter nothing else in
// the loop changes.
fn latch_of(program: Program, members: [u32], is_member: fn(Size) -> Bool) -> (Size, Register)? {
  for counter in 0..register_count {
    [at] = members.filter(member => program.code[member].writes(counter))[..] else continue
    if program.code[at] is :jump(:count_down(_), _) and not is_member(at + 1) {
      return (at, counter)
    }
  }

  none
}
