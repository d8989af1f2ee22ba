// Finds the code that lies between the marks, and makes sure that each loop in it has a known
// length.
import graph { Graph }
import ./constants { Known }
import ./processor { Register }
import ./program { Edge, Program }
import ./refusal { Refusal }

pub data Region {
  // The instructions on routes from the start to the end. Every edge in `incoming` goes forward in
  // this order, so the start is first and the end is last.
  order: List<Size>,
  incoming: List<List<Edge>>,  // For each instruction. The jumps that close loops are left out.
  loops: List<Loop>,           // A loop comes before any that's around it.
  exits: List<Exit>,           // In the order of the code.
  leads_to_end: List<Bool>,    // For each instruction. A way through the wait doesn't count.
}

// An edge after which the end can't be reached, unless it's by going back to wait for the start.
pub data Exit { edge: Edge, can_go_back: Bool }

pub data Loop {
  members: List<Size>,  // In the region's order, so the head is first and the `djnz` is last.
  closing: Edge,
  counter: Register,
  repeats: u8,  // For every way in but the jump back of an outer loop.
  entries: List<Entry>,
}

// A way into a loop, and how many times `closing` is then taken.
pub data Entry { edge: Edge, repeats: u8 }

// Where a run can go while the clock is running. The lists have a flag for each instruction.
type Routes {
  edges: List<Edge>,
  follows_start: List<Bool>,
  leads_to_end: List<Bool>,
  leads_to_start: List<Bool>,  // By any way at all.
}

fn Routes.new(program: Program) -> Routes {
  // The clock stops at the end mark and in the wait, so no route goes on from those.
  all_edges = program.edges()
  until_start = graph_of(program, all_edges.filter(edge => edge.from != program.start))
  is_in_wait = find_wait(program, until_start)
  edges = all_edges.filter(edge => edge.from != program.end and not is_in_wait[edge.from])
  whole = graph_of(program, edges)
  Routes {
    edges,
    follows_start: whole.reached([program.start]),
    leads_to_end: whole.reversed().reached([program.end]),
    leads_to_start: until_start.reversed().reached([program.start]),
  }
}

// Returns whether each instruction counts toward the delay of some route. It allows any loops.
pub fn timed_instructions(program: Program) -> List<Bool> {
  routes = Routes(program)
  List.filled_by(program.code.size, at => {
    at != program.end and routes.follows_start[at] and routes.leads_to_end[at]
  })
}

pub fn find(program: Program) -> Region {
  known = constants.find(program)
  if known[program.start] is none {
    fail Refusal { reason: :start_unreachable, at: program.start }
  }

  Routes { edges, follows_start, leads_to_end, leads_to_start } = Routes(program)
  if not leads_to_end[program.start] {
    fail Refusal { reason: :end_unreachable, at: program.start }
  }

  timed = edges.filter(edge => follows_start[edge.from] and leads_to_end[edge.to])
  exits = edges
    .filter(
      edge => follows_start[edge.from] and leads_to_end[edge.from] and not leads_to_end[edge.to]
    )
    .map(edge => Exit { edge, can_go_back: leads_to_start[edge.to] })

  var finder = LoopFinder {
    program,
    known,
    incoming: by_target(program, timed),
    leads_to_end,
    is_latch: List.filled(program.code.size, false),
  }

  // Cutting the jumps that close the outermost loops uncovers the loops inside them. Each level
  // needs a register of its own, so there are at most eight.
  var loops = List<Loop>(), forward = timed
  loop {
    level = finder.outermost_loops(graph_of(program, forward))
    if level.is_empty() { break }
    for found in level { finder.is_latch[found.closing.from] = true }
    forward.retain(edge => not finder.closes_loop(edge))
    loops.append(level)
  }

  order: List<Size> = graph_of(program, forward).postorder([program.start]).reversed().map(at => at)
  var rank = List.filled(program.code.size, 0)
  for position, at in order { rank[at] = position }
  for edit found in loops { found.members.sort_by_int(at => rank[at]) }
  Region {
    order,
    incoming: by_target(program, forward),
    loops: loops.reversed(),
    exits,
    leads_to_end,
  }
}

// The wait is what can run before the start first does, and has no other way to the end.
// `until_start` has every edge but those that leave the start.
fn find_wait(program: Program, until_start: Graph) -> List<Bool> {
  runs_first = until_start.reached([0])
  has_other_way = until_start.reversed().reached([program.end])
  List.filled_by(program.code.size, at => {
    at != program.start and runs_first[at] and not has_other_way[at]
  })
}

pub fn graph_of(program: Program, edges: [Edge]) -> Graph {
  Graph.from_edges(program.code.size, edges.map(edge => (Int(edge.from), Int(edge.to))))
    else panic("every edge joins two instructions")
}

fn by_target(program: Program, edges: [Edge]) -> List<List<Edge>> {
  var incoming = List.filled(program.code.size, List<Edge>())
  for edge in edges { incoming[edge.to].push(edge) }
  incoming
}

type LoopFinder {
  program: read Program,
  known: [Known?],
  incoming: List<List<Edge>>,  // Every edge in the region, even those that close loops.
  leads_to_end: [Bool],
  is_latch: List<Bool>,  // Whether an instruction is the `djnz` of a loop that's been found.
}

fn LoopFinder.closes_loop(self, edge: Edge) -> Bool { edge.is_taken and @is_latch[edge.from] }

fn LoopFinder.outermost_loops(self, routes: Graph) -> List<Loop> {
  components = routes.strongly_connected_components()
  var loops = List<Loop>()
  for component in reverse 0..components.count {
    members = components.members(component)
    if routes.is_on_cycle(components, members[0]) {
      loops.push(@counted_loop(members.sorted().map(at => at), at => {
        components.labels[at] == component
      }))
    }
  }

  loops
}

// Takes instructions that can all reach each other, and refuses them unless they're a counted loop.
fn LoopFinder.counted_loop(self, take members: List<Size>, is_member: fn(Size) -> Bool) -> Loop {
  if is_member(@program.start) { fail Refusal { reason: :start_in_loop, at: @program.start } }

  ways_out = members
    .flat_map(at => @program.edges_from(at))
    .filter(edge => @leads_to_end[edge.to] and not is_member(edge.to))
  way_out = ways_out.last_where(edge => {
    not edge.is_taken and @program.code[edge.from] is :jump(:count_down(_), _)
  }) else fail Refusal { reason: :loop_not_counted, at: members[members.size - 1] }

  if ways_out.first_where(edge => edge != way_out) is some(edge) {
    fail Refusal { reason: :loop_left_early, at: edge.from }
  }

  latch = way_out.from
  :jump(:count_down(counter), head) = @program.code[latch] else panic("that's how it was chosen")
  ways_in = members.flat_map(at => @incoming[at].filter(edge => not is_member(edge.from)))
  if ways_in.first_where(edge => edge.to != head) is some(edge) {
    fail Refusal { reason: :loop_entered_late, at: edge.from }
  }

  if members.first_where(at => at != latch and @program.code[at].writes(counter)) is some(at) {
    fail Refusal { reason: :counter_changed, at }
  }

  entries = @entries(ways_in, counter) else fail Refusal { reason: :count_unknown, at: latch }
  first = entries.first_where(entry => not @closes_loop(entry.edge))
    else panic("the start is outside every loop")
  closing = Edge { from: latch, to: head, is_taken: true }
  Loop { members, closing, counter, repeats: first.repeats, entries }
}

// Returns none unless the count is known. An outer loop that has the same head may bring another
// count than the first lap had, as the usual long delay does, but all other ways in have to agree.
fn LoopFinder.entries(self, ways_in: [Edge], counter: Register) -> List<Entry>? {
  var entries = List<Entry>()
  for edge in ways_in {
    before = @known[edge.from] else panic("all of the region can be reached")
    count = try constants.value_after(@program.code[edge.from], edge.is_taken, before, counter)
    entries.push(Entry { edge, repeats: count -% 1 })
  }

  first_laps = entries.filter(entry => not @closes_loop(entry.edge))
  if first_laps.any(entry => entry.repeats != first_laps[0].repeats) { return none }
  entries
}
