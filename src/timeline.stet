// Gives each instruction in the region the time at which it begins.
//
// The region is cut into sections that have no loops: one for each loop's body, and one for the
// rest. A loop is timed first, and is then a single node of the section around it.
import ./program { Edge, Program }
import ./refusal { Refusal }
import ./region { Region }

// This is months on any clock that the processor could have, and keeps every sum within an Int.
pub const max_cycles = 100_000_000_000_000

// A section is a list of nodes. Every route through it goes from the first to the last.
pub data Node { at: Size, links: List<Link> }

// A way into a node, from the earlier one at position `from`. It takes `cycles` with no padding.
pub data Link { from: Size, cycles: Int, edge: Edge }

// Returns the cycles of padding that a link into the node at `to` needs, given each node's time.
pub fn Link.wait(self, to: Size, times: [Int]) -> Int { times[to] - times[@from] - @cycles }

pub type Timeline {
  pub readonly delay: Int,        // From the start mark to the end mark.
  pub readonly times: List<Int>,  // For each instruction. In a loop, it's the time on the last lap.
  pub readonly laps: List<Int>,   // For each of the region's loops, the cycles that a repeat adds.
  repeat_cycles: Map<Edge, Int>,  // An edge into a loop is charged for all laps but the last.
}

// `schedule` chooses the times of a section's nodes, beginning with 0.
pub fn build(program: Program, region: Region, schedule: fn([Node]) -> List<Int>) -> Timeline {
  zeros = List.filled(program.code.size, 0)
  var timeline = Timeline { delay: 0, times: zeros, laps: [], repeat_cycles: Map() }

  // The first instruction of the largest timed section that holds each one. Its time counts from
  // there.
  var leaders: List<Size> = List.filled_by(program.code.size, at => at)
  for counted in region.loops {
    timeline.add_section(program, region, counted.members, edit leaders, schedule)
    lap = timeline.times[counted.closing.from] + timeline.cycles(program, counted.closing)
    if lap > max_cycles {
      fail Refusal { reason: :lap_too_slow, at: counted.closing.from }
    }

    timeline.laps.push(lap)
    for entry in counted.entries {
      timeline.repeat_cycles.get_or_insert(entry.edge, 0) += lap * entry.repeats
    }
  }

  timeline.add_section(program, region, region.order, edit leaders, schedule)
  timeline.delay = timeline.times[program.end]
  check_length(program, timeline.delay)
  timeline
}

fn Timeline.add_section(
  edit self,
  program: Program,
  region: Region,
  members: [Size],
  edit leaders: [Size],
  schedule: fn([Node]) -> List<Int>,
) {
  var nodes = List<Node>(), positions = Map<Size, Size>()
  for at in members {
    if leaders[at] != at { continue }
    var links = List<Link>()
    if not nodes.is_empty() {
      links = region.incoming[at].map(edge => {
        from = positions.get(leaders[edge.from]) else panic("a section has one way in")
        cycles = @times[edge.from] + @cycles(program, edge)
        check_length(program, cycles)
        Link { from, cycles, edge }
      })
    }

    positions[at] = nodes.size
    nodes.push(Node { at, links })
  }

  check_length(program, slowest(nodes)[nodes.size - 1])
  chosen = schedule(nodes)
  for at in members {
    @times[at] += chosen[positions.get(leaders[at]) else panic("every leader is a node")]
    leaders[at] = members[0]
  }
}

// `cycles` has to be part of a route. A loop's repeat isn't, if its count is 1.
fn check_length(program: Program, cycles: Int) {
  if cycles > max_cycles { fail Refusal { reason: :too_slow, at: program.start } }
}

fn Timeline.cycles(self, program: Program, edge: Edge) -> Int {
  (@repeat_cycles.get(edge) else 0) + program.code[edge.from].cycles(edge.is_taken)
}

// Returns the cycles of padding that the edge needs.
pub fn Timeline.wait(self, program: Program, edge: Edge) -> Int {
  @times[edge.to] - @times[edge.from] - @cycles(program, edge)
}

// The schedule that gives each of a section's edges the wait that it has in this timeline.
pub fn Timeline.same_waits(self, program: Program, nodes: [Node]) -> List<Int> {
  var times: List<Int> = [0]
  for node in nodes[1..] {
    link = node.links[0]
    times.push(times[link.from] + link.cycles + @wait(program, link.edge))
  }

  times
}

// The schedule that the slowest route to each node keeps.
pub fn slowest(nodes: [Node]) -> List<Int> {
  var times = List<Int>()
  for node in nodes {
    times.push(node.links.map(link => times[link.from] + link.cycles).max() else 0)
  }

  times
}

fn quickest(nodes: [Node]) -> List<Int> {
  var times = List<Int>()
  for node in nodes {
    times.push(node.links.map(link => times[link.from] + link.cycles).min() else 0)
  }

  times
}

// The cycles that the quickest and the slowest routes between the marks take.
pub data Spread { quickest: Int, slowest: Int }

pub fn Spread.is_even(self) -> Bool { @quickest == @slowest }

pub fn measure(program: Program, region: Region) -> Spread {
  Spread {
    quickest: build(program, region, quickest).delay,
    slowest: build(program, region, slowest).delay,
  }
}
