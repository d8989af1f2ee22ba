// Moves long waits to where registers are spare, however far off that is.
//
// `search` shifts one node at a time, so it can't split a wait that several routes share: that only
// pays once all of them have moved. This finds the best set of nodes to shift together, as a
// minimum cut. It only counts each node's longest wait, and leaves the fine work to `search`.
import ./delay { rough_bytes }
import ./min_cut
import ./processor { taken_cycles }
import ./search { Length, Site }
import ./timeline { Node }

// A loop saves nothing on a wait that's shorter than this.
const shortest_shift = 8

// Takes each node's time and returns better ones, beginning with 0.
pub fn relocate(start: [Int], nodes: [Node], sites: [Site], length: Length = :free) -> List<Int> {
  var times = copy start, cycles = 1

  // What all routes wait at the end is best moved in one go, which leaves no odd cycles behind.
  if length == :fixed
      and waits_at(nodes.size - 1, times, nodes).min() is some(common)
      and common >= shortest_shift {
    for position in best_to_shift(common, times, nodes, sites, length) { times[position] += common }
  }

  while cycles * 2 <= times[times.size - 1] { cycles *= 2 }
  while cycles >= shortest_shift {
    // One or two shifts of each length are usual, but a wait can be handed on from node to node.
    for _ in 0..nodes.size {
      chosen = best_to_shift(cycles, times, nodes, sites, length)
      if chosen.is_empty() { break }
      for position in chosen { times[position] += cycles }
    }

    cycles /= 2
  }

  times.map(time => time - times[0])
}

fn waits_at(position: Size, times: [Int], nodes: [Node]) -> List<Int> {
  nodes[position].links.map(link => link.wait(position, times))
}

// What it costs to shift the point `from` and not the point `to`. It's none if that can't be done.
type Arc { from: Int, to: Int, bytes: Int? = none }

// Returns the nodes that save the most by beginning that much later, or an empty list if none do.
//
// A node has two points: its own time, and the time of its first arrival. The gap between them is
// its longest wait. The points that shift are those on the source's side of the cut.
fn best_to_shift(
  cycles: Int,
  times: [Int],
  nodes: [Node],
  sites: [Site],
  length: Length,
) -> List<Int> {
  (source, sink) = (2 * nodes.size, 2 * nodes.size + 1)
  var arcs = List<Arc>(), at_stake = 0
  for own, node in nodes {
    if sites[node.at].is_pinned or (length == :fixed and own == nodes.size - 1) {
      arcs.extend([Arc { from: 0, to: own }, Arc { from: own, to: 0 }])
    }

    first_arrival = nodes.size + own
    waits = waits_at(own, times, nodes)
    longest = waits.max() else continue
    if length == :fixed and sites[node.at].is_fallen_into {
      arcs.append(layout_arcs(cycles, own, node, waits))
    }

    for index, link in node.links {
      // No wait may fall below 0, and no route may arrive before the first arrival.
      if waits[index] < cycles { arcs.push(Arc { from: link.from, to: own }) }
      if waits[index] > longest - cycles { arcs.push(Arc { from: first_arrival, to: link.from }) }
    }

    means = sites[node.at].means
    bytes = rough_bytes(longest, means)
    saving = if longest < cycles { 0 } else { bytes - rough_bytes(longest - cycles, means) }
    growth = rough_bytes(longest + cycles, means) - bytes

    // The cut pays `saving` unless just the arrival shifts. If just the node does, it pays at least
    // `growth` more than that.
    if saving > 0 {
      arcs.push(Arc { from: source, to: first_arrival, bytes: saving })
      arcs.push(Arc { from: own, to: sink, bytes: saving })
    }

    if growth > saving {
      arcs.push(Arc { from: own, to: first_arrival, bytes: growth - saving })
    }

    at_stake += saving
  }

  if at_stake == 0 { return [] }

  edges = arcs.map(arc => (arc.from, arc.to))
  shifts = min_cut.source_side(sink + 1, edges, capacities(arcs, source, at_stake), source, sink)
  List.filled_by(nodes.size, position => position).filter(position => shifts[position])
}

// A route that jumps in can only wait less than a jump takes if the one that falls in waits as
// long. `search` mends that by lengthening the delay, so a fixed one needs these arcs instead.
fn layout_arcs(cycles: Int, own: Size, node: Node, waits: [Int]) -> List<Arc> {
  falling = node.links.find_where(link => not link.edge.is_taken)
  (top_from, top) = falling.map(index => (node.links[index].from, waits[index])) else (own, 0)
  var arcs = List<Arc>()
  for index, link in node.links {
    if not link.edge.is_taken { continue }
    wait = waits[index]
    if 0 < wait - cycles < taken_cycles {
      arcs.push(Arc { from: link.from, to: if wait <= top { top_from } else { own } })
    }

    if 0 < wait < taken_cycles and top - cycles < wait {
      arcs.push(Arc { from: top_from, to: own })
    }
  }

  arcs
}

// Scales the bytes so that all that's at stake comes to less than the largest capacity, which then
// can't be cut. Savings round down and costs round up, so a shift never seems better than it is.
fn capacities(arcs: [Arc], source: Int, at_stake: Int) -> List<u32> {
  unit = at_stake / (1 << 31) + 1
  arcs.map(arc => {
    bytes = arc.bytes else return u32.max_value()
    units = if arc.from == source { bytes / unit } else { bytes.ceil_div(unit) }
    u32.of(units) else u32.max_value()
  })
}
