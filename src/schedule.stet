// Chooses when each node of a section begins, which decides how long each route waits for it.
import ./delay { Means }
import ./landing { Arrival }
import ./places { Places }
import ./program { Program }
import ./timeline { Node }

// What padding in front of an instruction has to work with.
pub data Site { means: Means, is_fallen_into: Bool }

pub fn sites_of(program: Program, live: [Places]) -> List<Site> {
  List.filled_by(program.code.size, at => Site {
    means: delay.means_of(live[at].complement()),
    is_fallen_into: landing.is_fallen_into(program, at),
  })
}

pub fn choose(nodes: [Node], sites: [Site]) -> List<Int> {
  var times = timeline.slowest(nodes)
  for position, node in nodes {
    times[position] = ready_time(node, times)
    while landing.lay_out(arrivals(nodes, times, position), sites[node.at].is_fallen_into) is none {
      times[position] += 1
    }
  }

  times
}

// Returns when the last route gets to the node.
fn ready_time(node: Node, times: [Int]) -> Int {
  node.links.map(link => times[link.from] + link.cycles).max() else 0
}

fn arrivals(nodes: [Node], times: [Int], position: Size) -> List<Arrival> {
  nodes[position].links.map(link => {
    Arrival { edge: link.edge, wait: times[position] - times[link.from] - link.cycles }
  })
}
