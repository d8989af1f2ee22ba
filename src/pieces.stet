// Cuts a section into pieces that can be scheduled one at a time, and puts their times together.
//
// The search only looks so far from each node, so it's given as few nodes as will do. Straight runs
// are thinned, and what's kept is cut at each node that every route goes through.
import ./delay { Means }
import ./search { Site }
import ./timeline { Link, Node }

pub type Pieces {
  pub readonly parts: List<List<Node>>,  // Each begins at the node that ends the one before.
  anchors: List<Anchor>,                 // For each node of the section.
}

// A node begins `cycles` after the kept node at `position`.
type Anchor { position: Size, cycles: Int }

pub fn Pieces.new(nodes: [Node], sites: [Site]) -> Pieces {
  (kept, anchors) = thin(nodes, sites)
  Pieces { parts: cut(kept), anchors }
}

// Takes the section's times, and returns each part's, beginning with 0. A wait in front of a
// dropped node goes to its anchor.
pub fn Pieces.split(self, times: [Int]) -> List<List<Int>> {
  var kept_times = List<Int>()
  for position, anchor in @anchors {
    kept_times.grow_to(anchor.position + 1, 0)
    kept_times[anchor.position] = times[position] - anchor.cycles
  }

  var part_times = List<List<Int>>(), first = 0
  for part in @parts {
    part_times.push(kept_times[first..first + part.size].map(time => time - kept_times[first]))
    first += part.size - 1
  }

  part_times
}

// Takes each part's times, beginning with 0, and returns the section's.
pub fn Pieces.join(self, part_times: [List<Int>]) -> List<Int> {
  var kept_times: List<Int> = [0]
  for times in part_times {
    began = kept_times[kept_times.size - 1]
    for time in times[1..] { kept_times.push(began + time) }
  }

  @anchors.map(anchor => kept_times[anchor.position] + anchor.cycles)
}

// Drops each node of a straight run in which padding could as well go further up.
fn thin(nodes: [Node], sites: [Site]) -> (List<Node>, List<Anchor>) {
  var fan_out = List.filled(nodes.size, 0)
  for node in nodes {
    for link in node.links { fan_out[link.from] += 1 }
  }

  // `offered` has the means at the nodes that were kept in each node's run, as far as that node.
  var kept = List<Node>(), anchors = List<Anchor>(), offered = List<List<Means>>()
  for node in nodes {
    site = sites[node.at]
    links = node.links.map(link => {
      from = anchors[link.from]
      Link { ..link, from: from.position, cycles: from.cycles + link.cycles }
    })

    var run: List<Means> = if node.links is [only] and fan_out[only.from] == 1 {
      offered[only.from]
    } else {
      []
    }

    if run.any(means => means.covers(site.means)) {
      anchors.push(Anchor { position: links[0].from, cycles: links[0].cycles })
    } else {
      needs_no_jump = links is [only] and not (only.edge.is_taken and site.is_fallen_into)
      if needs_no_jump and not site.is_pinned { run.push(site.means) }
      anchors.push(Anchor { position: kept.size, cycles: 0 })
      kept.push(Node { at: node.at, links })
    }

    offered.push(run)
  }

  (kept, anchors)
}

// Returns the nodes after the first that every route goes through.
fn bottlenecks(nodes: [Node]) -> List<Size> {
  var found = List<Size>(), earliest_source = nodes.size
  for position in reverse 1..nodes.size {
    if earliest_source >= position { found.push(position) }
    for link in nodes[position].links { earliest_source = min(earliest_source, link.from) }
  }

  found.reversed()
}

// Ends a part at each bottleneck. The nodes move into their parts, so that no link is copied.
fn cut(take nodes: List<Node>) -> List<List<Node>> {
  ends = bottlenecks(nodes)
  var parts = List<List<Node>>(), part = List<Node>(), first = 0
  for position, node in take nodes {
    var moved = node
    for edit link in moved.links { link.from -= first }
    at = moved.at
    part.push(moved)
    if ends.get(parts.size) == position {
      parts.push(replace(edit part, [Node { at, links: [] }]))
      first = position
    }
  }

  parts
}
