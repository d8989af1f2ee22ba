// Chooses when each node of a section begins, which decides how long each route waits for it.
import ./delay { Means, Prices }
import ./landing
import ./long_waits
import ./places { Places }
import ./program { Program }
import ./region { Region }
import ./search { Length, Site }
import ./timeline { Link, Node, Timeline }

// When each instruction begins, and the sites at which its padding is to be laid out.
pub data Plan {
  timeline: Timeline,
  sites: List<Site>,
  spare_cycles: Int? = none,  // How much less `.delay` could have asked for.
}

// Plans the padding for a file that has no `.delay`.
pub fn plan(program: Program, found: Region, live: [Places], edit prices: Prices) -> Plan {
  sites = sites_of(program, live)
  Plan { timeline: usual_timeline(program, found, sites, edit prices), sites }
}

pub fn usual_timeline(
  program: Program,
  found: Region,
  sites: [Site],
  edit prices: Prices,
) -> Timeline {
  timeline.build(program, found, nodes => choose(nodes, sites, edit prices))
}

pub fn sites_of(program: Program, live: [Places]) -> List<Site> {
  List.filled_by(program.code.size, at => Site {
    means: delay.means_of(live[at].complement()),
    is_fallen_into: landing.is_fallen_into(program, at),
  })
}

// Goes by the bytes first.
pub fn choose(nodes: [Node], sites: [Site], edit prices: Prices) -> List<Int> {
  by_pieces(nodes, sites, part => cheapest_times(part, sites, edit prices))
}

// Goes by the cycles first. If every wait of the slowest route's schedule can be laid out, this
// takes no longer than that route.
pub fn hurry(nodes: [Node], sites: [Site], edit prices: Prices) -> List<Int> {
  by_pieces(nodes, sites, part => {
    cheapest = cheapest_times(part, sites, edit prices)
    earliest = search.earliest_times(part, sites, edit prices)
    last = part.size - 1
    if cheapest[last] <= earliest[last] { return cheapest }
    improved(earliest, part, sites, :fixed, edit prices)
  })
}

// Moves a schedule's waits to where they cost less, and keeps its length.
pub fn cheapen(times: [Int], nodes: [Node], sites: [Site], edit prices: Prices) -> List<Int> {
  (kept, anchors) = thin(nodes, sites)
  var kept_times = thin_times(times, anchors), first = 0
  for last in bottlenecks(kept) {
    began = kept_times[first]
    part_times = kept_times[first..last + 1].map(time => time - began)
    for offset, time in improved(part_times, piece(kept, first, last), sites, :fixed, edit prices) {
      kept_times[first + offset] = began + time
    }

    first = last
  }

  anchors.map(anchor => kept_times[anchor.position] + anchor.cycles)
}

pub data Lengthened { times: List<Int>, added_bytes: Int }

// Makes a section's schedule `cycles` longer, in the piece where that costs least. Pinned nodes
// keep their times, so the last can't be one.
pub fn lengthen(
  times: [Int],
  cycles: Int,
  nodes: [Node],
  sites: [Site],
  edit prices: Prices,
) -> Lengthened {
  (kept, anchors) = thin(nodes, sites)
  var kept_times = thin_times(times, anchors), options = List<(Size, Lengthened)>(), first = 0
  for last in bottlenecks(kept) {
    part_times = kept_times[first..last + 1].map(time => time - kept_times[first])
    if lengthen_piece(part_times, cycles, piece(kept, first, last), sites, edit prices)
        is some(longer) {
      options.push((first, longer))
    }

    first = last
  }

  (from, best) = options.min_by(option => option.1.added_bytes)
    else panic("every route can wait in front of the last node, or in the run that leads to it")
  for position in from + 1..kept.size {
    kept_times[position] = best.times.get(position - from).map(time => kept_times[from] + time)
      else kept_times[position] + cycles
  }

  Lengthened { ..best, times: anchors.map(anchor => kept_times[anchor.position] + anchor.cycles) }
}

fn lengthen_piece(
  times: [Int],
  cycles: Int,
  nodes: [Node],
  sites: [Site],
  edit prices: Prices,
) -> Lengthened? {
  if sites[nodes[nodes.size - 1].at].is_pinned { return none }

  var start = copy times
  start[nodes.size - 1] += cycles
  _ = try search.padding_bytes(start, nodes, sites, edit prices)
  longer = improved(start, nodes, sites, :fixed, edit prices)
  before = try search.padding_bytes(times, nodes, sites, edit prices)
  after = try search.padding_bytes(longer, nodes, sites, edit prices)
  Lengthened { times: longer, added_bytes: after - before }
}

// The search only looks so far from each node, so it's given as few nodes as will do.
fn by_pieces(nodes: [Node], sites: [Site], times_of: fn([Node]) -> List<Int>) -> List<Int> {
  (kept, anchors) = thin(nodes, sites)
  var times: List<Int> = [0]
  for last in bottlenecks(kept) {
    first = times.size - 1
    began = times[first]
    for time in times_of(piece(kept, first, last))[1..] { times.push(began + time) }
  }

  anchors.map(anchor => times[anchor.position] + anchor.cycles)
}

fn cheapest_times(nodes: [Node], sites: [Site], edit prices: Prices) -> List<Int> {
  improved(timeline.slowest(nodes), nodes, sites, :free, edit prices)
}

// `long_waits` goes by rough prices, so its times have to beat the given ones at the true prices.
fn improved(
  times: [Int],
  nodes: [Node],
  sites: [Site],
  length: Length,
  edit prices: Prices,
) -> List<Int> {
  var starts: List<List<Int>> = [copy times]
  starts.push_unique(long_waits.relocate(times, nodes, sites, length))
  search.cheapest_times(starts, nodes, sites, length, edit prices)
}

// A node begins `cycles` after the kept node at `position`.
type Anchor { position: Size, cycles: Int }

// Drops each node of a straight run in which padding could as well go further up.
fn thin(nodes: [Node], sites: [Site]) -> (List<Node>, List<Anchor>) {
  var fan_out = List.filled(nodes.size, 0)
  for node in nodes {
    for link in node.links { fan_out[link.from] += 1 }
  }

  // `offered` has the means at the nodes that were kept in each node's run, as far as that node.
  var kept = List<Node>(), anchors = List<Anchor>(), offered = List<List<Means>>()
  for node in nodes {
    site = sites[node.at]
    links = node.links.map(link => {
      from = anchors[link.from]
      Link { ..link, from: from.position, cycles: from.cycles + link.cycles }
    })

    var run: List<Means> = if node.links is [only] and fan_out[only.from] == 1 {
      offered[only.from]
    } else {
      []
    }

    if run.any(means => means.covers(site.means)) {
      anchors.push(Anchor { position: links[0].from, cycles: links[0].cycles })
    } else {
      needs_no_jump = links is [only] and not (only.edge.is_taken and site.is_fallen_into)
      if needs_no_jump and not site.is_pinned { run.push(site.means) }
      anchors.push(Anchor { position: kept.size, cycles: 0 })
      kept.push(Node { at: node.at, links })
    }

    offered.push(run)
  }

  (kept, anchors)
}

// Returns the times of the kept nodes. A wait in front of a dropped one goes to its anchor.
fn thin_times(times: [Int], anchors: [Anchor]) -> List<Int> {
  var kept_times = List<Int>()
  for position, anchor in anchors {
    kept_times.grow_to(anchor.position + 1, 0)
    kept_times[anchor.position] = times[position] - anchor.cycles
  }

  kept_times
}

// Returns the nodes after the first that every route goes through. What lies between two of them
// can be scheduled by itself.
fn bottlenecks(nodes: [Node]) -> List<Size> {
  var found = List<Size>(), earliest_source = nodes.size
  for position in reverse 1..nodes.size {
    if earliest_source >= position { found.push(position) }
    for link in nodes[position].links { earliest_source = min(earliest_source, link.from) }
  }

  found.reversed()
}

fn piece(nodes: [Node], first: Size, last: Size) -> List<Node> {
  var part: List<Node> = [Node { at: nodes[first].at, links: [] }]
  for node in nodes[first + 1..last + 1] {
    part.push(Node {
      ..node,
      links: node.links.map(link => Link { ..link, from: link.from - first }),
    })
  }

  part
}
