// Chooses when each node of a section begins, which decides how long each route waits for it.
import ./delay { Prices }
import ./landing
import ./long_waits
import ./pieces { Pieces }
import ./places { Places }
import ./program { Program }
import ./region { Region }
import ./search { Length, Site }
import ./timeline { Node, Timeline }

// When each instruction begins, and the sites at which its padding is to be laid out.
pub data Plan {
  timeline: Timeline,
  sites: List<Site>,
  spare_cycles: Int? = none,  // How much less `.delay` could have asked for.
}

// Plans the padding for a file that has no `.delay`.
pub fn plan(program: Program, found: Region, live: [Places], edit prices: Prices) -> Plan {
  sites = sites_of(program, live)
  Plan { timeline: usual_timeline(program, found, sites, edit prices), sites }
}

pub fn usual_timeline(
  program: Program,
  found: Region,
  sites: [Site],
  edit prices: Prices,
) -> Timeline {
  timeline.build(program, found, nodes => choose(nodes, sites, edit prices))
}

pub fn sites_of(program: Program, live: [Places]) -> List<Site> {
  List.filled_by(program.code.size, at => Site {
    means: delay.means_of(live[at].complement()),
    is_fallen_into: landing.is_fallen_into(program, at),
  })
}

// Goes by the bytes first.
pub fn choose(nodes: [Node], sites: [Site], edit prices: Prices) -> List<Int> {
  pieces = Pieces(nodes, sites)
  pieces.join(pieces.parts.map(part => choose_piece(part, sites, edit prices)))
}

fn choose_piece(nodes: [Node], sites: [Site], edit prices: Prices) -> List<Int> {
  improved(timeline.slowest(nodes), nodes, sites, :free, edit prices)
}

// Goes by the cycles first. If every wait of the slowest route's schedule can be laid out, this
// takes no longer than that route.
pub fn hurry(nodes: [Node], sites: [Site], edit prices: Prices) -> List<Int> {
  pieces = Pieces(nodes, sites)
  pieces.join(pieces.parts.map(part => hurry_piece(part, sites, edit prices)))
}

fn hurry_piece(nodes: [Node], sites: [Site], edit prices: Prices) -> List<Int> {
  cheapest = choose_piece(nodes, sites, edit prices)
  earliest = search.earliest_times(nodes, sites, edit prices)
  last = nodes.size - 1
  if cheapest[last] <= earliest[last] { return cheapest }
  improved(earliest, nodes, sites, :fixed, edit prices)
}

// Moves a schedule's waits to where they cost less, and keeps its length.
pub fn cheapen(times: [Int], nodes: [Node], sites: [Site], edit prices: Prices) -> List<Int> {
  pieces = Pieces(nodes, sites)
  var part_times = pieces.split(times)
  for index, part in pieces.parts {
    part_times[index] = improved(part_times[index], part, sites, :fixed, edit prices)
  }

  pieces.join(part_times)
}

pub data Lengthened { times: List<Int>, added_bytes: Int }

// Makes a section's schedule `cycles` longer, in the piece where that costs least. Pinned nodes
// keep their times, so the last can't be one.
pub fn lengthen(
  times: [Int],
  cycles: Int,
  nodes: [Node],
  sites: [Site],
  edit prices: Prices,
) -> Lengthened {
  pieces = Pieces(nodes, sites)
  var part_times = pieces.split(times), options = List<(Size, Lengthened)>()
  for index, part in pieces.parts {
    longer = lengthen_piece(part_times[index], cycles, part, sites, edit prices) else continue
    options.push((index, longer))
  }

  (chosen, best) = options.min_by(option => option.1.added_bytes)
    else panic("every route can wait in front of the last node, or in the run that leads to it")
  part_times[chosen] = best.times
  Lengthened { ..best, times: pieces.join(part_times) }
}

fn lengthen_piece(
  times: [Int],
  cycles: Int,
  nodes: [Node],
  sites: [Site],
  edit prices: Prices,
) -> Lengthened? {
  if sites[nodes[nodes.size - 1].at].is_pinned { return none }

  var start = copy times
  start[nodes.size - 1] += cycles
  _ = try search.padding_bytes(start, nodes, sites, edit prices)
  longer = improved(start, nodes, sites, :fixed, edit prices)
  before = try search.padding_bytes(times, nodes, sites, edit prices)
  after = try search.padding_bytes(longer, nodes, sites, edit prices)
  Lengthened { times: longer, added_bytes: after - before }
}

// `long_waits` goes by rough prices, so its times have to beat the given ones at the true prices.
fn improved(
  times: [Int],
  nodes: [Node],
  sites: [Site],
  length: Length,
  edit prices: Prices,
) -> List<Int> {
  var starts: List<List<Int>> = [copy times]
  starts.push_unique(long_waits.relocate(times, nodes, sites, length))
  search.cheapest_times(starts, nodes, sites, length, edit prices)
}
