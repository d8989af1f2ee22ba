// Adds cycles to every route of a timeline, where they cost least and no route can still leave.
import ./delay { Prices }
import ./program { Edge, Program }
import ./region { Region }
import ./schedule { Lengthened }
import ./search { Site }
import ./timeline { Timeline }

pub type Lengthener {
  program: read Program,
  found: read Region,
  sites: List<Site>,        // Those from which a route can still leave are pinned.
  early_edges: List<Edge>,  // The edges into the pinned sites.
  laps: Map<Size, Int>,
}

pub data Longer { timeline: Timeline, added_bytes: Int }

pub fn Lengthener.new(program: Program, found: Region, sites: [Site]) -> Lengthener {
  pinned = pinned_sites(program, found, sites)
  early_edges = found.incoming.flat_map(edges => edges).filter(edge => pinned[edge.to].is_pinned)
  Lengthener { program, found, sites: pinned, early_edges, laps: common_laps(program, found) }
}

// Returns true if a route that can still leave never waits longer in `base` than in `other`.
// Lengthening `base` keeps that true.
pub fn Lengthener.leaves_as_soon(self, base: Timeline, other: Timeline) -> Bool {
  @early_edges.all(edge => base.wait(@program, edge) <= other.wait(@program, edge))
}

// Lengthens a timeline to `cycles`. A wait inside a loop counts on every lap, so one may be cheaper
// for most of that.
pub fn Lengthener.lengthen(self, base: Timeline, cycles: Int, edit prices: Prices) -> Longer {
  surplus = cycles - base.delay
  if surplus == 0 { return Longer { timeline: base, added_bytes: 0 } }

  var options = List<(Size, Lengthened)>()
  _ = timeline.build(@program, @found, nodes => {
    (times, last) = (base.same_waits(@program, nodes), nodes[nodes.size - 1].at)
    laps = if last == @program.end { 1 } else { @laps.get(last) else return times }
    if nodes.size > 1 and laps <= surplus and not @sites[last].is_pinned {
      options.push((last, schedule.lengthen(times, surplus / laps, nodes, @sites, edit prices)))
    }

    times
  })

  (_, outside) = options.pop() else panic("the section outside the loops comes last")
  direct = Longer {
    timeline: @replaced(base, @program.end, outside.times),
    added_bytes: outside.added_bytes,
  }

  (latch, inside) = options.min_by(option => option.1.added_bytes) else return direct
  if inside.added_bytes >= direct.added_bytes { return direct }

  // It's refused if that makes a lap too long, even one that's never taken.
  rest = @lengthen(@replaced(base, latch, inside.times), cycles, edit prices) catch _ {
    return direct
  }

  added_bytes = inside.added_bytes + rest.added_bytes
  if added_bytes < direct.added_bytes { Longer { ..rest, added_bytes } } else { direct }
}

// Gives other times to the section that ends at `last`.
fn Lengthener.replaced(self, base: Timeline, last: Size, times: [Int]) -> Timeline {
  timeline.build(@program, @found, nodes => {
    if nodes[nodes.size - 1].at == last { copy times } else { base.same_waits(@program, nodes) }
  })
}

// Pins each instruction from which a route can still leave, even on a later lap.
fn pinned_sites(program: Program, found: Region, sites: [Site]) -> List<Site> {
  edges = found.incoming.flat_map(edges => edges) + found.loops.map(counted => counted.closing)
  ways_out = found.exits.map(exit => Int(exit.edge.from))
  can_leave = region.graph_of(program, edges).reversed().reached(ways_out)
  List.filled_by(sites.size, at => Site { ..sites[at], is_pinned: can_leave[at] })
}

// Returns how often the body of a loop runs in all, by its `djnz`, for those that every route
// takes.
fn common_laps(program: Program, found: Region) -> Map<Size, Int> {
  dominators =
    region.graph_of(program, found.incoming.flat_map(edges => edges)).dominators(program.start)
  var laps = Map<Size, Int>()
  var runs = List.filled(program.code.size, 1)
  var repeats_of = Map<Edge, Int>()
  for counted in reverse found.loops {
    if not dominators.dominates(counted.closing.to, program.end) { continue }

    // It's entered once on each lap of the loop around it, sometimes by an outer loop's jump back.
    entered = runs[counted.closing.from]
    repeats = entered * counted.repeats + counted.entries.sum(
      entry => (repeats_of.get(entry.edge) else 0) * (Int(entry.repeats) - counted.repeats)
    )
    repeats_of[counted.closing] = repeats
    for at in counted.members { runs[at] = entered + repeats }
    laps[counted.closing.from] = entered + repeats
  }

  laps
}
