// Plans padding that makes every route take just what `.delay` asks for.
import ./assembly { Delay }
import ./constants { Known }
import ./delay { Prices }
import ./liveness
import ./places
import ./program { Edge, Program }
import ./region { Loop, Region }
import ./schedule { Lengthened }
import ./search { Site }
import ./timeline { Timeline }

// `shortest` is the least that `.delay` could have asked for.
pub data Plan { timeline: Timeline, shortest: Int }
pub data TooShort { asked: Delay, shortest: Int }

// Lets untimed code run the padding that it falls into, so that only a timed route that falls in
// can stop another from waiting a cycle or two.
pub fn shared_sites(program: Program, found: Region, sites: [Site]) -> List<Site> {
  var shared = copy sites
  for at, edges in found.incoming {
    if edges.all(edge => edge.is_taken) { shared[at].last_resort = :run_padding }
  }

  // If it brought another count to the padding in front of a loop, the loop's would be unknown.
  known = constants.find(program)
  for counted in found.loops {
    edit site = shared[counted.closing.to]
    if site.last_resort is not none and not falls_in_with_count(program, known, counted) {
      site.last_resort = :jump_over
    }
  }

  shared
}

fn falls_in_with_count(program: Program, known: [Known?], counted: Loop) -> Bool {
  above = Size.of(counted.closing.to - 1) else return false
  before = known[above] else return true  // It never runs.
  constants.value_after(program.code[above], false, before, counted.counter) == counted.repeats +% 1
}

pub fn plan(
  program: Program,
  found: Region,
  shared: [Site],
  asked: Delay,
  edit prices: Prices,
) -> Plan {
  // Hurrying one loop can slow what's around it, so the shortest delay may be the one that the code
  // gets without `.delay`. Any schedule may be refused as too slow when another isn't.
  usual = usual_timeline(program, found, shared, edit prices)
  hurried = hurried_timeline(program, found, shared, edit prices) catch refusal {
    usual else without_scratch(program, found, shared, edit prices) else fail refusal
  }

  // The search goes by prices, so with fewer spare registers it may come on a shorter schedule.
  var bases: List<Timeline> = [usual else hurried, hurried]
  slowest = timeline.measure(program, found).slowest
  if bases.all(base => base.times[program.end] > slowest)
      and without_scratch(program, found, shared, edit prices) is some(bare)
      and bases.all(base => base.times[program.end] > bare.times[program.end]) {
    bases.push(timeline.build(program, found, nodes => {
      schedule.cheapen(bare.same_waits(program, nodes), nodes, shared, edit prices)
    }))
  }

  quickest = bases.min_by(base => base.times[program.end]) else panic("there are at least two")
  shortest = quickest.times[program.end]

  // At the figure that the code gets anyway, `.delay` has nothing to add.
  if usual is some(same) and same.times[program.end] == asked.cycles {
    return Plan { timeline: same, shortest }
  }

  // At any other, a route that leaves mustn't wait longer than it does at the shortest.
  sites = pinned_sites(program, found, shared)
  early = found.incoming.flat_map(edges => edges).filter(edge => sites[edge.to].is_pinned)
  base = bases.first_where(base => {
    base.times[program.end] <= asked.cycles
      and early.all(edge => base.wait(program, edge) <= quickest.wait(program, edge))
  }) else fail TooShort { asked, shortest }

  filler = Filler { program, found, sites, laps: common_laps(program, found) }
  Plan { timeline: filler.fill(base, asked.cycles, edit prices).timeline, shortest }
}

// Returns what the code gets without `.delay`, or none if that's too slow.
fn usual_timeline(
  program: Program,
  found: Region,
  shared: [Site],
  edit prices: Prices,
) -> Timeline? {
  unshared = shared.map(site => Site { ..site, last_resort: none })
  timeline.build(program, found, nodes => schedule.choose(nodes, unshared, edit prices)) catch _ {
    none
  }
}

fn hurried_timeline(
  program: Program,
  found: Region,
  shared: [Site],
  edit prices: Prices,
) -> Timeline {
  timeline.build(program, found, nodes => schedule.hurry(nodes, shared, edit prices))
}

// Returns the shortest timeline that the code would get with no `.scratch`. It's none if that
// would make no difference, or be too slow.
fn without_scratch(
  program: Program,
  found: Region,
  shared: [Site],
  edit prices: Prices,
) -> Timeline? {
  bare = Program { ..program, scratch: places.empty() }
  sites = shared_sites(bare, found, schedule.sites_of(bare, liveness.find(bare)))
  if found.order.all(at => sites[at] == shared[at]) { return none }

  usual = usual_timeline(bare, found, sites, edit prices)
  hurried = hurried_timeline(bare, found, sites, edit prices) catch _ { return usual }
  [usual else hurried, hurried].min_by(base => base.times[program.end])
}

// Pins each instruction from which a route can still leave, even on a later lap.
fn pinned_sites(program: Program, found: Region, sites: [Site]) -> List<Site> {
  edges = found.incoming.flat_map(edges => edges) + found.loops.map(counted => counted.closing)
  ways_out = found.exits.map(exit => Int(exit.edge.from))
  can_leave = region.graph_of(program, edges).reversed().reached(ways_out)
  List.filled_by(sites.size, at => Site { ..sites[at], is_pinned: can_leave[at] })
}

// Returns how often the body of a loop runs in all, by its `djnz`, for those that every route
// takes.
fn common_laps(program: Program, found: Region) -> Map<Size, Int> {
  dominators =
    region.graph_of(program, found.incoming.flat_map(edges => edges)).dominators(program.start)
  var laps = Map<Size, Int>()
  var runs = List.filled(program.code.size, 1)
  var repeats_of = Map<Edge, Int>()
  for counted in reverse found.loops {
    if not dominators.dominates(counted.closing.to, program.end) { continue }

    // It's entered once on each lap of the loop around it, sometimes by an outer loop's jump back.
    entered = runs[counted.closing.from]
    repeats = entered * counted.repeats + counted.entries.sum(
      entry => (repeats_of.get(entry.edge) else 0) * (Int(entry.repeats) - counted.repeats)
    )
    repeats_of[counted.closing] = repeats
    for at in counted.members { runs[at] = entered + repeats }
    laps[counted.closing.from] = entered + repeats
  }

  laps
}

type Filler { program: read Program, found: read Region, sites: [Site], laps: Map<Size, Int> }

type Filled { timeline: Timeline, added_bytes: Int }

// Lengthens a timeline to `cycles`. A wait inside a loop counts on every lap, so one may be cheaper
// for most of that.
fn Filler.fill(self, base: Timeline, cycles: Int, edit prices: Prices) -> Filled {
  surplus = cycles - base.times[@program.end]
  if surplus == 0 { return Filled { timeline: base, added_bytes: 0 } }

  var options = List<(Size, Lengthened)>()
  _ = timeline.build(@program, @found, nodes => {
    (times, last) = (base.same_waits(@program, nodes), nodes[nodes.size - 1].at)
    laps = if last == @program.end { 1 } else { @laps.get(last) else return times }
    if nodes.size > 1 and laps <= surplus and not @sites[last].is_pinned {
      options.push((last, schedule.lengthen(times, surplus / laps, nodes, @sites, edit prices)))
    }

    times
  })

  (_, outside) = options.pop() else panic("the section outside the loops comes last")
  direct = Filled {
    timeline: @replaced(base, @program.end, outside.times),
    added_bytes: outside.added_bytes,
  }

  (latch, inside) = options.min_by(option => option.1.added_bytes) else return direct
  if inside.added_bytes >= direct.added_bytes { return direct }

  // It's refused if that makes a lap too long, even one that's never taken.
  rest = @fill(@replaced(base, latch, inside.times), cycles, edit prices) catch _ { return direct }
  added_bytes = inside.added_bytes + rest.added_bytes
  if added_bytes < direct.added_bytes { Filled { ..rest, added_bytes } } else { direct }
}

// Gives other times to the section that ends at `last`.
fn Filler.replaced(self, base: Timeline, last: Size, times: [Int]) -> Timeline {
  timeline.build(@program, @found, nodes => {
    if nodes[nodes.size - 1].at == last { copy times } else { base.same_waits(@program, nodes) }
  })
}
