// Plans padding that makes every route take just what `.delay` asks for.
import ./assembly { Delay }
import ./constants { Known }
import ./delay { Prices }
import ./lengthening { Lengthener }
import ./liveness
import ./places
import ./program { Program }
import ./region { Loop, Region }
import ./schedule
import ./search { Site }
import ./timeline { Timeline }

// `shortest` is the least that `.delay` could have asked for.
pub data Plan { timeline: Timeline, shortest: Int }
pub data TooShort { asked: Delay, shortest: Int }

// Lets untimed code run the padding that it falls into, so that only a timed route that falls in
// can stop another from waiting a cycle or two.
pub fn shared_sites(program: Program, found: Region, sites: [Site]) -> List<Site> {
  var shared = copy sites
  for at, edges in found.incoming {
    if edges.all(edge => edge.is_taken) { shared[at].last_resort = :run_padding }
  }

  // If it brought another count to the padding in front of a loop, the loop's would be unknown.
  known = constants.find(program)
  for counted in found.loops {
    edit site = shared[counted.closing.to]
    if site.last_resort is not none and not falls_in_with_count(program, known, counted) {
      site.last_resort = :jump_over
    }
  }

  shared
}

fn falls_in_with_count(program: Program, known: [Known?], counted: Loop) -> Bool {
  above = Size.of(counted.closing.to - 1) else return false
  before = known[above] else return true  // It never runs.
  constants.value_after(program.code[above], false, before, counted.counter) == counted.repeats +% 1
}

pub fn plan(
  program: Program,
  found: Region,
  shared: [Site],
  asked: Delay,
  edit prices: Prices,
) -> Plan {
  // Hurrying one loop can slow what's around it, so the shortest delay may be the one that the code
  // gets without `.delay`. Any schedule may be refused as too slow when another isn't.
  usual = usual_timeline(program, found, shared, edit prices)
  hurried = hurried_timeline(program, found, shared, edit prices) catch refusal {
    usual else without_scratch(program, found, shared, edit prices) else fail refusal
  }

  // The search goes by prices, so with fewer spare registers it may come on a shorter schedule.
  var bases: List<Timeline> = [usual else hurried, hurried]
  slowest = timeline.measure(program, found).slowest
  if bases.all(base => base.delay > slowest)
      and without_scratch(program, found, shared, edit prices) is some(bare)
      and bases.all(base => base.delay > bare.delay) {
    bases.push(timeline.build(program, found, nodes => {
      schedule.cheapen(bare.same_waits(program, nodes), nodes, shared, edit prices)
    }))
  }

  quickest = bases.min_by(base => base.delay) else panic("there are at least two")
  shortest = quickest.delay

  // At the figure that the code gets anyway, `.delay` has nothing to add.
  if usual is some(same) and same.delay == asked.cycles { return Plan { timeline: same, shortest } }

  // At any other, a route that leaves mustn't wait longer than it does at the shortest.
  lengthener = Lengthener(program, found, shared)
  base = bases.first_where(base => {
    base.delay <= asked.cycles and lengthener.leaves_as_soon(base, quickest)
  }) else fail TooShort { asked, shortest }

  Plan { timeline: lengthener.lengthen(base, asked.cycles, edit prices).timeline, shortest }
}

// Returns what the code gets without `.delay`, or none if that's too slow.
fn usual_timeline(
  program: Program,
  found: Region,
  shared: [Site],
  edit prices: Prices,
) -> Timeline? {
  unshared = shared.map(site => Site { ..site, last_resort: none })
  timeline.build(program, found, nodes => schedule.choose(nodes, unshared, edit prices)) catch _ {
    none
  }
}

fn hurried_timeline(
  program: Program,
  found: Region,
  shared: [Site],
  edit prices: Prices,
) -> Timeline {
  timeline.build(program, found, nodes => schedule.hurry(nodes, shared, edit prices))
}

// Returns the shortest timeline that the code would get with no `.scratch`. It's none if that
// would make no difference, or be too slow.
fn without_scratch(
  program: Program,
  found: Region,
  shared: [Site],
  edit prices: Prices,
) -> Timeline? {
  bare = Program { ..program, scratch: places.empty() }
  sites = shared_sites(bare, found, schedule.sites_of(bare, liveness.find(bare)))
  if found.order.all(at => sites[at] == shared[at]) { return none }

  usual = usual_timeline(bare, found, sites, edit prices)
  hurried = hurried_timeline(bare, found, sites, edit prices) catch _ { return usual }
  [usual else hurried, hurried].min_by(base => base.delay)
}
