// Gathers the timelines that a `.delay` can be met from. No one way of scheduling is always the
// shortest, and near the limit on cycles any of them may be too slow when another isn't.
import ./constants { Known }
import ./delay { Prices }
import ./liveness
import ./places { Places }
import ./program { Program }
import ./refusal { Refusal }
import ./region { Loop, Region }
import ./schedule
import ./search { Site }
import ./timeline { Timeline }

pub type Candidates {
  pub readonly sites: List<Site>,               // Each timeline's waits can be laid out at these.
  pub readonly timelines: List<Timeline> = [],  // In order of preference.
  pub readonly usual: Timeline? = none,         // The one that the code gets without `.delay`.
  too_slow: Refusal? = none,                    // Why there's no hurried one.
}

pub fn Candidates.shortest(self) -> read Timeline? { @timelines.min_by(each => each.delay) }

fn Candidates.has_within(self, cycles: Int) -> Bool { @timelines.any(each => each.delay <= cycles) }

// Refuses the code if every timeline is too slow.
pub fn gather(program: Program, found: Region, live: [Places], edit prices: Prices) -> Candidates {
  usual_sites = schedule.sites_of(program, live)
  var gathered = usual_and_hurried(program, found, usual_sites, edit prices)

  // The search goes by prices, so with fewer spare registers it may come on a shorter timeline.
  // None can beat the slowest route.
  if not gathered.has_within(timeline.measure(program, found).slowest)
      and shortest_without_scratch(program, found, usual_sites, edit prices) is some(bare)
      and not gathered.has_within(bare.delay) {
    gathered.add_bare(program, found, bare, edit prices)
  }

  if gathered.timelines.is_empty() and gathered.too_slow is some(refusal) { fail refusal }
  gathered
}

// Hurrying one loop can slow what's around it, so the usual timeline may be the shorter of the two.
fn usual_and_hurried(
  program: Program,
  found: Region,
  usual_sites: [Site],
  edit prices: Prices,
) -> Candidates {
  var gathered = Candidates { sites: with_last_resorts(program, found, usual_sites) }
  gathered.usual = schedule.usual_timeline(program, found, usual_sites, edit prices) catch _ {
    none
  }

  if gathered.usual is some(usual) { gathered.timelines.push(usual) }

  hurried = timeline.build(program, found, nodes => {
    schedule.hurry(nodes, gathered.sites, edit prices)
  }) catch refusal {
    return Candidates { ..gathered, too_slow: refusal }
  }

  gathered.timelines.push(hurried)
  gathered
}

// Returns none if having no `.scratch` would make no difference, or be too slow.
fn shortest_without_scratch(
  program: Program,
  found: Region,
  usual_sites: [Site],
  edit prices: Prices,
) -> Timeline? {
  bare = Program { ..program, scratch: places.empty() }
  bare_sites = schedule.sites_of(bare, liveness.find(bare))
  if found.order.all(at => bare_sites[at] == usual_sites[at]) { return none }

  gathered = usual_and_hurried(bare, found, bare_sites, edit prices)
  try gathered.shortest()
}

// Adds a timeline that was made with no `.scratch`. Its waits move to where registers are really
// spare, unless it stands in for all the others.
fn Candidates.add_bare(
  edit self,
  program: Program,
  found: Region,
  bare: Timeline,
  edit prices: Prices,
) {
  added = if @timelines.is_empty() {
    bare
  } else {
    timeline.build(program, found, nodes => {
      schedule.cheapen(bare.same_waits(program, nodes), nodes, @sites, edit prices)
    })
  }

  @timelines.push(added)
}

// Lets untimed code run the padding that it falls into, so that only a timed route that falls in
// can stop another from waiting a cycle or two.
fn with_last_resorts(program: Program, found: Region, usual_sites: [Site]) -> List<Site> {
  var sites = copy usual_sites
  for at, edges in found.incoming {
    if edges.all(edge => edge.is_taken) { sites[at].last_resort = :run_padding }
  }

  // If it brought another count to the padding in front of a loop, the loop's would be unknown.
  known = constants.find(program)
  for counted in found.loops {
    edit site = sites[counted.closing.to]
    if site.last_resort is not none and not falls_in_with_count(program, known, counted) {
      site.last_resort = :jump_over
    }
  }

  sites
}

fn falls_in_with_count(program: Program, known: [Known?], counted: Loop) -> Bool {
  above = Size.of(counted.closing.to - 1) else return false
  before = known[above] else return true  // It never runs.
  constants.value_after(program.code[above], false, before, counted.counter) == counted.repeats +% 1
}
