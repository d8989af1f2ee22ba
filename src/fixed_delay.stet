// Plans padding that makes every route take just what `.delay` asks for.
import ./assembly { Delay }
import ./constants { Known }
import ./delay { Prices }
import ./program { Program }
import ./region { Loop, Region }
import ./schedule
import ./search { Site }
import ./timeline { Timeline }

// `shortest` is the least that `.delay` could have asked for.
pub data Plan { timeline: Timeline, shortest: Int }
pub data TooShort { asked: Delay, shortest: Int }

// Lets untimed code run the padding that it falls into, so that a timed route can always wait a
// cycle or two in front of the end.
pub fn shared_sites(program: Program, found: Region, sites: [Site]) -> List<Site> {
  var shared = copy sites
  for at, edges in found.incoming { shared[at].can_share = edges.all(edge => edge.is_taken) }

  // If it brought another count to the padding in front of a loop, the loop's would be unknown.
  known = constants.find(program)
  for counted in found.loops {
    if not falls_in_with_count(program, known, counted) {
      shared[counted.closing.to].can_share = false
    }
  }

  shared
}

fn falls_in_with_count(program: Program, known: [Known?], counted: Loop) -> Bool {
  above = Size.of(counted.closing.to - 1) else return false
  before = known[above] else return true  // It never runs.
  constants.value_after(program.code[above], false, before, counted.counter) == counted.repeats +% 1
}

pub fn plan(
  program: Program,
  found: Region,
  shared: [Site],
  asked: Delay,
  edit prices: Prices,
) -> Plan {
  // Hurrying one loop can slow what's around it, so the shortest delay may be the one that the code
  // gets without `.delay`. Either schedule may be refused as too slow when the other isn't.
  unshared = shared.map(site => Site { ..site, can_share: false })
  usual: Timeline? = timeline.build(
    program,
    found,
    nodes => schedule.choose(nodes, unshared, edit prices),
  ) catch _ {
    none
  }

  hurried = timeline.build(
    program,
    found,
    nodes => schedule.hurry(nodes, shared, edit prices),
  ) catch refusal {
    usual else fail refusal
  }

  bases = [usual else hurried, hurried]
  shortest = min(bases[0].times[program.end], bases[1].times[program.end])
  base = bases.first_where(base => base.times[program.end] <= asked.cycles)
    else fail TooShort { asked, shortest }
  Plan { timeline: fill(program, found, shared, base, asked.cycles, edit prices), shortest }
}

// Lengthens a timeline to `cycles`.
fn fill(
  program: Program,
  found: Region,
  sites: [Site],
  base: Timeline,
  cycles: Int,
  edit prices: Prices,
) -> Timeline {
  surplus = cycles - base.times[program.end]
  timeline.build(program, found, nodes => {
    times = base.same_waits(program, nodes)
    if nodes[0].at != program.start or surplus == 0 { return times }
    schedule.lengthen(times, surplus, nodes, sites, edit prices).times
  })
}
