// The whole pass, from a listing to its balanced text.
import ./assembly { Listing }
import ./delay { Prices }
import ./fixed_delay
import ./landing { Arrival }
import ./liveness
import ./measure { measure }
import ./places { Places }
import ./processor { code_space }
import ./program { Program }
import ./promises { has_loop_of_unknown_length, is_as_asked, is_balanced }
import ./refusal { Refusal }
import ./region { Exit, Region }
import ./rewrite { Patch, Rewritten }
import ./schedule
import ./search { Site }
import ./timeline { Spread, Timeline }
import ./timing_check { Cycles }
import ./verify

pub data Balanced {
  code: Rewritten,
  delay: Cycles,
  added_bytes: Int,
  spare_cycles: Int?,  // How much less `.delay` could have asked for.
  before: Spread,
  exits: List<Exit>,
}

pub fn balance(listing: Listing) -> Balanced {
  claim if succeeds { is_balanced(listing.program, result.code.text, result.delay) }
  claim if succeeds { is_as_asked(listing, result.delay) }
  claim if has_loop_of_unknown_length(listing.program) { fails }

  program = listing.program
  found = region.find(program)
  before = measure(program, found)
  live = liveness.find(program)
  var sites = schedule.sites_of(program, live), prices = Prices.new(), spare_cycles: Int? = none
  planned = if listing.delay is some(asked) {
    sites = fixed_delay.shared_sites(program, found, sites)
    plan = fixed_delay.plan(program, found, sites, asked, edit prices)
    spare_cycles = asked.cycles - plan.shortest
    plan.timeline
  } else {
    timeline.build(program, found, nodes => schedule.choose(nodes, sites, edit prices))
  }

  patches = patches_for(program, found, planned, sites, live)

  sizes = patches.map(patch => patch.landing.bytes(sites[patch.at].means, edit prices))
  added_bytes = sizes.sum()
  if program.bytes() + added_bytes > code_space {
    largest = sizes.find_max_by(size => size) else panic("the program fitted without padding")
    fail Refusal { reason: :no_room, at: patches[largest].at }
  }

  delay_cycles = listing.delay?.cycles else planned.times[program.end]
  code = rewrite.apply(listing, patches, delay_cycles)
  if not verify.passes(program, code, delay_cycles) { panic("the padded code failed its check") }

  Balanced { code, delay: delay_cycles, added_bytes, spare_cycles, before, exits: found.exits }
}

fn patches_for(
  program: Program,
  found: Region,
  planned: Timeline,
  sites: [Site],
  live: [Places],
) -> List<Patch> {
  var patches = List<Patch>()
  for at, edges in found.incoming {
    arrivals = edges.map(edge => Arrival { edge, wait: planned.wait(program, edge) })
    if arrivals.all(arrival => arrival.wait == 0) { continue }
    laid_out =
      sites[at].lay_out(arrivals) else panic("a schedule only has waits that can be laid out")
    patches.push(Patch { at, arrivals, landing: laid_out, spare: live[at].complement() })
  }

  patches
}
