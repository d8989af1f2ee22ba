// The whole pass, from a listing to its balanced text.
import ./assembly { Listing }
import ./delay { Prices }
import ./fixed_delay
import ./landing { Arrival }
import ./liveness
import ./measure { measure }
import ./old_padding { Removed }
import ./places { Places }
import ./processor { code_space }
import ./program { Edge, Program }
import ./promises { has_loop_of_unknown_length, has_old_padding, is_as_asked, is_as_given }
import ./promises { is_balanced, is_balanced_form }
import ./refusal { Refusal }
import ./region { Exit, Region }
import ./rewrite { Patch, Rewritten }
import ./schedule { Plan }
import ./timeline { Spread }
import ./timing_check { Cycles }
import ./verify

pub data Balanced {
  code: Rewritten,
  delay: Cycles,
  added_bytes: Int,
  spare_cycles: Int?,  // How much less `.delay` could have asked for.
  before: Spread,
  exits: List<Exit>,
  removed: Removed = Removed {},
}

// The positions in the result, and in a refusal, are those of the listing that was given.
pub fn balance(listing: Listing) -> Balanced {
  claim if succeeds { is_balanced_form(listing, result.code.text, result.delay) }
  claim if has_loop_of_unknown_length(listing.program) and not has_old_padding(listing) { fails }

  if listing.delay is none or listing.padding.is_empty() { return pad(listing) }

  stripped = old_padding.take_out(listing)
  given_at = stripped.given_at
  var balanced = pad(Listing { ..stripped.listing, delay: listing.delay }) catch Refusal(refusal) {
    fail Refusal { ..refusal, at: given_at[refusal.at] }
  }

  for edit exit in balanced.exits {
    exit.edge = Edge { ..exit.edge, from: given_at[exit.edge.from], to: given_at[exit.edge.to] }
  }

  balanced.removed = stripped.removed
  balanced
}

fn pad(listing: Listing) -> Balanced {
  claim if succeeds {
    is_balanced(listing.program, result.code.text, result.delay, listing.delay?.time)
  }

  claim if succeeds { is_as_asked(listing, result.delay) }
  claim if has_loop_of_unknown_length(listing.program) { fails }

  program = listing.program
  found = region.find(program)
  before = measure(program, found)
  live = liveness.find(program)
  var prices = Prices.new()
  plan = match listing.delay {
    some(asked) => fixed_delay.plan(program, found, live, asked, edit prices)
    none => schedule.plan(program, found, live, edit prices)
  }

  patches = patches_for(program, found, plan, live)
  sizes = patches.map(patch => patch.landing.bytes(plan.sites[patch.at].means, edit prices))
  added_bytes = sizes.sum()
  if program.bytes() + added_bytes > code_space {
    largest = sizes.find_max_by(size => size) else panic("the program fitted without padding")
    fail Refusal { reason: :no_room, at: patches[largest].at }
  }

  delay_cycles = listing.delay?.cycles else plan.timeline.delay
  code = rewrite.apply(listing, patches, delay_cycles)
  if not verify.passes(program, code, delay_cycles, listing.delay?.time) {
    panic("the padded code failed its check")
  }

  Balanced {
    code,
    delay: delay_cycles,
    added_bytes,
    spare_cycles: plan.spare_cycles,
    before,
    exits: found.exits,
  }
}

fn patches_for(program: Program, found: Region, plan: Plan, live: [Places]) -> List<Patch> {
  var patches = List<Patch>()
  for at, edges in found.incoming {
    arrivals = edges.map(edge => Arrival { edge, wait: plan.timeline.wait(program, edge) })
    if arrivals.all(arrival => arrival.wait == 0) { continue }
    laid_out =
      plan.sites[at].lay_out(arrivals) else panic("a schedule only has waits that can be laid out")
    patches.push(Patch { at, arrivals, landing: laid_out, spare: live[at].complement() })
  }

  patches
}
