// Decides whether the old padding may be taken out, which it may unless that could change what the
// firmware does. Positions are those of the given program, unless they're called stripped.
import ./assembly { Listing }
import ./countdowns
import ./finish_check
import ./landing { is_fallen_into }
import ./liveness
import ./own_text
import ./padding_notes
import ./padding_survey { Survey }
import ./processor { place_count }
import ./program { Program }
import ./promises { does_the_same, is_as_given, mark_goes_to }
import ./refusal { Refusal }
import ./region { graph_of }
import ./value_check { Origin }

pub data Stripped {
  listing: Listing,
  given_at: List<Size>,  // Where each of its instructions was in the given program.
  given: Program,        // With each mark on the instruction that now has it.
  removed: Removed,
}

// The old padding that was taken out. `untimed` has the positions of what was outside the marks.
pub data Removed { bytes: Int = 0, untimed: List<Size> = [] }

pub fn take_out(listing: Listing) -> Stripped {
  require listing.delay is not none

  claim if succeeds {
    is_as_given(listing, result.given) and does_the_same(result.listing.program, result.given)
  }

  program = listing.program
  survey = Survey(listing)
  check_instructions(survey)
  levels = countdowns.find(program, survey.edges)
  check_routes(survey)
  given = Program {
    ..program,
    start: moved_mark(survey, program.start, other: program.end),
    end: moved_mark(survey, program.end, other: program.start),
  }

  stripped = assembly.parse(own_text.write(survey)) catch _ {
    panic("what's left is still a program")
  }

  evidence = value_check.Evidence {
    origins: origins(survey),
    live: liveness.find(stripped.program),
  }

  check_values(program, evidence)
  is_right = value_check.behaves_alike(stripped.program, given, evidence)
    and finish_check.always_descends(given, evidence.origins, levels)
  if not is_right { panic("the code without old padding failed its check") }

  proof finish_check.descent_finishes(given, evidence.origins, levels)
  proof value_check.behavior_is_kept(
    stripped.program,
    given,
    evidence,
    finish_check.ceiling(levels.size),
  )
  removed = Removed {
    bytes: program.bytes() - stripped.program.bytes(),
    untimed: padding_notes.untimed(survey),
  }

  Stripped { listing: stripped, given_at: survey.own, given, removed }
}

fn check_instructions(survey: Survey) {
  for at in survey.listing.padding {
    match survey.listing.program.code[at] {
      :load(_, _, _) | :store(_, _, _) => fail Refusal { reason: :padding_has_access, at }
      :ret if survey.can_run[at] => fail Refusal { reason: :padding_steers, at }
      else => {}
    }
  }
}

// Padding has to lead to just one instruction. If code falls into it, that has to be the next.
fn check_routes(survey: Survey) {
  if survey.edges.first_where(edge => survey.leads_to[edge.from] != survey.leads_to[edge.to])
      is some(edge) {
    fail Refusal { reason: :padding_steers, at: edge.from }
  }

  program = survey.listing.program
  for at in survey.listing.padding {
    is_first = at == 0 or not survey.listing.padding.has(at - 1)
    if is_first and is_fallen_into(program, at) and survey.leads_to[at] != survey.next_own[at] {
      jump = program.code[at..].find_where(instruction => instruction is :jump(:always, _))
        else panic("only a jump can lead it elsewhere")
      fail Refusal { reason: :padding_steers, at: at + jump }
    }
  }
}

// A mark on padding passes to the next own instruction, if every way there passes it just once.
fn moved_mark(survey: Survey, mark: Size, other: Size) -> Size {
  claim if succeeds and survey.listing.delay is not none {
    mark_goes_to(survey.listing, mark, result)
  }

  if not survey.listing.padding.has(mark) { return mark }

  program = survey.listing.program
  moved = survey.next_own[mark] else fail Refusal { reason: :padding_is_marked, at: mark }
  up_to_mark = graph_of(program, survey.edges.filter(edge => edge.from != mark))
  can_pass = survey.can_run[mark]
    and survey.leads_to[mark] == moved
    and survey.next_own[other] != moved
    and not up_to_mark.reached(survey.entries)[moved]
    and not up_to_mark.reached(program.edges_from(mark).map(edge => Int(edge.to)))[mark]
  if not can_pass { fail Refusal { reason: :padding_is_marked, at: mark } }
  moved
}

// Padding that can't run has no origin, as it may lead nowhere. It isn't called padding either, or
// `finish_check` would want it to finish. `value_check` only makes sure that nothing leads to it.
const never_runs = Origin { at: 0, is_padding: false, can_run: false }

// Returns, for each given instruction, the one in the stripped program that it is or leads to.
fn origins(survey: Survey) -> List<Origin> {
  size = survey.listing.program.code.size
  var stripped_at: List<Size> = List.filled(size, 0)
  for index, at in survey.own { stripped_at[at] = index }

  List.filled_by(size, at => {
    is_padding = survey.listing.padding.has(at)
    if is_padding and not survey.can_run[at] { return never_runs }
    Origin { at: stripped_at[survey.destination(at)], is_padding }
  })
}

fn check_values(program: Program, evidence: value_check.Evidence) {
  for at, origin in evidence.origins {
    if not origin.is_padding { continue }
    for place in 0..place_count {
      if program.code[at].writes(place) and evidence.live[origin.at].has(place) {
        fail Refusal { reason: :padding_is_used, at }
      }
    }
  }
}
