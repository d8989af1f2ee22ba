// Takes the old padding out of a listing, unless that could change what the firmware does.
import ./assembly { Listing }
import ./countdowns
import ./finish_check
import ./landing { is_fallen_into }
import ./liveness
import ./padding_syntax
import ./processor { place_count }
import ./program { Edge, Program }
import ./promises { does_the_same, is_as_given, mark_goes_to }
import ./refusal { Refusal }
import ./region { graph_of, timed_instructions }
import ./value_check { Origin }

pub data Stripped {
  listing: Listing,
  given_at: List<Size>,  // Where each of its instructions was in the given program.
  given: Program,        // With each mark on the instruction that now has it.
  removed: Removed,
}

// `untimed` has the positions of the padding outside the marks, in order. Nothing replaces those.
pub data Removed { bytes: Int, untimed: List<Size> }

// Where the old padding leads. An own instruction is one of the user's. Every position here is one
// in the given program, old padding and all.
type Survey {
  listing: read Listing,
  own: List<Size>,  // The own instructions, in order.
  // For each position, the first own instruction at or below it in the text.
  next_own: List<Size?>,
  leads_to: List<Size?>,  // For each position, an own instruction that can be the first to run.
  entries: List<Int>,     // The positions that the caller and the own instructions lead to.
  can_run: List<Bool>,    // For each position, whether those lead there.
  edges: List<Edge>,      // Those that leave padding that can run.
}
  claim every at, next in @next_own {
    if next is some(own) { is_next_own(@listing, at, own) }
  }

spec fn is_next_own(listing: Listing, at: Int, own: Int) -> Bool {
  0 <= at <= own < listing.program.code.size
    and not listing.padding.has(own)
    and every between in at..own { listing.padding.has(between) }
}

pub fn take_out(listing: Listing) -> Stripped {
  require listing.delay is not none

  claim if succeeds {
    is_as_given(listing, result.given) and does_the_same(result.listing.program, result.given)
  }

  program = listing.program
  survey = Survey.new(listing)
  survey.check_instructions()
  levels = countdowns.find(program, survey.edges)
  survey.check_routes()
  given = Program {
    ..program,
    start: survey.moved_mark(program.start, other: program.end),
    end: survey.moved_mark(program.end, other: program.start),
  }

  own = assembly.parse(survey.own_text()) catch _ { panic("what's left is still a program") }
  evidence = value_check.Evidence { origins: origins(survey), live: liveness.find(own.program) }
  check_values(program, evidence)
  is_right = value_check.behaves_alike(own.program, given, evidence)
    and finish_check.always_descends(given, evidence.origins, levels)
  if not is_right { panic("the code without old padding failed its check") }

  proof finish_check.descent_finishes(given, evidence.origins, levels)
  proof value_check.behavior_is_kept(
    own.program,
    given,
    evidence,
    finish_check.ceiling(levels.size),
  )
  removed = Removed { bytes: program.bytes() - own.program.bytes(), untimed: survey.untimed() }
  Stripped { listing: own, given_at: survey.own, given, removed }
}

fn Survey.new(listing: Listing) -> Survey {
  program = listing.program
  var own = List<Size>(), entries: List<Int> = [0], edges = List<Edge>()
  for at in 0..program.code.size {
    if listing.padding.has(at) {
      edges.append(program.edges_from(at))
    } else {
      own.push(at)
      for edge in program.edges_from(at) { entries.push(edge.to) }
    }
  }

  routes = graph_of(program, edges)
  leads_to = routes.first_goal(own.map(at => Int(at))).map(goal => goal.map(index => own[index]))
  can_run = routes.reached(entries)
  edges.retain(edge => can_run[edge.from])
  Survey { listing, own, next_own: find_next_own(listing), leads_to, entries, can_run, edges }
}

fn find_next_own(listing: Listing) -> List<Size?> {
  claim every at, next in result {
    if next is some(own) { is_next_own(listing, at, own) }
  }

  size = listing.program.code.size
  var next_own: List<Size?> = List.filled(size, none)
  for at in reverse 0..size {
    invariant next_own.size == size and every position, next in next_own {
      if next is some(own) { is_next_own(listing, position, own) }
    }

    if not listing.padding.has(at) {
      next_own[at] = at
    } else if at + 1 < size {
      next_own[at] = next_own[at + 1]
    }
  }

  next_own
}

fn Survey.check_instructions(self) {
  for at in @listing.padding {
    match @listing.program.code[at] {
      :load(_, _, _) | :store(_, _, _) => fail Refusal { reason: :padding_has_access, at }
      :ret if @can_run[at] => fail Refusal { reason: :padding_steers, at }
      else => {}
    }
  }
}

// Padding has to lead to just one instruction. If code falls into it, that has to be the next.
fn Survey.check_routes(self) {
  if @edges.first_where(edge => @leads_to[edge.from] != @leads_to[edge.to]) is some(edge) {
    fail Refusal { reason: :padding_steers, at: edge.from }
  }

  program = @listing.program
  for at in @listing.padding {
    is_first = at == 0 or not @listing.padding.has(at - 1)
    if is_first and is_fallen_into(program, at) and @leads_to[at] != @next_own[at] {
      jump = program.code[at..].find_where(instruction => instruction is :jump(:always, _))
        else panic("only a jump can lead it elsewhere")
      fail Refusal { reason: :padding_steers, at: at + jump }
    }
  }
}

// A mark on padding passes to the next own instruction, if every way there passes it just once.
fn Survey.moved_mark(self, mark: Size, other: Size) -> Size {
  claim if succeeds and @listing.delay is not none { mark_goes_to(@listing, mark, result) }

  if not @listing.padding.has(mark) { return mark }

  program = @listing.program
  moved = @next_own[mark] else fail Refusal { reason: :padding_is_marked, at: mark }
  up_to_mark = graph_of(program, @edges.filter(edge => edge.from != mark))
  can_pass = @can_run[mark]
    and @leads_to[mark] == moved
    and @next_own[other] != moved
    and not up_to_mark.reached(@entries)[moved]
    and not up_to_mark.reached(program.edges_from(mark).map(edge => Int(edge.to)))[mark]
  if not can_pass { fail Refusal { reason: :padding_is_marked, at: mark } }
  moved
}

fn Survey.destination(self, at: Size) -> Size {
  @leads_to[at] else panic("padding that can run has been found to finish")
}

// Padding that can't run has no origin, as it may lead nowhere. It isn't called padding either, or
// `finish_check` would want it to finish. `value_check` only makes sure that nothing leads to it.
const never_runs = Origin { at: 0, is_padding: false, can_run: false }

// Returns, for each given instruction, the one in the stripped program that it is or leads to.
fn origins(survey: Survey) -> List<Origin> {
  size = survey.listing.program.code.size
  var stripped_at: List<Size> = List.filled(size, 0)
  for index, at in survey.own { stripped_at[at] = index }

  List.filled_by(size, at => {
    is_padding = survey.listing.padding.has(at)
    if is_padding and not survey.can_run[at] { return never_runs }
    Origin { at: stripped_at[survey.destination(at)], is_padding }
  })
}

// Returns the padding that can run, but is on no route between the marks as they were written.
fn Survey.untimed(self) -> List<Size> {
  program = @listing.program
  is_reached = graph_of(program, program.edges()).reached([0])
  is_timed = timed_instructions(program)
  @listing.padding.keys().filter(at => {
    // `balance` writes such a jump itself, to keep untimed code out of the timed padding.
    is_bypass = program.code[at] is :jump(:always, to)
      and to > at + 1
      and @next_own[to] == @next_own[at]
      and is_timed[to - 1]
    is_reached[at] and not is_timed[at] and not is_bypass
  })
}

fn check_values(program: Program, evidence: value_check.Evidence) {
  for at, origin in evidence.origins {
    if not origin.is_padding { continue }
    for place in 0..place_count {
      if program.code[at].writes(place) and evidence.live[origin.at].has(place) {
        fail Refusal { reason: :padding_is_used, at }
      }
    }
  }
}

fn Survey.own_text(self) -> Text {
  var dropped_lines = Set<Size>(), dropped_labels = Set<Text>()
  for at in @listing.padding {
    index = @listing.line_of[at]
    dropped_lines.add(index)
    if index > 0 and padding_syntax.label_on(@listing.lines[index - 1]) is some(name) {
      dropped_lines.add(index - 1)
      dropped_labels.add(name)
    }
  }

  // A label of the user's that was on padding now belongs to the next own instruction, if there's
  // one.
  past_end = @listing.program.code.size
  var labels = Map<Text, Size>()
  for label, at in @listing.labels {
    if dropped_labels.has(label) { continue }
    labels[label] = if at < past_end { @next_own[at] else past_end } else { past_end }
  }

  var text = ""
  for index, line in @retargeted_lines(labels) {
    if not dropped_lines.has(index) { text.add("{line}\n") }
  }

  text
}

// Sends each jump into padding to where that led. If that has no label, its line gets one above it.
fn Survey.retargeted_lines(self, labels: Map<Text, Size>) -> List<Text> {
  var lines = @listing.lines, names = assembly.names_of(labels), labels_made = 0
  for at in @own {
    :jump(_, target) = @listing.program.code[at] else continue
    (index, own) = (@listing.line_of[at], @destination(target))
    if labels.get(assembly.target_of(@listing.lines[index])) == own { continue }

    if not names.has(own) {
      names[own] = padding_syntax.new_label(labels, edit labels_made)
    }

    lines[index] = assembly.with_target(lines[index], names.get(own) else panic("it has one now"))
  }

  for own, name in names {
    if labels.has(name) { continue }
    edit line = lines[@listing.line_of[own]]
    line = "{name}:\n{line}"
  }

  lines
}
