// Chooses which of the old padding the user has to be told about.
import ./padding_survey { Survey }
import ./region { graph_of, timed_instructions }

// Returns the given positions of the padding that can run, but is on no route between the marks as
// they were written. Nothing replaces that.
pub fn untimed(survey: Survey) -> List<Size> {
  program = survey.listing.program
  is_reached = graph_of(program, program.edges()).reached([0])
  is_timed = timed_instructions(program)
  survey.listing.padding.keys().filter(at => {
    // `balance` writes such a jump itself, to keep untimed code out of the timed padding.
    is_bypass = program.code[at] is :jump(:always, to)
      and to > at + 1
      and survey.next_own[to] == survey.next_own[at]
      and is_timed[to - 1]
    is_reached[at] and not is_timed[at] and not is_bypass
  })
}
