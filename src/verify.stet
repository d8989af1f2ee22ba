// Reads back the text that's about to be written, and puts it through the proved checks.
import ./assembly
import ./constants
import ./liveness
import ./processor { register_count }
import ./program { Program }
import ./region { Region }
import ./rewrite { Rewritten }
import ./timeline
import ./timing_check { Cycles, Evidence, Remaining, Stage }
import ./value_check

pub fn passes(original: Program, code: Rewritten, delay: Cycles) -> Bool {
  padded = (assembly.parse(code.text) catch _ { return false }).program
  timing = timing_evidence(padded, region.find(padded)) catch _ { return false }
  values = value_check.Evidence { origins: code.origins, live: liveness.find(original) }
  states_delay(code.text, delay)
    and timing_check.has_delay(padded, timing, delay)
    and value_check.behaves_alike(original, padded, values)
    and is_all_timed(padded, timing, code)
}

// The first line has the figure that a user keeps. It's spelled out here, and not taken from
// `rewrite`, so that one slip can't change both.
fn states_delay(text: Str, delay: Cycles) -> Bool {
  figure = delay.with_noun("cycle", "cycles")
  text.starts_with("; evenpath: every route from .start to .end takes {figure}\n")
}

// Padding that never finished would pass both checks, as a route that doesn't reach the end. This
// rules that out, by `timing_check.never_stalls`.
fn is_all_timed(padded: Program, timing: Evidence, code: Rewritten) -> Bool {
  every at, origin in code.origins {
    not origin.is_padding or (at != padded.end and timing.stages[at] is :timed(_))
  }
}

// The check only accepts this if every route is as long as the slowest.
pub fn timing_evidence(program: Program, found: Region) -> Evidence {
  slowest = timeline.build(program, found, timeline.slowest)
  var stages: List<Stage> = found.leads_to_end.map(leads => if leads { :untimed } else { :astray })
  for at in found.order {
    base = slowest.times[program.end] - slowest.times[at]
    stages[at] = :timed(Remaining { base, laps: [0; register_count] })
  }

  for index, counted in found.loops {
    for at in counted.members {
      if edit stages[at] is :timed(left) { left.laps[counted.counter] = slowest.laps[index] }
    }
  }

  Evidence { known: constants.find(program), stages }
}
