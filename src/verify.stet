// Reads back the text that's about to be written, and puts it through the proved check.
import ./assembly
import ./constants
import ./processor { register_count }
import ./program { Program }
import ./region
import ./timeline
import ./timing_check { Cycles, Evidence, Remaining, Stage }

pub fn passes(text: Str, delay: Cycles) -> Bool {
  padded = (assembly.parse(text) catch _ { return false }).program
  evidence = timing_evidence(padded) catch _ { return false }
  timing_check.has_delay(padded, evidence, delay)
}

// The check only accepts this if every route is as long as the slowest.
pub fn timing_evidence(program: Program) -> Evidence {
  found = region.find(program)
  slowest = timeline.build(program, found, timeline.slowest)
  var stages: List<Stage> = found.leads_to_end.map(leads => if leads { :untimed } else { :astray })
  for at in found.order {
    base = slowest.times[program.end] - slowest.times[at]
    stages[at] = :timed(Remaining { base, laps: [0; register_count] })
  }

  for index, counted in found.loops {
    for at in counted.members {
      if edit stages[at] is :timed(left) { left.laps[counted.counter] = slowest.laps[index] }
    }
  }

  Evidence { known: constants.find(program), stages }
}
