// Reads back the text that's about to be written, and puts it through the proved checks.
import ./assembly
import ./constants
import ./execution { World, run }
import ./liveness
import ./processor { register_count }
import ./program { Program }
import ./promises { Steps, is_balanced, states_delay }
import ./region { Region }
import ./rewrite { Rewritten }
import ./timeline
import ./timing_check { Cycles, Evidence, LeadIn, Remaining, Stage, step_limit }
import ./value_check { is_in_padding }

pub fn passes(original: Program, code: Rewritten, delay: Cycles, time: Text? = none) -> Bool {
  claim if result { is_balanced(original, code.text, delay, time) }

  padded = (assembly.parse(code.text) catch _ { return false }).program
  timing = timing_evidence(padded, region.find(padded)) catch _ { return false }
  values = value_check.Evidence { origins: code.origins, live: liveness.find(original) }
  is_right = has_heading(code.text, delay, time)
    and timing_check.has_delay(padded, timing, delay)
    and value_check.behaves_alike(original, padded, values)
    and is_all_timed(padded, timing, code)
  if not is_right { return false }

  proof timing_check.delay_is_exact(padded, timing, delay)
  proof timing_check.loops_are_counted(padded, timing, delay, :exactly)
  proof timed_padding_finishes(padded, timing, code, delay)
  proof value_check.behavior_is_kept(original, padded, values, step_limit + 1)
  true
}

// The first line, and no other, has the figure that a user keeps. It's spelled out here, and not
// taken from `rewrite`, so that one slip can't change both.
fn has_heading(text: Str, delay: Cycles, time: Text?) -> Bool {
  claim result == states_delay(text, delay, time)

  figure = delay.with_noun("cycle", "cycles")
  note = if time is some(spelling) { " ({spelling})" } else { "" }
  text.starts_with("; evenpath: every route from .start to .end takes {figure}{note}\n")
    and not text.contains("\n; evenpath: every route from .start to .end takes ")
}

// Padding that never finished would pass both checks, as a route that doesn't reach the end. This
// rules that out. A jump straight to the user's own code needn't be timed.
fn is_all_timed(padded: Program, timing: Evidence, code: Rewritten) -> Bool {
  every at, origin in code.origins {
    not origin.is_padding
      or (at != padded.end and timing.stages[at] is :timed(_))
      or (padded.code[at] is :jump(:always, to) and code.origins.get(to)?.is_padding == false)
  }
}

proof fn timed_padding_finishes(padded: Program, timing: Evidence, code: Rewritten, delay: Cycles) {
  require timing_check.has_delay(padded, timing, delay)
  require code.origins.size == padded.code.size, is_all_timed(padded, timing, code)
  claim value_check.padding_finishes(padded, code.origins, step_limit + 1)

  prove every world: World {
    every now: Steps {
      if now.count >= 0 {
        any later in now.count..=now.count + step_limit + 1 {
          not is_in_padding(padded, code.origins, world, later)
        }
      }
    }
  } by {
    timing_check.never_stalls(padded, timing, delay, world, now.count)
    prove every later in now.count..=now.count + step_limit {
      timing_check.is_on_the_clock(padded, timing, run(padded.code, world, later).at)
        or not is_in_padding(padded, code.origins, world, later)
        or not is_in_padding(padded, code.origins, world, later + 1)
    }
  }
}

// This allows every route as long as the slowest takes, so it only fits exactly if they're even.
pub fn timing_evidence(program: Program, found: Region) -> Evidence {
  slowest = timeline.build(program, found, timeline.slowest)
  var stages: List<Stage> = found.leads_to_end.map(leads => if leads { :untimed } else { :astray })
  for at in found.order {
    base = slowest.delay - slowest.times[at]
    stages[at] = :timed(Remaining { base, laps: [0; register_count] })
  }

  for index, counted in found.loops {
    for at in counted.members {
      if edit stages[at] is :timed(left) { left.laps[counted.counter] = slowest.laps[index] }
    }
  }

  Evidence { known: constants.find(program), stages, lead_ins: lead_ins(program) }
}

fn lead_ins(program: Program) -> List<LeadIn?> {
  var found: List<LeadIn?> = List.filled(program.code.size, none)
  var pending: List<(Size, LeadIn)> = [(0, LeadIn { from: 0, hops: 0 })]
  while pending.pop() is some((at, lead_in)) {
    if at == program.start or found[at] is not none { continue }
    found[at] = lead_in
    for edge in program.edges_from(at) {
      pending.push((edge.to, LeadIn { from: at, hops: lead_in.hops + 1 }))
    }
  }

  found
}
