// An instruction that's astray and has a lead-in is part of the wait.
part of timing_check

proof fn wait_is_found(program: Program, evidence: Evidence, delay: Cycles, fit: Fit, at: Int) {
  require fits_delay(program, evidence, delay, fit), 0 <= at < program.code.size
  require evidence.known[at] is not none

  claim if evidence.stages[at] is :astray and evidence.lead_ins[at] is not none {
    is_in_wait(program, at)
  }

  if evidence.stages[at] is :astray and evidence.lead_ins[at] is some(lead_in) {
    is_led_into(program, evidence, delay, fit, at, lead_in.hops, at, 0)
    prove every hops: Steps { not bypasses_start(program, at, program.end, hops.count) } by {
      astray_has_no_bypass(program, evidence, delay, fit, at, hops.count)
    }
  }
}

// Follows the lead-ins back to the first instruction.
proof fn is_led_into(
  program: Program,
  evidence: Evidence,
  delay: Cycles,
  fit: Fit,
  at: Int,
  hops: Int,
  goal: Int,
  further: Int,
) {
  require fits_delay(program, evidence, delay, fit), 0 <= at < program.code.size
  require evidence.lead_ins[at] is some(lead_in) and lead_in.hops == hops
  require further >= 0, bypasses_start(program, at, goal, further)
  decreases hops

  claim bypasses_start(program, 0, goal, hops + further)

  if hops > 0 and evidence.lead_ins[at] is some(own) {
    is_led_into(program, evidence, delay, fit, own.from, hops - 1, goal, further + 1)
  }
}

proof fn astray_has_no_bypass(
  program: Program,
  evidence: Evidence,
  delay: Cycles,
  fit: Fit,
  at: Int,
  hops: Int,
) {
  require fits_delay(program, evidence, delay, fit), 0 <= at < program.code.size
  require evidence.known[at] is not none, evidence.stages[at] is :astray
  decreases hops

  claim not bypasses_start(program, at, program.end, hops)

  if hops > 0 {
    if program.code[at].successor(at, false) is some(next) and next != program.start {
      astray_has_no_bypass(program, evidence, delay, fit, next, hops - 1)
    }

    if program.code[at].successor(at, true) is some(target) and target != program.start {
      astray_has_no_bypass(program, evidence, delay, fit, target, hops - 1)
    }
  }
}
