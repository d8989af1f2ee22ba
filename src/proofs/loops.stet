// Every route between the marks is allowed the same cycles in all, and every move is allowed some.
part of timing_check

proof fn astray_is_final(
  program: Program,
  evidence: Evidence,
  delay: Cycles,
  fit: Fit,
  at: Int,
  hops: Int,
) {
  require fits_delay(program, evidence, delay, fit), 0 <= at < program.code.size
  require evidence.known[at] is not none, evidence.stages[at] is :astray
  decreases hops

  claim not leads_to_end(program, at, hops)

  wait_is_found(program, evidence, delay, fit, at)
  if hops > 0 and not is_in_wait(program, at) {
    if program.code[at].successor(at, false) is some(next) {
      astray_is_final(program, evidence, delay, fit, next, hops - 1)
    }

    if program.code[at].successor(at, true) is some(target) {
      astray_is_final(program, evidence, delay, fit, target, hops - 1)
    }
  }
}

proof fn is_not_late(
  program: Program,
  evidence: Evidence,
  delay: Cycles,
  fit: Fit,
  trip: Trip,
  hops: Int,
) {
  spec at = run(program.code, trip.world, trip.ended).at

  require fits_delay(program, evidence, delay, fit)
  require is_timed(program, trip), leads_to_end(program, at, hops)

  claim duration(program, trip) <= delay

  keeps_time(program, evidence, delay, fit, trip.world, trip.started, trip.ended)
  if evidence.stages[at] is :astray { astray_is_final(program, evidence, delay, fit, at, hops) }
}

proof fn has_no_spare_lap(
  program: Program,
  evidence: Evidence,
  delay: Cycles,
  fit: Fit,
  pair: Comparison,
) {
  require fits_delay(program, evidence, delay, fit)
  claim not differs_by_laps(program, pair)

  if differs_by_laps(program, pair) {
    (short, long) = (pair.short, pair.long)
    keeps_time(program, evidence, delay, fit, short.world, short.started, short.ended)
    keeps_time(program, evidence, delay, fit, long.world, long.started, long.ended)
    short_route = route(program, short.world, short.started, short.ended)
    long_route = route(program, long.world, long.started, long.ended)
    prove allowed_in_all(program, evidence, short_route) == delay
    prove allowed_in_all(program, evidence, long_route) == delay
    prove allowed_in_all(program, evidence, pair.laps) >= pair.laps.size
    permutation_sum(
      long_route,
      short_route + pair.laps,
      move => allowed_for(program, evidence, move),
    )
  }
}

// These three show that the definition does catch loops, so the claims about it aren't empty.

// This is `.start | nop | a: djnz r0, a | .end | ret`, whose count is up to the caller.
pub proof fn unknown_count_is_caught(program: Program) {
  require program.code == [:nop, :jump(:count_down(0), 1), :ret]
  require program.start == 0, program.end == 2
  claim has_loop_of_unknown_length(program)

  once = World { values: [1; processor.place_count], answers: [] }
  twice = World { values: [2; processor.place_count], answers: [] }
  lap = Move { at: 1, is_taken: true }
  short = Trip { world: once, started: 0, ended: 2 }
  long = Trip { world: twice, started: 0, ended: 3 }
  prove differs_by_laps(program, Comparison { short, long, laps: [lap] })
}

// This is `.start | a: djnz r0, a | .end | ret`, which comes back to the start mark with no wait.
pub proof fn loop_at_start_is_caught(program: Program) {
  require program.code == [:jump(:count_down(0), 0), :ret]
  require program.start == 0, program.end == 1
  claim has_loop_of_unknown_length(program)

  once = World { values: [1; processor.place_count], answers: [] }
  twice = World { values: [2; processor.place_count], answers: [] }
  lap = Move { at: 0, is_taken: true }
  short = Trip { world: once, started: 0, ended: 1 }
  long = Trip { world: twice, started: 0, ended: 2 }
  prove differs_by_laps(program, Comparison { short, long, laps: [lap] })
}

// This is `.start | nop | a: jz a | .end | ret`, which never gets out if Z is set.
pub proof fn endless_wait_is_caught(program: Program) {
  require program.code == [:nop, :jump(:if_set(processor.zero_flag), 1), :ret]
  require program.start == 0, program.end == 2
  claim has_loop_of_unknown_length(program)

  world = World { values: [1; processor.place_count], answers: [] }
  trip = Trip { world, started: 0, ended: max_cycles + 1 }
  prove every steps in 1..=trip.ended {
    run(program.code, world, steps).at == 1 and run(program.code, world, steps).cycles >= steps
  } by {
    keeps_waiting(program.code, world, steps)
  }

  hops = Steps { count: 1 }
  prove is_timed(program, trip) and leads_to_end(program, 1, hops.count)
  prove duration(program, trip) > max_cycles
  prove not takes_at_most(program, max_cycles)
}

proof fn keeps_waiting(code: [Instruction], world: World, steps: Int) {
  require code == [:nop, :jump(:if_set(processor.zero_flag), 1), :ret]
  require world.values[processor.zero_flag] == 1, steps >= 1

  spec state = run(code, world, steps)
  claim state.at == 1 and state.cycles >= steps and state.values[processor.zero_flag] == 1

  if steps > 1 { keeps_waiting(code, world, steps - 1) }
}
