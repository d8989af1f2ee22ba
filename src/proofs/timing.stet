// The cycles allowed so far plus the cycles left stay the same at each step from the start mark.
part of timing_check

spec fn holds(known: Known, values: Values) -> Bool {
  every register in 0..register_count {
    if known[register] is some(value) { values[register] == value }
  }
}

spec fn is_described(evidence: Evidence, state: State) -> Bool {
  0 <= state.at < evidence.known.size
    and evidence.known[state.at] is some(known)
    and holds(known, state.values)
}

spec fn share(lap: Int, count: u8) -> Int {
  claim if 0 <= lap <= max_cycles { 0 <= result <= 255 * max_cycles }

  lap * Int(count -% 1)
}

spec fn cycles_left(left: Remaining, values: Values) -> Int {
  left.base
    + share(left.laps[0], values[0])
    + share(left.laps[1], values[1])
    + share(left.laps[2], values[2])
    + share(left.laps[3], values[3])
    + share(left.laps[4], values[4])
    + share(left.laps[5], values[5])
    + share(left.laps[6], values[6])
    + share(left.laps[7], values[7])
}

// The cycles that the evidence allows a move. Only a timed one's matter.
spec fn allowed_for(program: Program, evidence: Evidence, move: Move) -> Int {
  claim result >= 1

  if not 0 <= move.at < min(program.code.size, code_space) { return 1 }
  instruction = program.code[move.at]
  to = instruction.successor(move.at, move.is_taken) else return 1
  some(some(known)) = evidence.known.get(move.at) else return 1
  some(:timed(left)) = evidence.stages.get(move.at) else return 1
  some(:timed(next)) = evidence.stages.get(to) else return 1
  max(allowance(instruction, move.is_taken, known, left, next) else 1, 1)
}

spec fn allowed_in_all(program: Program, evidence: Evidence, moves: [Move]) -> Int {
  moves.sum(move => allowed_for(program, evidence, move))
}

proof fn countdown_is_right(
  instruction: Instruction,
  known: Known,
  values: Values,
  answer: u8,
  left: Remaining,
  next: Remaining,
) {
  require holds(known, values)
  claim if allowance(instruction, instruction.is_taken(values), known, left, next)
      is some(allowed) {
    cycles_left(next, instruction.execute(values, answer)) + allowed == cycles_left(left, values)
  }

  prove every register in 0..register_count {
    if lap_change(
      instruction,
      instruction.is_taken(values),
      known,
      register,
      left.laps[register],
      next.laps[register],
    ) is some(change) {
      share(next.laps[register], instruction.execute(values, answer)[register])
        == share(left.laps[register], values[register]) + change
    }
  }
}

proof fn step_is_sound(
  program: Program,
  evidence: Evidence,
  delay: Cycles,
  fit: Fit,
  world: World,
  state: State,
) {
  require fits_delay(program, evidence, delay, fit), is_described(evidence, state)

  spec after = step(program.code, world, state)
  spec move = Move { at: state.at, is_taken: program.code[state.at].is_taken(state.values) }
  spec allowed = allowed_for(program, evidence, move)
  claim is_described(evidence, after)
  claim if evidence.stages[state.at] is :astray {
    evidence.stages[after.at] is :astray or restarts(program, state.at, after.at)
  }

  claim if state.at != program.end and evidence.stages[state.at] is :timed(left) {
    after.cycles > state.cycles and match evidence.stages[after.at] {
      :timed(next) => cycles_left(next, after.values) + allowed == cycles_left(left, state.values)
        and after.cycles - state.cycles <= allowed
        and (fit == :at_most or after.cycles - state.cycles == allowed)
      :astray => true
      :untimed => false
    }
  }

  instruction = program.code[state.at]
  is_taken = instruction.is_taken(state.values)
  answer = world.answers.get(state.accesses.size) else 0
  prove is_sound_edge(program, evidence, fit, state.at, is_taken)
  wait_is_found(program, evidence, delay, fit, state.at)
  if evidence.known[state.at] is some(known)
      and instruction.successor(state.at, is_taken) is some(to) {
    if state.at != program.end
        and evidence.stages[state.at] is :timed(left)
        and evidence.stages[to] is :timed(next) {
      countdown_is_right(instruction, known, state.values, answer, left, next)
    }
  }
}

proof fn run_is_described(
  program: Program,
  evidence: Evidence,
  delay: Cycles,
  fit: Fit,
  world: World,
  steps: Int,
) {
  require fits_delay(program, evidence, delay, fit)
  claim is_described(evidence, run(program.code, world, steps))

  if steps > 0 {
    run_is_described(program, evidence, delay, fit, world, steps - 1)
    step_is_sound(program, evidence, delay, fit, world, run(program.code, world, steps - 1))
  }
}

proof fn keeps_time(
  program: Program,
  evidence: Evidence,
  delay: Cycles,
  fit: Fit,
  world: World,
  started: Int,
  now: Int,
) {
  require fits_delay(program, evidence, delay, fit), 0 <= started <= now
  require run(program.code, world, started).at == program.start
  require every steps in started..now {
    run(program.code, world, steps).at != program.end
      and not restarts(
        program,
        run(program.code, world, steps).at,
        run(program.code, world, steps + 1).at,
      )
  }

  spec state = run(program.code, world, now)
  spec taken = state.cycles - run(program.code, world, started).cycles
  spec allowed = allowed_in_all(program, evidence, route(program, world, started, now))
  claim is_described(evidence, state)
  claim match evidence.stages[state.at] {
    :timed(left) => allowed + cycles_left(left, state.values) == delay
      and taken <= allowed
      and (fit == :at_most or taken == allowed)
    :astray => true
    :untimed => false
  }

  run_is_described(program, evidence, delay, fit, world, now)
  if now > started {
    keeps_time(program, evidence, delay, fit, world, started, now - 1)
    step_is_sound(program, evidence, delay, fit, world, run(program.code, world, now - 1))
  }
}

proof fn leaves_within(
  program: Program,
  evidence: Evidence,
  delay: Cycles,
  world: World,
  now: Int,
  limit: Int,
) {
  spec state = run(program.code, world, now)

  require has_delay(program, evidence, delay), now >= 0, limit >= 0, is_described(evidence, state)
  require if evidence.stages[state.at] is :timed(left) { cycles_left(left, state.values) < limit }
  decreases limit

  claim any later in now..=now + limit {
    not is_on_the_clock(program, evidence, run(program.code, world, later).at)
  }

  if is_on_the_clock(program, evidence, state.at) {
    step_is_sound(program, evidence, delay, :exactly, world, state)
    if limit > 0 {
      leaves_within(program, evidence, delay, world, now + 1, limit - 1)
    }
  }
}
