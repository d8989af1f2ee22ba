// The cycles so far plus the cycles left stay the same at each step from the start mark.
part of timing_check

spec fn holds(known: Known, values: Values) -> Bool {
  every register in 0..register_count {
    if known[register] is some(value) { values[register] == value }
  }
}

spec fn is_described(evidence: Evidence, state: State) -> Bool {
  0 <= state.at < evidence.known.size
    and evidence.known[state.at] is some(known)
    and holds(known, state.values)
}

spec fn share(lap: Int, count: u8) -> Int {
  claim if 0 <= lap <= max_cycles { 0 <= result <= 255 * max_cycles }

  lap * Int(count -% 1)
}

spec fn cycles_left(left: Remaining, values: Values) -> Int {
  left.base
    + share(left.laps[0], values[0])
    + share(left.laps[1], values[1])
    + share(left.laps[2], values[2])
    + share(left.laps[3], values[3])
    + share(left.laps[4], values[4])
    + share(left.laps[5], values[5])
    + share(left.laps[6], values[6])
    + share(left.laps[7], values[7])
}

proof fn countdown_is_right(
  instruction: Instruction,
  known: Known,
  values: Values,
  answer: u8,
  left: Remaining,
  next: Remaining,
) {
  require holds(known, values)
  require counts_down(instruction, instruction.is_taken(values), known, left, next)
  claim cycles_left(next, instruction.execute(values, answer))
      + instruction.cycles(instruction.is_taken(values))
    == cycles_left(left, values)

  prove every register in 0..register_count {
    if lap_change(
      instruction,
      instruction.is_taken(values),
      known,
      register,
      left.laps[register],
      next.laps[register],
    ) is some(change) {
      share(next.laps[register], instruction.execute(values, answer)[register])
        == share(left.laps[register], values[register]) + change
    }
  }
}

proof fn step_is_sound(
  program: Program,
  evidence: Evidence,
  delay: Cycles,
  world: World,
  state: State,
) {
  require has_delay(program, evidence, delay), is_described(evidence, state)

  spec after = step(program.code, world, state)
  claim is_described(evidence, after)
  claim if evidence.stages[state.at] is :astray { evidence.stages[after.at] is :astray }
  claim if state.at != program.end and evidence.stages[state.at] is :timed(left) {
    after.cycles > state.cycles and match evidence.stages[after.at] {
      :timed(next) => after.cycles + cycles_left(next, after.values)
        == state.cycles + cycles_left(left, state.values)
      :astray => true
      :untimed => false
    }
  }

  instruction = program.code[state.at]
  is_taken = instruction.is_taken(state.values)
  answer = world.answers.get(state.accesses.size) else 0
  prove is_sound_edge(program, evidence, state.at, is_taken)
  if evidence.known[state.at] is some(known)
      and instruction.successor(state.at, is_taken) is some(to) {
    if state.at != program.end
        and evidence.stages[state.at] is :timed(left)
        and evidence.stages[to] is :timed(next) {
      countdown_is_right(instruction, known, state.values, answer, left, next)
    }
  }
}

proof fn run_is_described(
  program: Program,
  evidence: Evidence,
  delay: Cycles,
  world: World,
  steps: Int,
) {
  require has_delay(program, evidence, delay)
  claim is_described(evidence, run(program.code, world, steps))

  if steps > 0 {
    run_is_described(program, evidence, delay, world, steps - 1)
    step_is_sound(program, evidence, delay, world, run(program.code, world, steps - 1))
  }
}

proof fn keeps_time(
  program: Program,
  evidence: Evidence,
  delay: Cycles,
  world: World,
  started: Int,
  now: Int,
) {
  require has_delay(program, evidence, delay), 0 <= started <= now
  require run(program.code, world, started).at == program.start
  require every steps in started..now { run(program.code, world, steps).at != program.end }

  spec state = run(program.code, world, now)
  claim is_described(evidence, state)
  claim match evidence.stages[state.at] {
    :timed(left) => state.cycles + cycles_left(left, state.values)
      == run(program.code, world, started).cycles + delay
    :astray => true
    :untimed => false
  }

  run_is_described(program, evidence, delay, world, now)
  if now > started {
    keeps_time(program, evidence, delay, world, started, now - 1)
    step_is_sound(program, evidence, delay, world, run(program.code, world, now - 1))
  }
}

proof fn leaves_within(
  program: Program,
  evidence: Evidence,
  delay: Cycles,
  world: World,
  now: Int,
  limit: Int,
) {
  spec state = run(program.code, world, now)

  require has_delay(program, evidence, delay), now >= 0, limit >= 0, is_described(evidence, state)
  require if evidence.stages[state.at] is :timed(left) { cycles_left(left, state.values) < limit }
  decreases limit

  claim any later in now..=now + limit {
    not is_on_the_clock(program, evidence, run(program.code, world, later).at)
  }

  if is_on_the_clock(program, evidence, state.at) {
    step_is_sound(program, evidence, delay, world, state)
    if limit > 0 {
      leaves_within(program, evidence, delay, world, now + 1, limit - 1)
    }
  }
}
