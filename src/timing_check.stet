// Checks a program's delay, and that its loops have known lengths. It trusts nothing that the rest
// of the pass found.
//
// The evidence gives a formula, for each timed instruction, for the cycles that are left until the
// end mark. If each edge lowers that by just what it takes, then so does every route. If each
// lowers it by a fixed amount that may be more, then no route has room for one more lap.
part proofs/timing, proofs/loops, proofs/wait

import ./constants { Known }
import ./execution { State, World, run, step }
import ./processor { Instruction, Register, Values, code_space, register_count }
import ./program { Program }
import ./promises { Comparison, Move, Steps, Trip, always_takes, differs_by_laps, duration }
import ./promises { has_loop_of_unknown_length, is_timed, joins_the_marks, leads_to_end, route }
import ./promises { bypasses_start, is_in_wait, restarts, takes_at_most }
import ./timeline { max_cycles }

pub type Cycles = Int where 0 <= it <= max_cycles

// The cycles left are `base`, plus each register's `lap` for each repeat that it has yet to count.
pub data Remaining { base: Cycles, laps: [Cycles; register_count] }

pub type Stage =
  | timed(Remaining)
  | astray  // The end can't be reached from here, except by way of the wait.
  | untimed

// Shows that an instruction can run before the start first does: it can follow `from`, and so be
// `hops` from the first instruction.
pub data LeadIn { from: Size, hops: Size }

pub data Evidence { known: List<Known?>, stages: List<Stage>, lead_ins: List<LeadIn?> }

// How the cycles that an edge takes have to compare with those that the evidence allows it.
pub type Fit = exactly | at_most

// If the check passes, then every run gets to the end mark `delay` cycles after the latest start
// mark, whatever its registers began with and whatever it reads.
pub proof fn delay_is_exact(program: Program, evidence: Evidence, delay: Cycles) {
  require has_delay(program, evidence, delay)

  claim always_takes(program, delay)

  prove every trip: Trip {
    if joins_the_marks(program, trip) { duration(program, trip) == delay }
  } by {
    keeps_time(program, evidence, delay, :exactly, trip.world, trip.started, trip.ended)
  }
}

// Even if the routes differ, none is slower than `delay`, and their loops have known lengths.
pub proof fn loops_are_counted(program: Program, evidence: Evidence, delay: Cycles, fit: Fit) {
  require fits_delay(program, evidence, delay, fit)

  claim takes_at_most(program, delay)
  claim not has_loop_of_unknown_length(program)

  prove every trip: Trip {
    every hops: Steps {
      if is_timed(program, trip)
          and leads_to_end(program, run(program.code, trip.world, trip.ended).at, hops.count) {
        duration(program, trip) <= delay
      }
    }
  } by {
    is_not_late(program, evidence, delay, fit, trip, hops.count)
  }

  prove every pair: Comparison { not differs_by_laps(program, pair) } by {
    has_no_spare_lap(program, evidence, delay, fit, pair)
  }
}

pub spec fn is_on_the_clock(program: Program, evidence: Evidence, at: Int) -> Bool {
  at != program.end and evidence.stages.get(at) is some(:timed(_))
}

// This is more than any `Remaining` can come to.
pub const step_limit = max_cycles * 256 * register_count

// No run stays in the timed code forever.
pub proof fn never_stalls(
  program: Program,
  evidence: Evidence,
  delay: Cycles,
  world: World,
  now: Int,
) {
  require has_delay(program, evidence, delay), now >= 0

  claim any later in now..=now + step_limit {
    not is_on_the_clock(program, evidence, run(program.code, world, later).at)
  }

  run_is_described(program, evidence, delay, :exactly, world, now)
  leaves_within(program, evidence, delay, world, now, step_limit)
}

pub fn has_delay(program: Program, evidence: Evidence, delay: Cycles) -> Bool {
  fits_delay(program, evidence, delay, :exactly)
}

pub fn fits_delay(program: Program, evidence: Evidence, delay: Cycles, fit: Fit) -> Bool {
  size = program.code.size
  if evidence.known.size != size or evidence.stages.size != size { return false }
  if evidence.lead_ins.size != size { return false }
  if size > code_space or program.start >= size or program.end >= size { return false }

  evidence.known[0] is some(known)
    and known.all(value => value is none)
    and is_fixed(evidence.stages[program.start], delay)
    and is_fixed(evidence.stages[program.end], 0)
    and (every at in 0..size { is_sound_lead_in(program, evidence.lead_ins, at) })
    and every at in 0..size {
      is_sound_edge(program, evidence, fit, at, false)
        and is_sound_edge(program, evidence, fit, at, true)
    }
}

fn is_fixed(stage: Stage, cycles: Cycles) -> Bool {
  stage is :timed(left) and left.base == cycles and left.laps.all(lap => lap == 0)
}

fn is_sound_lead_in(program: Program, lead_ins: [LeadIn?], at: Size) -> Bool {
  require at < program.code.size, lead_ins.size == program.code.size

  LeadIn { from, hops } = lead_ins[at] else return true
  if at == program.start { return false }
  if hops == 0 { return at == 0 }
  some(some(earlier)) = lead_ins.get(from) else return false
  earlier.hops == hops - 1
    and (program.code[from].successor(from, false) == at
      or program.code[from].successor(from, true) == at)
}

fn is_sound_edge(
  program: Program,
  evidence: Evidence,
  fit: Fit,
  from: Size,
  is_taken: Bool,
) -> Bool {
  require from < program.code.size
  require evidence.known.size == program.code.size, evidence.stages.size == program.code.size
  require evidence.lead_ins.size == program.code.size

  instruction = program.code[from]
  to = instruction.successor(from, is_taken)
    else return instruction != :ret or from == program.end or evidence.stages[from] is not :timed(_)
  if to >= program.code.size { return false }

  before = evidence.known[from] else return true
  after = evidence.known[to] else return false
  keeps_constants = every register in 0..register_count {
    after[register] is none
      or after[register] == constants.value_after(instruction, is_taken, before, register)
  }

  if not keeps_constants { return false }

  match (evidence.stages[from], evidence.stages[to]) {
    (:untimed, _) | (_, :astray) => true
    (:astray, _) => to == program.start and evidence.lead_ins[from] is not none
    (:timed(_), _) if from == program.end => true
    (:timed(left), :timed(next)) => {
      allowed = allowance(instruction, is_taken, before, left, next) else return false
      match fit {
        :exactly => instruction.cycles(is_taken) == allowed
        :at_most => instruction.cycles(is_taken) <= allowed
      }
    }
    else => false
  }
}

// Returns how far the cycles left fall along an edge, if that's the same in every run.
fn allowance(
  instruction: Instruction,
  is_taken: Bool,
  known: Known,
  left: Remaining,
  next: Remaining,
) -> Int? {
  var change = next.base - left.base
  for register in 0..register_count {
    change += try lap_change(
      instruction,
      is_taken,
      known,
      register,
      left.laps[register],
      next.laps[register],
    )
  }

  -change
}

// Returns how one register's share of the cycles left changes, if that's the same in every run.
fn lap_change(
  instruction: Instruction,
  is_taken: Bool,
  known: Known,
  register: Register,
  lap: Cycles,
  next_lap: Cycles,
) -> Int? {
  is_counted = instruction is :jump(:count_down(counter), _) and counter == register
  if lap == next_lap and not instruction.writes(register) { return 0 }
  if lap == next_lap and is_counted and is_taken { return -lap }

  // Otherwise its share has to be 0 now, and a constant afterward.
  if lap != 0 and (is_taken or not is_counted) { return none }
  if next_lap == 0 { return 0 }
  count = try constants.value_after(instruction, is_taken, known, register)
  next_lap * Int(count -% 1)
}
