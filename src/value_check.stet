// Checks that padded code does what the original did. It trusts nothing that the pass found.
part proofs/values

import ./execution { State, World, run, step }
import ./places { Places }
import ./processor { Instruction, Place, place_count }
import ./program { Program }
import ./promises { Steps, can_follow, does_the_same, events, history, returned_values }

// The original instruction that a padded program's instruction is a copy of, or is padding before.
// One that nothing leads to, as old padding may be, has no origin to fit.
pub data Origin { at: Size, is_padding: Bool, can_run: Bool = true }

pub data Evidence {
  origins: List<Origin>,  // For each instruction of the padded program.
  live: List<Places>,     // For each instruction of the original.
}

pub spec fn is_in_padding(padded: Program, origins: [Origin], world: World, steps: Int) -> Bool {
  origins.get(run(padded.code, world, steps).at) is some(origin) and origin.is_padding
}

// How many of a padded program's first steps weren't padding.
pub spec fn own_steps(padded: Program, origins: [Origin], world: World, steps: Int) -> Int {
  claim result >= 0

  if steps <= 0 { return 0 }
  own_steps(padded, origins, world, steps - 1)
    + if is_in_padding(padded, origins, world, steps - 1) { 0 } else { 1 }
}

// If the check passes, then the two programs keep in step in every run, apart from the padding.
pub proof fn padding_is_harmless(
  original: Program,
  padded: Program,
  evidence: Evidence,
  world: World,
  steps: Int,
) {
  require behaves_alike(original, padded, evidence)

  spec now = run(padded.code, world, steps)
  spec before = run(original.code, world, own_steps(padded, evidence.origins, world, steps))

  // Memory and the ports see the same accesses, with the same values, in the same order.
  claim now.accesses == before.accesses

  // It returns where the original does, and the caller gets the same values.
  claim if padded.code.get(now.at) == :ret {
    original.code.get(before.at) == :ret and every place in 0..place_count {
      original.scratch.has(place) or now.values[place] == before.values[place]
    }
  }

  // The marks are on the same instructions.
  claim evidence.origins.get(now.at) is some(origin)
    and (now.at == padded.start) == (before.at == original.start and not origin.is_padding)
    and (now.at == padded.end) == (before.at == original.end and not origin.is_padding)

  keeps_in_step(original, padded, evidence, world, steps)
}

// Returns true if no run stays in padding for more than `limit` steps at a time.
pub spec fn padding_finishes(padded: Program, origins: [Origin], limit: Int) -> Bool {
  every world: World {
    every now: Steps {
      if now.count >= 0 {
        any later in now.count..=now.count + limit {
          not is_in_padding(padded, origins, world, later)
        }
      }
    }
  }
}

// If the padding also finishes, then only their timing can tell the two programs apart.
pub proof fn behavior_is_kept(original: Program, padded: Program, evidence: Evidence, limit: Int) {
  require behaves_alike(original, padded, evidence)
  require padding_finishes(padded, evidence.origins, limit)

  claim does_the_same(original, padded)

  // One lemma for each direction. Only the second needs the padding to finish.
  does_nothing_new(original, padded, evidence)
  leaves_nothing_out(original, padded, evidence, limit)
}

pub fn behaves_alike(original: Program, padded: Program, evidence: Evidence) -> Bool {
  if evidence.live.size != original.code.size or evidence.origins.size != padded.code.size {
    return false
  }

  padded.scratch == original.scratch
    and evidence.origins.first() is some(entry)
    and entry.at == 0
    and entry.can_run
    and (every at in 0..original.code.size { covers_all_uses(original, evidence.live, at) })
    and (every at in 0..padded.code.size { fits_its_origin(original, padded, evidence, at) })
}

// Returns true if all that the instruction needs, or hands on, counts as live before it.
fn covers_all_uses(program: Program, live: [Places], at: Size) -> Bool {
  require at < program.code.size, live.size == program.code.size

  instruction = program.code[at]
  every place in 0..place_count {
    is_needed = instruction.reads(place) or (instruction == :ret and not program.scratch.has(place))
    is_needed_later = is_live_at(live, instruction.successor(at, false), place)
      or is_live_at(live, instruction.successor(at, true), place)
    live[at].has(place) or not (is_needed or (is_needed_later and not instruction.writes(place)))
  }
}

fn is_live_at(live: [Places], at: Int?, place: Place) -> Bool {
  at is some(index) and live.get(index) is some(found) and found.has(place)
}

fn fits_its_origin(original: Program, padded: Program, evidence: Evidence, at: Size) -> Bool {
  require at < padded.code.size
  require evidence.origins.size == padded.code.size, evidence.live.size == original.code.size

  (instruction, origin) = (padded.code[at], evidence.origins[at])
  if not origin.can_run { return true }
  own = original.code.get(origin.at) else return false
  if (at == padded.start) != (origin.at == original.start and not origin.is_padding) {
    return false
  }

  if (at == padded.end) != (origin.at == original.end and not origin.is_padding) { return false }

  if origin.is_padding {
    is_harmless(instruction, evidence.live[origin.at])
      and leads_to(evidence.origins, instruction.successor(at, false), origin.at)
      and leads_to(evidence.origins, instruction.successor(at, true), origin.at)
  } else {
    without_target(instruction) == without_target(own)
      and leads_to(
        evidence.origins,
        instruction.successor(at, false),
        own.successor(origin.at, false),
      )
      and leads_to(
        evidence.origins,
        instruction.successor(at, true),
        own.successor(origin.at, true),
      )
  }
}

fn is_harmless(instruction: Instruction, live: Places) -> Bool {
  instruction is not :load(_, _, _) | :store(_, _, _) | :ret
    and every place in 0..place_count { not (live.has(place) and instruction.writes(place)) }
}

// Returns true unless there's a next instruction, and it has the wrong origin.
fn leads_to(origins: [Origin], next: Int?, expected: Int?) -> Bool {
  at = next else return true
  origins.get(at) is some(origin) and origin.can_run and expected == origin.at
}

fn without_target(instruction: Instruction) -> Instruction {
  if instruction is :jump(condition, _) { :jump(condition, 0) } else { instruction }
}
