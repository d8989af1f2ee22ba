// Checks that padded code does what the original did. It trusts nothing that the pass found.
part proofs/values

import ./execution { State, World, run, step }
import ./places { Places }
import ./processor { Instruction, Place, place_count }
import ./program { Program }
import ./promises { Steps, can_follow, does_the_same, events, history, returned_values }

// The original instruction that a padded program's instruction is a copy of, or is padding before.
// One that nothing leads to, as old padding may be, has no origin to fit.
pub data Origin { at: Size, is_padding: Bool, can_run: Bool = true }

pub data Evidence {
  origins: List<Origin>,  // For each instruction of the padded program.
  live: List<Places>,     // For each instruction of the original.
}

pub spec fn is_in_padding(padded: Program, origins: [Origin], world: World, steps: Int) -> Bool {
  origins.get(run(padded.code, world, steps).at) is some(origin) and origin.is_padding
}

// Returns true if no run stays in padding for more than `limit` steps at a time.
pub spec fn padding_finishes(padded: Program, origins: [Origin], limit: Int) -> Bool {
  every world: World {
    every now: Steps {
      if now.count >= 0 {
        any later in now.count..=now.count + limit {
          not is_in_padding(padded, origins, world, later)
        }
      }
    }
  }
}

// If the check passes and the padding finishes, then only timing can tell the two programs apart.
pub proof fn behavior_is_kept(original: Program, padded: Program, evidence: Evidence, limit: Int) {
  require behaves_alike(original, padded, evidence)
  require padding_finishes(padded, evidence.origins, limit)

  claim does_the_same(original, padded)

  // One lemma for each direction. Only the second needs the padding to finish.
  does_nothing_new(original, padded, evidence)
  leaves_nothing_out(original, padded, evidence, limit)
}

pub fn behaves_alike(original: Program, padded: Program, evidence: Evidence) -> Bool {
  if evidence.live.size != original.code.size or evidence.origins.size != padded.code.size {
    return false
  }

  padded.scratch == original.scratch
    and evidence.origins.first() is some(entry)
    and entry.at == 0
    and entry.can_run
    and (every at in 0..original.code.size { covers_all_uses(original, evidence.live, at) })
    and (every at in 0..padded.code.size { fits_its_origin(original, padded, evidence, at) })
}

// Returns true if all that the instruction needs, or hands on, counts as live before it.
fn covers_all_uses(program: Program, live: [Places], at: Size) -> Bool {
  require at < program.code.size, live.size == program.code.size

  instruction = program.code[at]
  every place in 0..place_count {
    is_needed = instruction.reads(place) or (instruction == :ret and not program.scratch.has(place))
    is_needed_later = is_live_at(live, instruction.successor(at, false), place)
      or is_live_at(live, instruction.successor(at, true), place)
    live[at].has(place) or not (is_needed or (is_needed_later and not instruction.writes(place)))
  }
}

fn is_live_at(live: [Places], at: Int?, place: Place) -> Bool {
  at is some(index) and live.get(index) is some(found) and found.has(place)
}

fn fits_its_origin(original: Program, padded: Program, evidence: Evidence, at: Size) -> Bool {
  require at < padded.code.size
  require evidence.origins.size == padded.code.size, evidence.live.size == original.code.size

  (instruction, origin) = (padded.code[at], evidence.origins[at])
  if not origin.can_run { return true }
  own = original.code.get(origin.at) else return false
  if (at == padded.start) != (origin.at == original.start and not origin.is_padding) {
    return false
  }

  if (at == padded.end) != (origin.at == original.end and not origin.is_padding) { return false }

  if origin.is_padding {
    is_harmless(instruction, evidence.live[origin.at])
      and leads_to(evidence.origins, instruction.successor(at, false), origin.at)
      and leads_to(evidence.origins, instruction.successor(at, true), origin.at)
  } else {
    without_target(instruction) == without_target(own)
      and leads_to(
        evidence.origins,
        instruction.successor(at, false),
        own.successor(origin.at, false),
      )
      and leads_to(
        evidence.origins,
        instruction.successor(at, true),
        own.successor(origin.at, true),
      )
  }
}

fn is_harmless(instruction: Instruction, live: Places) -> Bool {
  instruction is not :load(_, _, _) | :store(_, _, _) | :ret
    and every place in 0..place_count { not (live.has(place) and instruction.writes(place)) }
}

// Returns true unless there's a next instruction, and it has the wrong origin.
fn leads_to(origins: [Origin], next: Int?, expected: Int?) -> Bool {
  at = next else return true
  origins.get(at) is some(origin) and origin.can_run and expected == origin.at
}

fn without_target(instruction: Instruction) -> Instruction {
  if instruction is :jump(condition, _) { :jump(condition, 0) } else { instruction }
}
