// Checks that padding can't go round forever, whatever its counters hold. Old padding may have been
// edited, so unlike new padding it needn't have a known length.
//
// The evidence makes a number of each instruction and the registers, with a digit for each level of
// loops. Every step through padding has to lower it.
part proofs/finish

import ./execution { State, World, run, step }
import ./processor { Instruction, Register, Values }
import ./program { Program }
import ./promises { Steps }
import ./value_check { Origin, is_in_padding, padding_finishes }

// A digit goes by its group first, and then by the laps that its counter has left.
pub data Digit { group: u32, counter: Register? }

// Each instruction's digit. The outermost level comes first.
pub type Level = List<Digit>

pub proof fn descent_finishes(program: Program, origins: [Origin], levels: [Level]) {
  require always_descends(program, origins, levels)

  claim padding_finishes(program, origins, ceiling(levels.size))

  prove every world: World {
    every now: Steps {
      if now.count >= 0 {
        any later in now.count..=now.count + ceiling(levels.size) {
          not is_in_padding(program, origins, world, later)
        }
      }
    }
  } by {
    leaves_within(program, origins, levels, world, now.count, ceiling(levels.size))
  }
}

pub fn always_descends(program: Program, origins: [Origin], levels: [Level]) -> Bool {
  size = program.code.size
  origins.size == size and (levels.all(level => level.size == size)) and every at in 0..size {
    not origins[at].is_padding
      or (program.code[at] != :ret
        and descends(program, levels, at, false)
        and descends(program, levels, at, true))
  }
}

// Returns true if one digit falls along the edge, and those before it stay the same.
fn descends(program: Program, levels: [Level], from: Size, is_taken: Bool) -> Bool {
  require from < program.code.size, every level in levels { level.size == program.code.size }

  instruction = program.code[from]
  to = instruction.successor(from, is_taken) else return true
  to < program.code.size and any depth in 0..levels.size {
    falls(instruction, is_taken, levels[depth][from], levels[depth][to])
      and every outer in 0..depth { stays(instruction, levels[outer][from], levels[outer][to]) }
  }
}

fn falls(instruction: Instruction, is_taken: Bool, here: Digit, next: Digit) -> Bool {
  is_counted = instruction is :jump(:count_down(counter), _) and here.counter == counter
  next.group < here.group or (next == here and is_counted and is_taken)
}

fn stays(instruction: Instruction, here: Digit, next: Digit) -> Bool {
  next == here and not (here.counter is some(counter) and instruction.writes(counter))
}
