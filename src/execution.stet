// What it means to run a program. The proofs about timing and values are stated in these terms.
import ./processor { Access, Instruction, Values }

pub spec data State {
  at: Int,
  values: Values,
  cycles: Int,
  accesses: List<Access>,  // All that memory and the ports have been asked to do, in order.
}

// All that a program can't control: what its registers and flags begin with, and the byte that each
// access gets, if it's a load.
pub data World { values: Values, answers: List<u8> }

// Runs one instruction. A program that has got to `ret` stays there.
pub spec fn step(code: [Instruction], world: World, state: State) -> State {
  if not 0 <= state.at < min(code.size, Size.max_items()) { return state }
  instruction = code[state.at]
  is_taken = instruction.is_taken(state.values)
  next = instruction.successor(state.at, is_taken) else return state
  State {
    at: next,
    values: instruction.execute(state.values, world.answers.get(state.accesses.size) else 0),
    cycles: state.cycles + instruction.cycles(is_taken),
    accesses: if instruction.access(state.values) is some(access) {
      state.accesses + [access]
    } else {
      state.accesses
    },
  }
}

// The state after some steps from the first instruction.
pub spec fn run(code: [Instruction], world: World, steps: Int) -> State {
  if steps <= 0 {
    return State { at: 0, values: world.values, cycles: 0, accesses: [] }
  }

  step(code, world, run(code, world, steps - 1))
}
