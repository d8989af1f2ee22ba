// Finds the registers that hold a constant, which is how a loop's count is known.
import ./processor { Instruction, Register, register_count }
import ./program { Program }

// Each register's value, if it's the same however the program got here.
pub type Known = [u8?; register_count]

// Returns what's known before each instruction, or none for one that can never run.
pub fn find(program: Program) -> List<Known?> {
  var found: List<Known?> = List.filled(program.code.size, none), pending: List<Size> = [0]
  nothing: Known = [none; register_count]
  found[0] = nothing
  while pending.pop() is some(at) {
    before = found[at] else panic("only instructions that were reached are pending")
    for edge in program.edges_from(at) {
      var merged = nothing
      for register in 0..register_count {
        value = value_after(program.code[at], edge.is_taken, before, register)
        agrees = found[edge.to].map(earlier => earlier[register] == value) else true
        if agrees { merged[register] = value }
      }

      if found[edge.to] != merged {
        found[edge.to] = merged
        pending.push(edge.to)
      }
    }
  }

  found
}

pub fn value_after(
  instruction: Instruction,
  is_taken: Bool,
  before: Known,
  register: Register,
) -> u8? {
  if not instruction.writes(register) { return before[register] }
  match instruction {
    :binary(:move, _, :constant(value)) => value
    :jump(:count_down(_), _) if not is_taken => 0
    else => none
  }
}
