// A routine with its two marks. It's entered at its first instruction.
import ./places { Places }
import ./processor { Instruction }

pub data Program {
  code: List<Instruction>,
  start: Size,
  end: Size,
  scratch: Places,  // What the caller doesn't need after `ret`.
}

pub fn Program.bytes(self) -> Int { @code.sum(instruction => instruction.bytes()) }
