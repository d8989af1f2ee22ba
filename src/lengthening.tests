import ./assembly
import ./emulator
import ./helpers { source }

test "the laps that are counted are those that run" {
  counts: List<u8> = [each(u8(1), 3), each(u8(1), 2), each(u8(1), 4)]
  loads = List.filled_by(3, n => "mov r{n}, {counts[n]}").join(" | ")
  reload = each("", "mov r0, 2 | ")
  jumps = "djnz r0, a | {reload}djnz r1, a | mov r1, 3 | djnz r2, a"
  text = source("{loads} | .start | nop | a: out 0, r0 | {jumps} | .end | ret")
  program = assembly.parse(text).program
  laps = common_laps(program, region.find(program))
  expect laps.get(5) == emulator.run(emulator.load(text), 0).accesses.size
}
