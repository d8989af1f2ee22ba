import ./helpers { program_of }
import ./refusal { Reason }

fn region_of(lines: Str) -> Region { find(program_of("{lines} | .end | done: ret")) }

fn refusal_of(lines: Str) -> (Reason, Size)? {
  _ = find(program_of("{lines} | .end | done: ret")) catch Refusal(e) { return (e.reason, e.at) }
  none
}

test "the region is what lies between the marks" {
  region = region_of("wait: jz wait | .start | jc away | jmp done | away: jnz away | ret")
  expect region.order == [1, 2, 5] and region.loops.is_empty()
  expect region.exits == [Edge { from: 1, to: 3, is_taken: true }]
}

test "a jump backward needn't be a loop" {
  expect region_of(".start | jmp b | a: jmp done | b: jmp a").order == [0, 2, 1, 3]
}

test "a loop around both marks isn't between them" {
  expect find(program_of(".start | a: nop | .end | jmp a")).order == [0, 1]
}

test "a loop's count may be loaded before the start, and 0 means 256" {
  [found] = region_of("mov r1, 0 | .start | nop | a: jz b | nop | b: djnz r1, a").loops
    else panic("expected one loop")
  expect found.members == [2, 3, 4] and found.counter == 1
  expect found.entries.map(entry => entry.repeats) == [255]
}

test "two loops may share a head" {
  loops = region_of(".start | mov r1, 3 | mov r2, 5 | a: djnz r2, a | djnz r1, a").loops
  expect loops.map(found => found.counter) == [2, 1]
  expect loops[0].entries.map(entry => entry.repeats) == [4, 255]
}

test "a route has to join the marks" {
  expect refusal_of("ret | .start | nop") == (:start_unreachable, 1)
  expect refusal_of(".start | ret") == (:end_unreachable, 0)
}

test "every loop of unknown length is refused" {
  expect refusal_of(".start | nop | a: in r0, 0 | tst r0 | jz a") == (:loop_not_counted, 3)
  expect refusal_of(".start | mov r1, 2 | a: djnz r1, done | jmp a") == (:loop_not_counted, 2)
  expect refusal_of("a: nop | .start | jz a") == (:start_in_loop, 1)
  expect refusal_of("mov r1, 2 | .start | a: djnz r1, a") == (:start_in_loop, 1)
  expect refusal_of(".start | mov r1, 2 | a: jz done | djnz r1, a") == (:loop_left_early, 1)
  expect refusal_of(".start | mov r1, 2 | jz b | a: nop | b: djnz r1, a") == (:loop_entered_late, 1)
  expect refusal_of(".start | mov r1, 2 | a: inc r1 | djnz r1, a") == (:counter_changed, 1)
  expect refusal_of(".start | in r1, 0 | a: djnz r1, a") == (:count_unknown, 1)
  expect refusal_of(".start | mov r1, 2 | jz a | mov r1, 3 | a: djnz r1, a") == (:count_unknown, 3)
}

test "a loop may read its counter, but nothing in it may write that" {
  writer = each(
    "mov r1, 2",
    "add r1, 0",
    "swap r1",
    "xchg r0, r1",
    "xchg r1, r0",
    "ld r1, 0",
    "in r1, 0",
    "djnz r1, b",
  )
  expect refusal_of(".start | mov r1, 2 | a: {writer} | b: djnz r1, a") == (:counter_changed, 1)

  reader = each("mov r0, r1", "cmp r1, 1", "tst r1", "xchg r1, r1", "ld r0, r1", "out 0, r1")
  expect refusal_of(".start | mov r1, 2 | a: {reader} | djnz r1, a") is none
}

test "a loop of unknown length can't hide inside a counted one" {
  expect refusal_of(".start | mov r1, 2 | a: jz a | djnz r1, a") == (:loop_not_counted, 1)
  expect refusal_of(".start | mov r1, 2 | a: djnz r1, a | djnz r1, a") == (:counter_changed, 1)

  // The inner count is 2 on the outer loop's first lap, and 256 on its second.
  expect refusal_of(".start | mov r1, 2 | mov r2, 2 | a: nop | b: djnz r2, b | djnz r1, a")
    == (:count_unknown, 3)
}
