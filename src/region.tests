import ./helpers { program_of }
import ./refusal { Reason }

fn region_of(lines: Str) -> Region { find(program_of("{lines} | .end | done: ret")) }

fn refusal_of(lines: Str) -> (Reason, Size)? {
  _ = find(program_of("{lines} | .end | done: ret")) catch Refusal(e) { return (e.reason, e.at) }
  none
}

test "the region is what lies between the marks" {
  region = region_of("wait: jz wait | .start | jc away | jmp done | away: jnz away | ret")
  expect region.order == [1, 2, 5] and region.loops.is_empty()
  expect region.exits
    == [Exit { edge: Edge { from: 1, to: 3, is_taken: true }, can_go_back: false }]
}

test "a jump backward needn't be a loop" {
  expect region_of(".start | jmp b | a: jmp done | b: jmp a").order == [0, 2, 1, 3]
}

test "a loop around both marks isn't between them" {
  expect find(program_of(".start | a: nop | .end | jmp a")).order == [0, 1]
}

test "a loop's count may be loaded before the start, and 0 means 256" {
  [found] = region_of("mov r1, 0 | .start | nop | a: jz b | nop | b: djnz r1, a").loops
    else panic("expected one loop")
  expect found.members == [2, 3, 4] and found.counter == 1
  expect found.entries.map(entry => entry.repeats) == [255]
}

test "two loops may share a head" {
  loops = region_of(".start | mov r1, 3 | mov r2, 5 | a: djnz r2, a | djnz r1, a").loops
  expect loops.map(found => found.counter) == [2, 1]
  expect loops[0].entries.map(entry => entry.repeats) == [4, 255]
}

test "a route has to join the marks" {
  expect refusal_of("ret | .start | nop") == (:start_unreachable, 1)
  expect refusal_of(".start | ret") == (:end_unreachable, 0)
}

test "every loop of unknown length is refused" {
  expect refusal_of(".start | nop | a: in r0, 0 | tst r0 | jz a") == (:loop_not_counted, 3)
  expect refusal_of(".start | mov r1, 2 | a: djnz r1, done | jmp a") == (:loop_not_counted, 2)
  expect refusal_of("nop | .start | a: jz a") == (:start_in_loop, 1)
  expect refusal_of("mov r1, 2 | .start | a: djnz r1, a") == (:start_in_loop, 1)
  expect refusal_of(".start | mov r1, 2 | a: jz done | djnz r1, a") == (:loop_left_early, 1)
  expect refusal_of(".start | mov r1, 2 | jz b | a: nop | b: djnz r1, a") == (:loop_entered_late, 1)
  expect refusal_of(".start | mov r1, 2 | a: inc r1 | djnz r1, a") == (:counter_changed, 1)
  expect refusal_of(".start | in r1, 0 | a: djnz r1, a") == (:count_unknown, 1)
  expect refusal_of(".start | mov r1, 2 | jz a | mov r1, 3 | a: djnz r1, a") == (:count_unknown, 3)
}

test "a loop may read its counter, but nothing in it may write that" {
  writer = each(
    "mov r1, 2",
    "add r1, 0",
    "swap r1",
    "xchg r0, r1",
    "xchg r1, r0",
    "ld r1, 0",
    "in r1, 0",
    "djnz r1, b",
  )
  expect refusal_of(".start | mov r1, 2 | a: {writer} | b: djnz r1, a") == (:counter_changed, 1)

  reader = each("mov r0, r1", "cmp r1, 1", "tst r1", "xchg r1, r1", "ld r0, r1", "out 0, r1")
  expect refusal_of(".start | mov r1, 2 | a: {reader} | djnz r1, a") is none
}

test "a loop of unknown length can't hide inside a counted one" {
  expect refusal_of(".start | mov r1, 2 | a: jz a | djnz r1, a") == (:loop_not_counted, 1)
  expect refusal_of(".start | mov r1, 2 | a: djnz r1, a | djnz r1, a") == (:counter_changed, 1)

  // The inner count is 2 on the outer loop's first lap, and 256 on its second.
  expect refusal_of(".start | mov r1, 2 | mov r2, 2 | a: nop | b: djnz r2, b | djnz r1, a")
    == (:count_unknown, 3)
}

// Returns where each route leaves the timed ones, and whether it can go back to the start.
fn exits_of(lines: Str) -> List<(Size, Bool)> {
  region_of(lines).exits.map(exit => (exit.edge.from, exit.can_go_back))
}

test "a route may go back through any part of the wait" {
  expect exits_of("a: nop | .start | jz a") == [(1, true)]
  expect exits_of("a: nop | b: jz b | c: nop | .start | jc {each("a", "b", "c")}") == [(3, true)]
  expect exits_of("a: nop | .start | jz done | b: jc b | jnc a | ret") == [(1, true)]

  // The way from `a` to the end is timed, and the route only leaves when it falls into `b`.
  expect exits_of("a: jc done | b: jz b | .start | jnz a") == [(0, true)]

  // The wait may first be reached by way of the end.
  [exit] = find(program_of(".end | a: nop | b: jz b | .start | jc b | jmp a")).exits
    else panic("expected one way out")
  expect exit.edge.from == 2 and exit.can_go_back
}

test "a part of the wait that can't get to the start is no way back" {
  expect exits_of("jz a | .start | jc done | a: ret") == [(1, false)]
}

test "a way back to the start that misses the wait is a loop" {
  expect refusal_of("a: jz a | .start | b: jc a | jnz b") == (:start_in_loop, 1)

  // In the first, `a` can't run before the start does. In the second, it has its own way to the
  // end.
  expect refusal_of("jmp b | a: nop | .start | b: jz a") == (:start_in_loop, 2)
  expect refusal_of("a: jc done | .start | jz a") == (:start_in_loop, 1)
}

test "polling that a false pulse can leave for the end is refused" {
  expect refusal_of("a: jc done | jz a | nop | .start | jz a") == (:loop_not_counted, 1)
}

test "a count that a false pulse has run down isn't known" {
  region = ".start | nop | b: jz a | djnz r1, b"
  expect refusal_of("mov r1, 4 | a: nop | {region}") == (:count_unknown, 4)
  expect refusal_of("nop | a: mov r1, 4 | {region}") is none
}
