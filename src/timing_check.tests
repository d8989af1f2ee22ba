import ./helpers { program_of }
import ./region
import ./verify

fn evidence_for(program: Program) -> Evidence {
  verify.timing_evidence(program, region.find(program))
}

// Returns the delays that the check accepts, of those below 1,000.
fn accepted(lines: Str) -> List<Int> {
  program = program_of(".start | {lines} | .end | done: ret")
  evidence = evidence_for(program)
  List.filled_by(1000, delay => delay).filter(delay => has_delay(program, evidence, delay))
}

test "only the true delay is accepted" {
  expect accepted("jz done | nop") == [3]
  expect accepted("jz done | ret") == [3]
  expect accepted("mov r1, 2 | mov r2, 5 | a: djnz r2, a | djnz r1, a") == [790]
}

test "no delay is accepted for uneven routes" {
  expect accepted("jz done") == []
  expect accepted("mov r1, 9 | a: jz b | b: djnz r1, a") == []
}

test "evidence about other code is rejected" {
  evidence = evidence_for(program_of(".start | mov r1, 9 | a: nop | djnz r1, a | .end | ret"))
  (first, body, is_right) = each(
    ("mov r1, 9", "nop", true),
    ("mov r1, 8", "nop", false),
    ("mov r1, r2", "nop", false),
    ("mov r1, 9", "inc r1", false),
    ("mov r1, 9", "ret", false),
  )
  program = program_of(".start | {first} | a: {body} | djnz r1, a | .end | ret")
  expect has_delay(program, evidence, 37) == is_right
}

test "a route can't be excused by calling it astray" {
  program = program_of(".start | jz a | mul r0, r0 | .end | a: ret")
  var evidence = evidence_for(program_of(".start | jz a | nop | .end | a: ret"))
  evidence.stages[1] = each(:astray, :untimed)
  expect not has_delay(program, evidence, 3)
}

test "uneven routes fit within the slowest one's delay, and no less" {
  program = program_of(".start | mov r1, 9 | a: jz b | b: djnz r1, a | .end | ret")
  expect fits_delay(program, evidence_for(program), 55, :at_most)
  expect not fits_delay(program, evidence_for(program), 54, :at_most)
}

test "a loop of unknown length doesn't fit, however much time it's allowed" {
  roomy = program_of(".start | mov r1, 200 | a: mul r0, r0 | djnz r1, a | .end | b: ret")
  (lines, is_counted) = each(
    ("mov r1, 2 | a: nop | djnz r1, a", true),
    ("in r1, 0 | a: nop | djnz r1, a", false),
    ("mov r1, 2 | a: dec r1 | djnz r1, a", false),
    ("mov r1, 2 | a: jz b | djnz r1, a", false),
    ("mov r1, 2 | a: jz a | djnz r1, a", false),
    ("mov r1, 2 | a: nop | jnz a", false),
  )
  program = program_of(".start | {lines} | .end | b: ret")
  evidence = Evidence { ..evidence_for(roomy), known: constants.find(program) }
  expect fits_delay(program, evidence, 2401, :at_most) == is_counted
}

test "only the wait may lead back to the start" {
  waiting = program_of("nop | a: nop | .start | b: jz a | .end | ret")
  var evidence = evidence_for(waiting)
  expect has_delay(waiting, evidence, 2)

  // Here `a` can't run before the start does, whatever the evidence says.
  polling = program_of("jmp b | a: nop | .start | b: jz a | .end | ret")
  evidence.lead_ins[1] = each(
    none,
    LeadIn { from: 0, hops: 0 },
    LeadIn { from: 0, hops: 1 },
    LeadIn { from: 2, hops: 2 },
  )
  evidence.lead_ins[2] = each(none, LeadIn { from: 0, hops: 1 })
  expect not has_delay(polling, evidence, 2)
}
