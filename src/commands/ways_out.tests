// Routes that leave before the end mark, as a false pulse does.
import server/scenarios { CommandResult, read_file, run_command, write_file }
import ../helpers { heading, padding, source }
import ../main { with_tool }
import ../report { goes_back }

const wait = "wait: in r0, 0 | tst r0 | jz wait"

const stamp = "stamp: in r0, 3 | out 4, r0 | jmp wait"

const check_again = "in r1, 3 | in r0, 0 | tst r0 | jz wait"

// Without `.delay` this takes 10 cycles, and the shortest delay is 7.
const join_before_way_out = "jc other | .start | jz check | jmp check | other: inc r1 | check: jc gone | .end | ret | gone: ret"

// They are allowed and reported

test "balance says where a route leaves" with scenarios {
  with_tool(() => {
    result = run_command("balance -", input: source("; a | .start | jz a | ret | .end | a: ret"))
    expect result.exit_code == 0
    expect result.stderr.lines()[2..] == [
      "added:  0 bytes",
      "line 3: a route leaves here and never reaches .end, so it isn't timed",
    ]
  })
}

test "a false pulse may go back to wait" with scenarios {
  region = "in r0, 0 | tst r0 | jz wait | in r1, 1 | shr r1 | jc fix | inc r3 | jmp stamp"
  text = source(".scratch z, c | {wait} | .start | {region} | fix: in r2, 2 | .end | {stamp}")
  with_tool(() => {
    write_file("pulse.s", text)
    result = run_command("balance pulse.s -o even.s")
    expect result.exit_code == 0 and result.stdout == ""
    expect result.stderr.lines()[3..] == ["line 8: {goes_back}"]
    expect run_command("measure even.s")
      == CommandResult { stdout: "every route takes 20 cycles\nline 9: {goes_back}\n" }
  })
}

test "a false pulse may leave a counted loop, and each way out has its own note" with scenarios {
  check = "mov r1, 4 | check: in r0, 0 | tst r0 | jz noise | djnz r1, check"
  region = "{check} | in r0, 1 | shr r0 | jc fault"
  text = "{wait} | .start | {region} | .end | {stamp} | noise: inc r2 | jmp wait | fault: ret"
  printed = """
    every route takes 52 cycles
    line 8: a route leaves here and can go back to .start, so it isn't timed
    line 12: a route leaves here and never reaches .end, so it isn't timed

    """
  with_tool(() => {
    expect run_command("measure -", input: source(text)) == CommandResult { stdout: printed }
  })
}

test "measure says what .delay asks for before its notes" with scenarios {
  text = source(".delay 0x3e8 | {wait} | .start | in r0, 0 | tst r0 | jz wait | .end | {stamp}")
  with_tool(() => {
    expect run_command("measure -", input: text) == CommandResult {
      exit_code: 1,
      stdout: "every route takes 8 cycles\n.delay asks for 1,000 cycles\nline 8: {goes_back}\n",
    }
  })
}

test "polling that isn't the wait is refused" with scenarios {
  lines = each(
    "{wait} | .start | poll: in r0, 1 | tst r0 | jnz stamp | jmp poll",
    "wait: in r0, 1 | shr r0 | jc stamp | in r0, 0 | tst r0 | jz wait | .start | in r0, 0 | tst r0 | jz wait",
  )
  command = each("balance -", "measure -")
  with_tool(() => {
    result = run_command(command, input: source("{lines} | .end | {stamp}"))
    expect result.exit_code == 3 and result.stdout == ""
    expect result.stderr.contains("loop of unknown length")
  })
}

// They never run the cycles that `.delay` adds

test "a long delay goes after the check for a false pulse" with scenarios {
  head = ".delay 1ms at 10MHz | {wait} | .start | {check_again}"
  with_tool(() => {
    write_file("pulse.s", source("{head} | .end | out 4, r1 | jmp wait"))
    expect run_command("balance pulse.s -o even.s").stderr.contains("spare:  9,988 cycles")
    expect read_file("even.s") is some(code) and code.contains(source(head))
    expect run_command("measure even.s")
      == CommandResult { stdout: "every route takes 10,000 cycles\nline 10: {goes_back}\n" }
  })
}

test "a single added cycle goes after the check for a false pulse" with scenarios {
  (head, tail) = (".delay 13 | {wait} | .start | {check_again}", ".end | out 4, r1 | jmp wait")
  with_tool(() => {
    expect run_command("balance -", input: source("{head} | {tail}")).stdout
      == source("{heading} 13 cycles | {head} | {padding("nop")} | {tail}")
  })
}

test "the delay stays out of a loop that a later lap can leave" with scenarios {
  head = ".delay 49 | .start | mov r1, 4 | lap: in r0, 0 | tst r0 | jz noise | djnz r1, lap"
  text = source("{head} | .end | in r0, 3 | out 4, r0 | noise: ret")
  with_tool(() => {
    result = run_command("balance -", input: text)
    expect result.stdout.contains(source(head)) and result.stderr.contains("added:  2 bytes")
  })
}

test "a .delay of just what the code takes without one gets the same padding" with scenarios {
  head = "jc other | .start | jz pad1 | jmp pad2 | other: inc r1 | check: jc gone"
  far = "pad1: | {padding("nop")} | {padding("nop")} | pad2: | {padding("jmp check")}"
  code = "{head} | .end | ret | gone: ret | {far}"
  with_tool(() => {
    expect run_command("balance -", input: source(join_before_way_out)).stdout
      == source("{heading} 10 cycles | {code}")

    result = run_command("balance -", input: source(".delay 10 | {join_before_way_out}"))
    expect result.exit_code == 0 and result.stderr.contains("spare:  3 cycles")
    expect result.stdout == source("{heading} 10 cycles | .delay 10 | {code}")
  })
}

test "at any other .delay, all that's above the shortest goes after the way out" with scenarios {
  head = ".delay 11 | jc other | .start | jz pad1 | jmp check | other: inc r1"
  evening = "pad1: | {padding("nop")} | {padding("nop")}"
  tail = "check: jc gone | {padding("xchg r0, r0")} | .end | ret | gone: ret"
  with_tool(() => {
    result = run_command("balance -", input: source(".delay 11 | {join_before_way_out}"))
    expect result.exit_code == 0 and result.stderr.contains("spare:  4 cycles")
    expect result.stdout == source("{heading} 11 cycles | {head} | {evening} | {tail}")
  })
}

test "a delay that doesn't fit after the way out is refused, by the line that needs room"
    with scenarios {
  region = "nop | mov r1, 0 | mov r2, 0 | jc gone"
  with_tool(() => {
    write_file("a.s", source(".delay 20ms at 10MHz | .start | {region} | .end | ret | gone: ret"))
    expect run_command("balance a.s") == CommandResult {
      exit_code: 3,
      stderr: "evenpath: a.s:8: the padding doesn't fit in 64 KiB, and needs most room here (.scratch may help)\n",
    }
  })
}
