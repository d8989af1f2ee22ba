// A `.delay` that's given in cycles.
import server/scenarios { CommandResult, read_file, run_command, write_file }
import ../helpers { heading, padding, source }
import ../main { with_tool }

test "balance meets .delay, keeps the directive and says what's spare" with scenarios {
  text = source(".scratch r1 | .start | jz a | ret | .end | a: ret | .delay 1004")
  with_tool(() => {
    result = run_command("balance -", input: text)
    expect result.exit_code == 0 and result.stdout.lines().has(".delay 1004")
    expect result.stdout.starts_with(
      "; evenpath: every route from .start to .end takes 1,004 cycles\n"
    )
    expect result.stderr.lines() == [
      "before: every route takes 3 cycles",
      "after:  every route takes 1,004 cycles",
      "added:  6 bytes",
      "spare:  1,001 cycles",
      "line 3: a route leaves here and never reaches .end, so it isn't timed",
    ]
    expect run_command("measure -", input: result.stdout).exit_code == 0
  })
}

test "the jump that takes untimed code over padding is written and counted" with scenarios {
  (head, tail) = (".delay 16 | mov r1, 4 | jc other | .start", "lap: djnz r1, lap | .end | ret")
  added = "{padding("jmp lap")} | pad1: | {padding("nop")} | {padding("nop")}"
  text = source("{head} | jz lap | jmp lap | other: mov r1, 5 | {tail}")
  with_tool(() => {
    result = run_command("balance -", input: text)
    expect result.exit_code == 0 and result.stderr.contains("added:  5 bytes")
    expect result.stdout == source(
      "{heading} 16 cycles | {head} | jz pad1 | jmp lap | other: mov r1, 5 | {added} | {tail}"
    )
  })
}

test "measure exits with 0 only if every route takes what .delay asks for" with scenarios {
  (asked, region, exit_code, stdout) = each(
    (3, "jz a | nop", 0, "every route takes 3 cycles\n"),
    (1, "jz a | nop", 1, "every route takes 3 cycles\n.delay asks for 1 cycle\n"),
    (4, "jz a | nop", 1, "every route takes 3 cycles\n.delay asks for 4 cycles\n"),
    (2, "jz a", 1, "routes take 2 to 3 cycles\n.delay asks for 2 cycles\n"),
    (3, "jz a", 1, "routes take 2 to 3 cycles\n.delay asks for 3 cycles\n"),
    (3, "jz a | nop ; padding", 0, "every route takes 3 cycles\n"),
  )
  text = source(".delay {asked} | .start | {region} | .end | a: ret")
  with_tool(() => {
    expect run_command("measure -", input: text) == CommandResult { exit_code, stdout }
  })
}

test "a .delay that's too short is refused, by its line" with scenarios {
  region = "mov r1, 200 | lap: jz skip | tst r0 | skip: djnz r1, lap"
  command = each("balance -", "balance - -o even.s")
  with_tool(() => {
    expect run_command(command, input: source("; a | .delay 1800 | .start | {region} | .end | ret"))
      == CommandResult {
        exit_code: 3,
        stderr: "evenpath: -:2: too short: the shortest delay is 1,801 cycles\n",
      }

    expect read_file("even.s") is none
  })
}

test "listing a spare register doesn't make a delay too short" with scenarios {
  lap = "lap: jz slow | jc skip | jnc done | skip: jmp done | slow: mul r1, 3 | done: djnz r2, lap"
  text = source(".delay 3001 | .scratch r7, z, c | .start | mov r2, 200 | {lap} | .end | ret")
  with_tool(() => {
    write_file("spare.s", text)
    result = run_command("balance spare.s -o even.s")
    expect result.exit_code == 0 and result.stderr.contains("spare:  0 cycles")
    expect run_command("measure even.s")
      == CommandResult { stdout: "every route takes 3,001 cycles\n" }
  })
}

test "a second .delay is bad input, by its line" with scenarios {
  command = each("measure -", "balance -")
  with_tool(() => {
    expect run_command(command, input: source(".delay 9 | .start | nop | .end | ret | .delay 9"))
      == CommandResult { exit_code: 2, stderr: "evenpath: -:6: there's already a .delay\n" }
  })
}
