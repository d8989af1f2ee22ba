// These tests run the real main on a simulated machine.
import server/scenarios { CommandResult, read_file, run_command, write_file }
import ./helpers { heading, padding, source }
import ./report { goes_back }

pub fn with_tool(scene: fn()) { scenarios.run(main, autostart: false, scene) }

const uneven = ".start | jz done | mul r0, r1 | .end | done: ret"
const polling = "; waits | .start | nop | wait: jz wait | .end | ret"

test "measure says how long the routes take" with scenarios {
  with_tool(() => {
    write_file("uneven.s", source(uneven))
    expect run_command("measure uneven.s")
      == CommandResult { exit_code: 1, stdout: "routes take 3 to 11 cycles\n" }
    expect run_command("measure -", input: source(".start | nop | .end | ret"))
      == CommandResult { stdout: "every route takes 1 cycle\n" }
    expect run_command("measure -", input: source(".start | jz a | ret | .end | a: ret")).stdout
      == "every route takes 3 cycles\n"
        + "line 2: a route leaves here and never reaches .end, so it isn't timed\n"
  })
}

test "measure exits with 1 for routes that differ by one cycle" with scenarios {
  (region, printed) = each(
    ("jz a", "routes take 2 to 3 cycles\n"),
    ("jz a | nop | nop", "routes take 3 to 4 cycles\n"),
    ("mov r1, 0 | b: nop | djnz r1, b | jz a", "routes take 1,027 to 1,028 cycles\n"),
  )
  with_tool(() => {
    expect run_command("measure -", input: source(".start | {region} | .end | a: ret"))
      == CommandResult { exit_code: 1, stdout: printed }
  })
}

test "balance writes the code, and says what it did" with scenarios {
  code = """
    ; evenpath: every route from .start to .end takes 11 cycles
    .start
    jz pad1
    mul r0, r1
    .end
    done: ret
    pad1:
            xchg r0, r0             ; padding
            nop                     ; padding
            jmp done                ; padding

    """
  summary =
    "before: routes take 3 to 11 cycles\nafter:  every route takes 11 cycles\nadded:  6 bytes\n"
  with_tool(() => {
    write_file("uneven.s", source(uneven))
    expect run_command("balance uneven.s") == CommandResult { stdout: code, stderr: summary }
    expect run_command("balance uneven.s -o even.s") == CommandResult { stderr: summary }
    expect read_file("even.s") == code
    expect run_command("measure even.s")
      == CommandResult { stdout: "every route takes 11 cycles\n" }
    expect run_command("balance uneven.s -o missing/even.s").exit_code == 4
  })
}

test "a long program is written whole, and each of its delays is reported in full" with scenarios {
  slow = "mov r1, 0 | mov r2, 0 | b: djnz r1, b | djnz r2, b"
  text = source(".scratch r1, r2 | .start | jz a | {slow} | .end | a: {"nop | ".repeat(20_000)}ret")
  result = balancing.balance(assembly.parse(text))
  (code, delay) = (result.code.text, result.delay.with_commas())
  expect code.starts_with("; evenpath: every route from .start to .end takes {delay} cycles\n")
  summary = """
    before: routes take 3 to 197,125 cycles
    after:  every route takes {delay} cycles
    added:  {result.added_bytes} bytes

    """
  with_tool(() => {
    write_file("long.s", text)
    expect run_command("balance long.s") == CommandResult { stdout: code, stderr: summary }
    expect run_command("balance long.s -o long.s") == CommandResult { stderr: summary }
    expect read_file("long.s") == code
    expect run_command("measure long.s")
      == CommandResult { stdout: "every route takes {delay} cycles\n" }
  })
}

test "the summary gives the bytes that were added, however many" with scenarios {
  // Nothing is spare, so each 2 cycles of the quick route's padding take a byte.
  (slow, added) = each(
    ("mov r1, 0 | spin: djnz r1, spin", 385),
    ("mov r1, 0 | mov r2, 170 | spin: djnz r1, spin | djnz r2, spin", 65_451),
  )
  text = source(".start | jz slow | jmp done | slow: {slow} | .end | done: ret")
  with_tool(() => {
    write_file("long.s", text)
    result = run_command("balance long.s -o even.s")
    expect result.exit_code == 0 and result.stdout == ""
    expect result.stderr.lines()[2..] == ["added:  {added.with_commas()} bytes"]

    code = read_file("even.s") else panic("it was written")
    expect assembly.parse(code).program.bytes() == assembly.parse(text).program.bytes() + added
  })
}

test "balance says where a route leaves" with scenarios {
  with_tool(() => {
    result = run_command("balance -", input: source("; a | .start | jz a | ret | .end | a: ret"))
    expect result.exit_code == 0
    expect result.stderr.lines()[2..] == [
      "added:  0 bytes",
      "line 3: a route leaves here and never reaches .end, so it isn't timed",
    ]
  })
}

test "nothing is written for code that's refused" with scenarios {
  with_tool(() => {
    write_file("polling.s", source(polling))
    expect run_command("balance polling.s -o even.s").exit_code == 3
    expect read_file("even.s") is none
    expect run_command("balance polling.s").stdout == ""
  })
}

test "a loop of unknown length is refused, by its line" with scenarios {
  with_tool(() => {
    write_file("polling.s", source(polling))
    expect run_command("measure polling.s") == CommandResult {
      exit_code: 3,
      stderr: "evenpath: polling.s:4: loop of unknown length: it doesn't end with a djnz that jumps back\n",
    }
  })
}

test "a short route isn't called too long for a lap that it never takes" with scenarios {
  // Each count is 1, so this takes 28 cycles. On a second lap, the inner counts would all be 256.
  loads = List.filled_by(7, n => "mov r{n}, 1").join(" | ")
  jumps = List.filled_by(7, n => "djnz r{n}, a").join(" | ")
  with_tool(() => {
    expect run_command("measure -", input: source(".start | {loads} | a: {jumps} | .end | ret"))
      == CommandResult {
        exit_code: 3,
        stderr: "evenpath: -:15: another lap of this loop would take more than 100,000,000,000,000 cycles\n",
      }
  })
}

test "input that can't be read gives 2" with scenarios {
  with_tool(() => {
    write_file("binary", [u8(255)])
    expect run_command("measure binary")
      == CommandResult { exit_code: 2, stderr: "evenpath: binary: it isn't UTF-8 text\n" }
    expect run_command("measure x")
      == CommandResult { exit_code: 2, stderr: "evenpath: \"x\": no such file or folder\n" }
    expect run_command("measure -", input: "\nfly\n")
      == CommandResult { exit_code: 2, stderr: "evenpath: -:2: unknown instruction 'fly'\n" }
    expect run_command("").exit_code == 2
  })
}

const wait = "wait: in r0, 0 | tst r0 | jz wait"
const stamp = "stamp: in r0, 3 | out 4, r0 | jmp wait"

test "a false pulse may go back to wait" with scenarios {
  region = "in r0, 0 | tst r0 | jz wait | in r1, 1 | shr r1 | jc fix | inc r3 | jmp stamp"
  text = source(".scratch z, c | {wait} | .start | {region} | fix: in r2, 2 | .end | {stamp}")
  with_tool(() => {
    write_file("pulse.s", text)
    result = run_command("balance pulse.s -o even.s")
    expect result.exit_code == 0 and result.stdout == ""
    expect result.stderr.lines()[3..] == ["line 8: {goes_back}"]
    expect run_command("measure even.s")
      == CommandResult { stdout: "every route takes 20 cycles\nline 9: {goes_back}\n" }
  })
}

test "a false pulse may leave a counted loop, and each way out has its own note" with scenarios {
  check = "mov r1, 4 | check: in r0, 0 | tst r0 | jz noise | djnz r1, check"
  region = "{check} | in r0, 1 | shr r0 | jc fault"
  text = "{wait} | .start | {region} | .end | {stamp} | noise: inc r2 | jmp wait | fault: ret"
  printed = """
    every route takes 52 cycles
    line 8: a route leaves here and can go back to .start, so it isn't timed
    line 12: a route leaves here and never reaches .end, so it isn't timed

    """
  with_tool(() => {
    expect run_command("measure -", input: source(text)) == CommandResult { stdout: printed }
  })
}

test "polling that isn't the wait is refused" with scenarios {
  lines = each(
    "{wait} | .start | poll: in r0, 1 | tst r0 | jnz stamp | jmp poll",
    "wait: in r0, 1 | shr r0 | jc stamp | in r0, 0 | tst r0 | jz wait | .start | in r0, 0 | tst r0 | jz wait",
  )
  command = each("balance -", "measure -")
  with_tool(() => {
    result = run_command(command, input: source("{lines} | .end | {stamp}"))
    expect result.exit_code == 3 and result.stdout == ""
    expect result.stderr.contains("loop of unknown length")
  })
}

test "a carriage return with no line feed is bad input" with scenarios {
  command = each("measure -", "balance -", "balance - -o even.s")
  with_tool(() => {
    expect run_command(command, input: ".start\r\n nop ; wait\r mul r0, 3\r\n.end\r\n ret\r\n")
      == CommandResult {
        exit_code: 2,
        stderr: "evenpath: -:2: a carriage return has no line feed after it\n",
      }

    expect read_file("even.s") is none
  })
}

test "measure exits with 0 only if every route takes what .delay asks for" with scenarios {
  (asked, region, exit_code, stdout) = each(
    (3, "jz a | nop", 0, "every route takes 3 cycles\n"),
    (1, "jz a | nop", 1, "every route takes 3 cycles\n.delay asks for 1 cycle\n"),
    (4, "jz a | nop", 1, "every route takes 3 cycles\n.delay asks for 4 cycles\n"),
    (2, "jz a", 1, "routes take 2 to 3 cycles\n.delay asks for 2 cycles\n"),
    (3, "jz a", 1, "routes take 2 to 3 cycles\n.delay asks for 3 cycles\n"),
    (3, "jz a | nop ; padding", 0, "every route takes 3 cycles\n"),
  )
  text = source(".delay {asked} | .start | {region} | .end | a: ret")
  with_tool(() => {
    expect run_command("measure -", input: text) == CommandResult { exit_code, stdout }
  })
}

test "measure says what .delay asks for before its notes" with scenarios {
  text = source(".delay 0x3e8 | {wait} | .start | in r0, 0 | tst r0 | jz wait | .end | {stamp}")
  with_tool(() => {
    expect run_command("measure -", input: text) == CommandResult {
      exit_code: 1,
      stdout: "every route takes 8 cycles\n.delay asks for 1,000 cycles\nline 8: {goes_back}\n",
    }
  })
}

test "a second .delay is bad input, by its line" with scenarios {
  command = each("measure -", "balance -")
  with_tool(() => {
    expect run_command(command, input: source(".delay 9 | .start | nop | .end | ret | .delay 9"))
      == CommandResult { exit_code: 2, stderr: "evenpath: -:6: there's already a .delay\n" }
  })
}

test "balance meets .delay, keeps the directive and says what's spare" with scenarios {
  text = source(".scratch r1 | .start | jz a | ret | .end | a: ret | .delay 1004")
  with_tool(() => {
    result = run_command("balance -", input: text)
    expect result.exit_code == 0 and result.stdout.lines().has(".delay 1004")
    expect result.stdout.starts_with(
      "; evenpath: every route from .start to .end takes 1,004 cycles\n"
    )
    expect result.stderr.lines() == [
      "before: every route takes 3 cycles",
      "after:  every route takes 1,004 cycles",
      "added:  6 bytes",
      "spare:  1,001 cycles",
      "line 3: a route leaves here and never reaches .end, so it isn't timed",
    ]
    expect run_command("measure -", input: result.stdout).exit_code == 0
  })
}

test "a .delay that's too short is refused, by its line" with scenarios {
  region = "mov r1, 200 | lap: jz skip | tst r0 | skip: djnz r1, lap"
  command = each("balance -", "balance - -o even.s")
  with_tool(() => {
    expect run_command(command, input: source("; a | .delay 1800 | .start | {region} | .end | ret"))
      == CommandResult {
        exit_code: 3,
        stderr: "evenpath: -:2: too short: the shortest delay is 1,801 cycles\n",
      }

    expect read_file("even.s") is none
  })
}

test "listing a spare register doesn't make a delay too short" with scenarios {
  lap = "lap: jz slow | jc skip | jnc done | skip: jmp done | slow: mul r1, 3 | done: djnz r2, lap"
  text = source(".delay 3001 | .scratch r7, z, c | .start | mov r2, 200 | {lap} | .end | ret")
  with_tool(() => {
    write_file("spare.s", text)
    result = run_command("balance spare.s -o even.s")
    expect result.exit_code == 0 and result.stderr.contains("spare:  0 cycles")
    expect run_command("measure even.s")
      == CommandResult { stdout: "every route takes 3,001 cycles\n" }
  })
}

const check_again = "in r1, 3 | in r0, 0 | tst r0 | jz wait"

test "a long delay goes after the check for a false pulse" with scenarios {
  head = ".delay 1ms at 10MHz | {wait} | .start | {check_again}"
  with_tool(() => {
    write_file("pulse.s", source("{head} | .end | out 4, r1 | jmp wait"))
    expect run_command("balance pulse.s -o even.s").stderr.contains("spare:  9,988 cycles")
    expect read_file("even.s") is some(code) and code.contains(source(head))
    expect run_command("measure even.s")
      == CommandResult { stdout: "every route takes 10,000 cycles\nline 10: {goes_back}\n" }
  })
}

test "a single added cycle goes after the check for a false pulse" with scenarios {
  (head, tail) = (".delay 13 | {wait} | .start | {check_again}", ".end | out 4, r1 | jmp wait")
  with_tool(() => {
    expect run_command("balance -", input: source("{head} | {tail}")).stdout
      == source("{heading} 13 cycles | {head} | {padding("nop")} | {tail}")
  })
}

test "the delay stays out of a loop that a later lap can leave" with scenarios {
  head = ".delay 49 | .start | mov r1, 4 | lap: in r0, 0 | tst r0 | jz noise | djnz r1, lap"
  text = source("{head} | .end | in r0, 3 | out 4, r0 | noise: ret")
  with_tool(() => {
    result = run_command("balance -", input: text)
    expect result.stdout.contains(source(head)) and result.stderr.contains("added:  2 bytes")
  })
}

test "a label of mine may be pad1, and a jump keeps its layout and comment" with scenarios {
  jump = "pad1:   jz done                 ; Skip the scaling."
  text = ".start | {jump} |         mul r0, r1 | .end | done:   ret"
  far = "pad2: | {padding("xchg r0, r0")} | {padding("nop")} | {padding("jmp done")}"
  with_tool(() => {
    result = run_command("balance -", input: source(text))
    expect result.exit_code == 0 and result.stderr.contains("added:  6 bytes")
    expect result.stdout
      == source("{heading} 11 cycles | {text.replace("jz done", "jz pad2")} | {far}")
  })
}

// Without `.delay` this takes 10 cycles, and the shortest delay is 7.
const join_before_way_out = "jc other | .start | jz check | jmp check | other: inc r1 | check: jc gone | .end | ret | gone: ret"

test "a .delay of just what the code takes without one gets the same padding" with scenarios {
  head = "jc other | .start | jz pad1 | jmp pad2 | other: inc r1 | check: jc gone"
  far = "pad1: | {padding("nop")} | {padding("nop")} | pad2: | {padding("jmp check")}"
  code = "{head} | .end | ret | gone: ret | {far}"
  with_tool(() => {
    expect run_command("balance -", input: source(join_before_way_out)).stdout
      == source("{heading} 10 cycles | {code}")

    result = run_command("balance -", input: source(".delay 10 | {join_before_way_out}"))
    expect result.exit_code == 0 and result.stderr.contains("spare:  3 cycles")
    expect result.stdout == source("{heading} 10 cycles | .delay 10 | {code}")
  })
}

test "at any other .delay, all that's above the shortest goes after the way out" with scenarios {
  head = ".delay 11 | jc other | .start | jz pad1 | jmp check | other: inc r1"
  evening = "pad1: | {padding("nop")} | {padding("nop")}"
  tail = "check: jc gone | {padding("xchg r0, r0")} | .end | ret | gone: ret"
  with_tool(() => {
    result = run_command("balance -", input: source(".delay 11 | {join_before_way_out}"))
    expect result.exit_code == 0 and result.stderr.contains("spare:  4 cycles")
    expect result.stdout == source("{heading} 11 cycles | {head} | {evening} | {tail}")
  })
}

test "the jump that takes untimed code over padding is written and counted" with scenarios {
  (head, tail) = (".delay 16 | mov r1, 4 | jc other | .start", "lap: djnz r1, lap | .end | ret")
  added = "{padding("jmp lap")} | pad1: | {padding("nop")} | {padding("nop")}"
  text = source("{head} | jz lap | jmp lap | other: mov r1, 5 | {tail}")
  with_tool(() => {
    result = run_command("balance -", input: text)
    expect result.exit_code == 0 and result.stderr.contains("added:  5 bytes")
    expect result.stdout == source(
      "{heading} 16 cycles | {head} | jz pad1 | jmp lap | other: mov r1, 5 | {added} | {tail}"
    )
  })
}

test "a delay that doesn't fit after the way out is refused, by the line that needs room"
    with scenarios {
  region = "nop | mov r1, 0 | mov r2, 0 | jc gone"
  with_tool(() => {
    write_file("a.s", source(".delay 20ms at 10MHz | .start | {region} | .end | ret | gone: ret"))
    expect run_command("balance a.s") == CommandResult {
      exit_code: 3,
      stderr: "evenpath: a.s:8: the padding doesn't fit in 64 KiB, and needs most room here (.scratch may help)\n",
    }
  })
}

test "measure times uneven loops that share a head" with scenarios {
  laps = "lap: jz skip | swap r0 | skip: djnz r2, lap | djnz r1, lap"
  text = source(".start | mov r1, 2 | mov r2, 5 | {laps} | .end | ret")
  with_tool(() => {
    expect run_command("measure -", input: text)
      == CommandResult { exit_code: 1, stdout: "routes take 1,573 to 2,095 cycles\n" }
  })
}
