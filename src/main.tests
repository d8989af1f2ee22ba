// These tests run the real main on a simulated machine, and so do those in commands/, which cover
// `.delay`, old padding and routes that leave.
import server/scenarios { CommandResult, read_file, run_command, write_file }
import ./helpers { heading, padding, source }

pub fn with_tool(scene: fn()) { scenarios.run(main, autostart: false, scene) }

const uneven = ".start | jz done | mul r0, r1 | .end | done: ret"

const polling = "; waits | .start | nop | wait: jz wait | .end | ret"

// What `measure` prints

test "measure says how long the routes take" with scenarios {
  with_tool(() => {
    write_file("uneven.s", source(uneven))
    expect run_command("measure uneven.s")
      == CommandResult { exit_code: 1, stdout: "routes take 3 to 11 cycles\n" }
    expect run_command("measure -", input: source(".start | nop | .end | ret"))
      == CommandResult { stdout: "every route takes 1 cycle\n" }
    expect run_command("measure -", input: source(".start | jz a | ret | .end | a: ret")).stdout
      == "every route takes 3 cycles\n"
        + "line 2: a route leaves here and never reaches .end, so it isn't timed\n"
  })
}

test "measure exits with 1 for routes that differ by one cycle" with scenarios {
  (region, printed) = each(
    ("jz a", "routes take 2 to 3 cycles\n"),
    ("jz a | nop | nop", "routes take 3 to 4 cycles\n"),
    ("mov r1, 0 | b: nop | djnz r1, b | jz a", "routes take 1,027 to 1,028 cycles\n"),
  )
  with_tool(() => {
    expect run_command("measure -", input: source(".start | {region} | .end | a: ret"))
      == CommandResult { exit_code: 1, stdout: printed }
  })
}

test "measure times uneven loops that share a head" with scenarios {
  laps = "lap: jz skip | swap r0 | skip: djnz r2, lap | djnz r1, lap"
  text = source(".start | mov r1, 2 | mov r2, 5 | {laps} | .end | ret")
  with_tool(() => {
    expect run_command("measure -", input: text)
      == CommandResult { exit_code: 1, stdout: "routes take 1,573 to 2,095 cycles\n" }
  })
}

// What `balance` writes

test "balance writes the code, and says what it did" with scenarios {
  code = """
    ; evenpath: every route from .start to .end takes 11 cycles
    .start
    jz pad1
    mul r0, r1
    .end
    done: ret
    pad1:
            xchg r0, r0             ; padding
            nop                     ; padding
            jmp done                ; padding

    """
  summary =
    "before: routes take 3 to 11 cycles\nafter:  every route takes 11 cycles\nadded:  6 bytes\n"
  with_tool(() => {
    write_file("uneven.s", source(uneven))
    expect run_command("balance uneven.s") == CommandResult { stdout: code, stderr: summary }
    expect run_command("balance uneven.s -o even.s") == CommandResult { stderr: summary }
    expect read_file("even.s") == code
    expect run_command("measure even.s")
      == CommandResult { stdout: "every route takes 11 cycles\n" }
    expect run_command("balance uneven.s -o missing/even.s").exit_code == 4
  })
}

test "a label of mine may be pad1, and a jump keeps its layout and comment" with scenarios {
  jump = "pad1:   jz done                 ; Skip the scaling."
  text = ".start | {jump} |         mul r0, r1 | .end | done:   ret"
  far = "pad2: | {padding("xchg r0, r0")} | {padding("nop")} | {padding("jmp done")}"
  with_tool(() => {
    result = run_command("balance -", input: source(text))
    expect result.exit_code == 0 and result.stderr.contains("added:  6 bytes")
    expect result.stdout
      == source("{heading} 11 cycles | {text.replace("jz done", "jz pad2")} | {far}")
  })
}

test "a long program is written whole, and each of its delays is reported in full" with scenarios {
  slow = "mov r1, 0 | mov r2, 0 | b: djnz r1, b | djnz r2, b"
  text = source(".scratch r1, r2 | .start | jz a | {slow} | .end | a: {"nop | ".repeat(20_000)}ret")
  result = balancing.balance(assembly.parse(text))
  (code, delay) = (result.code.text, result.delay.with_commas())
  expect code.starts_with("; evenpath: every route from .start to .end takes {delay} cycles\n")
  summary = """
    before: routes take 3 to 197,125 cycles
    after:  every route takes {delay} cycles
    added:  {result.added_bytes} bytes

    """
  with_tool(() => {
    write_file("long.s", text)
    expect run_command("balance long.s") == CommandResult { stdout: code, stderr: summary }
    expect run_command("balance long.s -o long.s") == CommandResult { stderr: summary }
    expect read_file("long.s") == code
    expect run_command("measure long.s")
      == CommandResult { stdout: "every route takes {delay} cycles\n" }
  })
}

test "the summary gives the bytes that were added, however many" with scenarios {
  // Nothing is spare, so each 2 cycles of the quick route's padding take a byte.
  (slow, added) = each(
    ("mov r1, 0 | spin: djnz r1, spin", 385),
    ("mov r1, 0 | mov r2, 170 | spin: djnz r1, spin | djnz r2, spin", 65_451),
  )
  text = source(".start | jz slow | jmp done | slow: {slow} | .end | done: ret")
  with_tool(() => {
    write_file("long.s", text)
    result = run_command("balance long.s -o even.s")
    expect result.exit_code == 0 and result.stdout == ""
    expect result.stderr.lines()[2..] == ["added:  {added.with_commas()} bytes"]

    code = read_file("even.s") else panic("it was written")
    expect assembly.parse(code).program.bytes() == assembly.parse(text).program.bytes() + added
  })
}

// Code that's refused

test "nothing is written for code that's refused" with scenarios {
  with_tool(() => {
    write_file("polling.s", source(polling))
    expect run_command("balance polling.s -o even.s").exit_code == 3
    expect read_file("even.s") is none
    expect run_command("balance polling.s").stdout == ""
  })
}

test "a loop of unknown length is refused, by its line" with scenarios {
  with_tool(() => {
    write_file("polling.s", source(polling))
    expect run_command("measure polling.s") == CommandResult {
      exit_code: 3,
      stderr: "evenpath: polling.s:4: loop of unknown length: it doesn't end with a djnz that jumps back\n",
    }
  })
}

test "a short route isn't called too long for a lap that it never takes" with scenarios {
  // Each count is 1, so this takes 28 cycles. On a second lap, the inner counts would all be 256.
  loads = List.filled_by(7, n => "mov r{n}, 1").join(" | ")
  jumps = List.filled_by(7, n => "djnz r{n}, a").join(" | ")
  with_tool(() => {
    expect run_command("measure -", input: source(".start | {loads} | a: {jumps} | .end | ret"))
      == CommandResult {
        exit_code: 3,
        stderr: "evenpath: -:15: another lap of this loop would take more than 100,000,000,000,000 cycles\n",
      }
  })
}

// Wrong input

test "input that can't be read gives 2" with scenarios {
  with_tool(() => {
    write_file("binary", [u8(255)])
    expect run_command("measure binary")
      == CommandResult { exit_code: 2, stderr: "evenpath: binary: it isn't UTF-8 text\n" }
    expect run_command("measure x")
      == CommandResult { exit_code: 2, stderr: "evenpath: \"x\": no such file or folder\n" }
    expect run_command("measure -", input: "\nfly\n")
      == CommandResult { exit_code: 2, stderr: "evenpath: -:2: unknown instruction 'fly'\n" }
    expect run_command("").exit_code == 2
  })
}

test "a carriage return with no line feed is bad input" with scenarios {
  command = each("measure -", "balance -", "balance - -o even.s")
  with_tool(() => {
    expect run_command(command, input: ".start\r\n nop ; wait\r mul r0, 3\r\n.end\r\n ret\r\n")
      == CommandResult {
        exit_code: 2,
        stderr: "evenpath: -:2: a carriage return has no line feed after it\n",
      }

    expect read_file("even.s") is none
  })
}
