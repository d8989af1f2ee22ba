// A `.delay` that's given as a time.
import server/scenarios { CommandResult, read_file, run_command, write_file }
import ../helpers { heading, padding, source }
import ../main { with_tool }
import ../samples

test "the first line ends with the time as it was spelled, and the directive is kept"
    with scenarios {
  text = source(
    ".DELAY  0.7US\tAT  10mhz ; One port and one byte. | .start |  in r0, 1 |  st 9, r0 | .end |  ret"
  )
  with_tool(() => {
    result = run_command("balance -", input: text)
    expect result.exit_code == 0
    expect result.stdout == "{heading} 7 cycles (0.7US at 10mhz)\n{text}"
  })
}

test "a new .delay replaces the old padding, and the time on the first line" with scenarios {
  (asked, note) = each(("500ns at 10000kHz", " (500ns at 10000kHz)"), ("5", ""))
  head = ".delay {asked} | .start |  in r0, 1"
  stale = "{padding("xchg r0, r0")} | {padding("nop")} | {padding("nop")}"
  text = source("{heading} 10 cycles (500ns at 20MHz) | {head} | {stale} | .end |  ret")
  with_tool(() => {
    result = run_command("balance -", input: text)
    expect result.exit_code == 0
    expect result.stdout
      == source("{heading} 5 cycles{note} | {head} | {padding("nop")} | .end |  ret")
  })
}

test "measure holds the code to a time, and answers in cycles" with scenarios {
  (time, exit_code, more) =
    each(("400ns at 10MHz", 0, ""), ("625us at 14.7456MHz", 1, ".delay asks for 9,216 cycles\n"))
  text = source(".delay {time} | .start |  in r0, 1 | .end |  ret")
  with_tool(() => {
    expect run_command("measure -", input: text)
      == CommandResult { exit_code, stdout: "every route takes 4 cycles\n{more}" }
  })
}

test "the summary, measure and too short stay in cycles" with scenarios {
  text = samples.pulse()
  summary = """
    before: routes take 12 to 221 cycles
    after:  every route takes 1,000 cycles
    added:  15 bytes
    spare:  747 cycles

    """
  with_tool(() => {
    write_file("pulse.s", ".delay 0.1ms at 10MHz\n{text}")
    expect run_command("balance pulse.s -o even.s") == CommandResult { stderr: summary }
    expect run_command("measure even.s")
      == CommandResult { stdout: "every route takes 1,000 cycles\n" }

    write_file("pulse.s", ".delay 25us at 10000000Hz\n{text}")
    expect run_command("balance pulse.s") == CommandResult {
      exit_code: 3,
      stderr: "evenpath: pulse.s:1: too short: the shortest delay is 253 cycles\n",
    }
  })
}

test "a wrong time is bad input, by its line" with scenarios {
  (time, message) = each(
    (
      "25us",
      "takes a time and a rate as in '25us at 10MHz', each above 0 and with at most nine digits",
    ),
    (
      "25us on 10MHz",
      "takes a time and a rate as in '25us at 10MHz', each above 0 and with at most nine digits",
    ),
    ("200000s at 1000MHz", "has to come to between 1 and 100,000,000,000,000 cycles"),
    ("25us at 14.7456MHz", "has to come to a whole number of cycles, but it's between 368 and 369"),
  )
  command = each("measure a.s", "balance a.s", "balance a.s -o even.s")
  with_tool(() => {
    write_file("a.s", source(".scratch r7 | .delay {time} | .start |  in r0, 1 | .end |  ret"))
    expect run_command(command)
      == CommandResult { exit_code: 2, stderr: "evenpath: a.s:2: .delay {message}\n" }
    expect read_file("even.s") is none
  })
}

test "a wrong time on the last line is blamed on that line" with scenarios {
  with_tool(() => {
    write_file("a.s", source(".start | in r0, 1 | .end | ret | .delay 25us at 14.7456MHz"))
    expect run_command("balance a.s") == CommandResult {
      exit_code: 2,
      stderr: "evenpath: a.s:5: .delay has to come to a whole number of cycles, but it's between 368 and 369\n",
    }
  })
}
