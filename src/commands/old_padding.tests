// Balancing code again with `.delay`: what becomes of its old padding, and what the user is told.
import random
import server/scenarios { CommandResult, read_file, run_command, write_file }
import ../assembly { Listing }
import ../balance
import ../helpers { heading, padding, source }
import ../main { with_tool }
import ../model
import ../samples

// Puts a few pauses anywhere in balanced code. Returns it, and the index of each pause's line.
fn with_pauses(code: Str, seed: u64) -> (Text, List<Size>) {
  var rng = random.new(seed), lines = List<Text>(), pauses = List<Size>()
  for line in code.lines() {
    if rng.chance(0.1) {
      pauses.push(lines.size)
      lines.push(if rng.chance(0.5) { "nop ; padding" } else { "xchg r0, r0 ; padding" })
    }

    lines.push(line)
  }

  (lines.join("\n"), pauses)
}

// Returns what `balance` has to print after `spare:`. Its own padding never gets a note.
fn expected_report(listing: Listing, pauses: [Size]) -> List<Text> {
  program = listing.program
  (can_run, timed) = (model.reached(program, [0], []), model.timed(program))
  bytes = listing.padding.keys().sum(at => program.code[at].bytes())
  var report = List<Text>()
  if bytes > 0 {
    report.push("old:    {bytes.with_noun("byte", "bytes")} of padding taken out")
  }

  for at, line in listing.line_of {
    if pauses.has(line) and can_run.has(at) and (at == program.end or not timed.has(at)) {
      report.push("line {line + 1}: old padding outside the marks is taken out")
    }
  }

  report
}

// Taking it out

test "edited code keeps its delay, and the summary leaves out the old padding" with scenarios {
  head = "{heading} 776 cycles | .delay 776 | .start |  nop"
  countdown = "{padding("mov r1, 0")} | pad1: | {padding("djnz r1, pad1")}"
  tail = " mov r1, 7 |  in r0, 1 ; This was an ld. | .end |  ret"
  summary = """
    before: every route takes 7 cycles
    after:  every route takes 776 cycles
    added:  5 bytes
    spare:  769 cycles
    old:    6 bytes of padding taken out

    """
  with_tool(() => {
    write_file("pulse.s", source("{head} | {countdown} | {padding("nop")} | {tail}"))
    expect run_command("measure pulse.s").stdout
      == "every route takes 777 cycles\n.delay asks for 776 cycles\n"
    expect run_command("balance pulse.s -o pulse.s") == CommandResult { stderr: summary }
    expect read_file("pulse.s") == source("{head} | {countdown} | {tail}")
    expect run_command("measure pulse.s")
      == CommandResult { stdout: "every route takes 776 cycles\n" }
  })
}

test "jumps into old padding go back to my own labels" with scenarios {
  head = "{heading} 9 cycles | .delay 9 | .scratch r7, z, c | .start"
  region = " jz pad1 |  nop ; padding for the ADC | skip: jc fix |  inc r3 |  jmp pad2 ; No fix. | fix: ld r2, 2"
  tail = "pad2: | {padding("tst r7")} | .end | stamp: ret | pad1: | {padding("jmp skip")}"
  own = region.replace("pad1", "skip").replace("pad2", "stamp")
  with_tool(() => {
    result = run_command("balance -", input: source("{head} | {region} | {tail}"))
    expect result.exit_code == 0 and result.stdout == source("{head} | {own} | .end | stamp: ret")
  })
}

test "without .delay, old padding stays" with scenarios {
  text = source(".start | nop | {padding("out 0, r1")} | .end | ret")
  with_tool(() => {
    expect run_command("balance -", input: text).stdout == "{heading} 5 cycles\n{text}"
  })
}

test "old padding needs no room, but only if it's about to be taken out" with scenarios {
  stale = "nop ; padding | ".repeat(65_536)
  text = source(".start | nop | {stale}.end | ret")
  too_big = CommandResult {
    exit_code: 2,
    stderr: "evenpath: -: the code takes 65538 bytes, and only 65536 fit\n",
  }

  with_tool(() => {
    expect run_command("balance -", input: "{text}.delay 1").stdout
      == source("{heading} 1 cycle | .start | nop | .end | ret | .delay 1")
    expect run_command("measure -", input: "{text}.delay 1") == too_big
    expect run_command("balance -", input: text) == too_big
    expect run_command("balance -", input: "{text.replace("; padding", "")}.delay 1") == too_big
  })
}

test "a loop of unknown length is taken out, if it's all old padding and sure to finish"
    with scenarios {
  head = ".delay 4 | .scratch r7 | .start | in r0, 1"
  text = source("{head} | pad1: | {padding("djnz r7, pad1")} | .end | ret")
  with_tool(() => {
    expect run_command("balance -", input: text).stdout
      == source("{heading} 4 cycles | {head} | .end | ret")
    measured = run_command("measure -", input: text)
    expect measured.exit_code == 3 and measured.stderr.contains("loop of unknown length")
  })
}

test "old padding that changes a value of mine is refused, by its line" with scenarios {
  countdown = "{padding("mov r7, 80")} | pad1: | {padding("djnz r7, pad1")}"
  text =
    source(".delay 400 | .scratch r7 | .start | in r7, 1 | {countdown} | .end | out 4, r7 | ret")
  command = each("balance -", "balance - -o even.s")
  with_tool(() => {
    expect run_command(command, input: text) == CommandResult {
      exit_code: 3,
      stderr: "evenpath: -:5: old padding can't be taken out: this changes a value that's in use\n",
    }

    expect read_file("even.s") is none
  })
}

test "messages and notes give the input's lines, old padding and all" with scenarios {
  (lines, last_line) = each(
    (
      "jz a | ret | .delay 9",
      "line 6: a route leaves here and never reaches .end, so it isn't timed",
    ),
    ("nop | .delay 1", "evenpath: -:7: too short: the shortest delay is 2 cycles"),
    (
      "b: jz b | .delay 9",
      "evenpath: -:6: loop of unknown length: it doesn't end with a djnz that jumps back",
    ),
  )
  text =
    source(".start | nop | pad1: | {padding("nop")} | {padding("nop")} | {lines} | .end | a: ret")
  with_tool(() => {
    expect run_command("balance -", input: text).stderr.lines().last() == last_line
  })
}

// The summary and the notes

test "balance says that it took out a pause of mine" with scenarios {
  text = ".delay 4 |  out 1, r0 |  nop ; padding |  in r0, 1 | .start |  in r1, 2 | .end |  ret"
  with_tool(() => {
    result = run_command("balance -", input: source(text))
    expect result.exit_code == 0
    expect result.stdout == source("{heading} 4 cycles | {text.replace(" |  nop ; padding", "")}")
    expect result.stderr.lines()[2..] == [
      "added:  0 bytes",
      "spare:  0 cycles",
      "old:    1 byte of padding taken out",
      "line 3: old padding outside the marks is taken out",
    ]
  })
}

test "old padding that .end marks gets a note, and what .start marks gets none" with scenarios {
  text = source(
    ".delay 4 | .start | {padding("nop")} | in r0, 1 | .end | {padding("xchg r0, r0")} | ret"
  )
  with_tool(() => {
    result = run_command("balance -", input: text)
    expect result.exit_code == 0
    expect result.stdout == source("{heading} 4 cycles | .delay 4 | .start | in r0, 1 | .end | ret")
    expect result.stderr.lines()[4..] == [
      "old:    3 bytes of padding taken out",
      "line 6: old padding outside the marks is taken out",
    ]
  })
}

test "notes on old padding follow those on ways out" with scenarios {
  region = "jz a | nop ; padding | ret | .end | a: nop | nop ; padding | ret"
  with_tool(() => {
    result = run_command("balance -", input: source(".delay 3 | nop ; padding | .start | {region}"))
    expect result.stderr.lines()[4..] == [
      "old:    3 bytes of padding taken out",
      "line 4: a route leaves here and never reaches .end, so it isn't timed",
      "line 2: old padding outside the marks is taken out",
      "line 5: old padding outside the marks is taken out",
      "line 9: old padding outside the marks is taken out",
    ]
  })
}

test "all old padding is counted, and each pause that's lost outside the marks gets a note"
    with scenarios {
  var noted = 0
  with_tool(() => {
    for seed in u64(0)..1000 {
      own = if seed % 5 == 0 { samples.firmware(seed, 6) } else { samples.tangle(seed) }
      usual = balance.balance(assembly.parse(own)) catch _ { continue }
      asked = ".delay {usual.delay + Int(seed % 7)}"
      code = balance.balance(assembly.parse("{asked}\n{own}")).code.text
      for (text, pauses) in [(code, List<Size>()), with_pauses(code, seed)] {
        result = run_command("balance -", input: text)
        if result.stderr.contains("old padding can't be taken out") and text != code { continue }

        report = result.stderr.lines()[4..].filter(line => not line.contains("a route leaves"))
        expect report.map(line => "{line}") == expected_report(assembly.parse(text), pauses)
        if report.size > 1 { noted += 1 }
      }
    }
  })

  expect noted > 100
}
