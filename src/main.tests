// These tests run the real main on a simulated machine.
import server/scenarios { CommandResult, run_command, write_file }
import ./helpers { source }

fn with_tool(scene: fn()) {
  scenarios.run(main, autostart: false, () => {
    write_file("uneven.s", source(".start | jz done | mul r0, r1 | .end | done: ret"))
    write_file("polling.s", source("; waits | .start | nop | wait: jz wait | .end | ret"))
    scene()
  })
}

test "measure says how long the routes take" with scenarios {
  with_tool(() => {
    expect run_command("measure uneven.s")
      == CommandResult { exit_code: 1, stdout: "routes take 3 to 11 cycles\n" }
    expect run_command("measure -", input: source(".start | nop | .end | ret"))
      == CommandResult { stdout: "every route takes 1 cycle\n" }
    expect run_command("measure -", input: source(".start | jz a | ret | .end | a: ret")).stdout
      == "every route takes 3 cycles\n"
        + "line 2: a route leaves here and never reaches .end, so it isn't timed\n"
  })
}

test "a loop of unknown length is refused, by its line" with scenarios {
  with_tool(() => {
    expect run_command("measure polling.s") == CommandResult {
      exit_code: 3,
      stderr: "evenpath: polling.s:4: loop of unknown length: it doesn't end with a djnz that jumps back\n",
    }
  })
}

test "input that can't be read gives 2" with scenarios {
  with_tool(() => {
    write_file("binary", [u8(255)])
    expect run_command("measure binary")
      == CommandResult { exit_code: 2, stderr: "evenpath: binary: it isn't UTF-8 text\n" }
    expect run_command("measure x")
      == CommandResult { exit_code: 2, stderr: "evenpath: \"x\": no such file or folder\n" }
    expect run_command("measure -", input: "\nfly\n")
      == CommandResult { exit_code: 2, stderr: "evenpath: -:2: unknown instruction 'fly'\n" }
    expect run_command("").exit_code == 2
  })
}
