import server/scenarios { read_file, run_command, write_file }
import ../main { with_tool }

const readme: [u8] = embed "../../README.md"
const example: [u8] = embed "../../examples/short.s"

// Returns true if README.md has the text, indented, at the end of a block of code.
fn is_shown(text: Str) -> Bool {
  readme.contains("\n{text.lines().map(line => "    {line}\n").join("")}\n")
}

test "the example in README.md runs as it's shown" with scenarios {
  text = example.utf8() else panic("the example is text")
  with_tool(() => {
    write_file("short.s", text)
    result = run_command("balance short.s -o even.s")
    expect result.exit_code == 0 and is_shown(text) and is_shown(result.stderr)
    expect read_file("even.s") is some(code) and is_shown(code)
  })
}
