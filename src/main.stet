import cli
import io
import system
import ./assembly { Listing }
import ./balance as balancing
import ./measure as measuring
import ./program { Edge }
import ./refusal { Refusal }
import ./region
import ./timeline { Spread }

// Makes every route from .start to .end take the same number of cycles, in Tick-8 assembly code.
type Command =
  | balance(file: cli.FileOrDash, Options)  // pad the quicker routes, and write the balanced code
  | measure(file: cli.FileOrDash)  // print how long the routes take, and exit with 1 if they differ

data Options {
  out: cli.File?,  // where to write the code, in place of standard output
}

Command is cli.Cli
Options is cli.Cli { out as "-o --out" }

table Outcome | exit_code: u8 {
  done        | 0
  uneven      | 1
  bad_input   | 2
  refused     | 3
  output_lost | 4
}

type Failure { outcome: Outcome, message: Text }

fn place_in(file: cli.FileOrDash, line: Size?) -> Text {
  if line is some(index) { "{file.text()}:{index + 1}" } else { file.text() }
}

fn read_listing(file: cli.FileOrDash) -> Listing {
  bytes = io.reader_or_stdin(file.path()).read_all() catch e {
    fail Failure { outcome: :bad_input, message: "{e}" }
  }

  source = bytes.utf8()
    else fail Failure { outcome: :bad_input, message: "{file.text()}: it isn't UTF-8 text" }
  assembly.parse(source) catch e {
    fail Failure { outcome: :bad_input, message: "{place_in(file, e.line)}: {e.message}" }
  }
}

fn refused(file: cli.FileOrDash, listing: Listing, refusal: Refusal) -> Failure {
  place = place_in(file, listing.line_of[refusal.at])
  Failure { outcome: :refused, message: "{place}: {refusal.reason.message}" }
}

fn print(text: Str) {
  io.write_stdout(text) catch e { fail Failure { outcome: :output_lost, message: "{e}" } }
}

fn describe_spread(spread: Spread) -> Text {
  if spread.is_even() {
    return "every route takes {spread.slowest.with_noun("cycle", "cycles")}"
  }

  "routes take {spread.quickest.with_commas()} to {spread.slowest.with_commas()} cycles"
}

fn describe_exits(listing: Listing, exits: [Edge]) -> List<Text> {
  exits.map(edge => {
    "line {listing.line_of[edge.from] + 1}: a route leaves here and never reaches .end, so it isn't timed"
  })
}

fn measure(file: cli.FileOrDash) -> Outcome {
  listing = read_listing(file)
  found = region.find(listing.program) catch e { fail refused(file, listing, e) }
  spread = measuring.measure(listing.program, found) catch e { fail refused(file, listing, e) }
  print("{describe_spread(spread)}\n")
  for note in describe_exits(listing, found.exits) { print("{note}\n") }
  if spread.is_even() { :done } else { :uneven }
}

fn balance(file: cli.FileOrDash, out: cli.File?) -> Outcome {
  listing = read_listing(file)
  balanced = balancing.balance(listing) catch e { fail refused(file, listing, e) }
  io.save_or_print(out?.path(), add => add(balanced.code.text)) catch e {
    fail Failure { outcome: :output_lost, message: "{e}" }
  }

  io.print_error(
    [
      "before: {describe_spread(balanced.before)}",
      "after:  {describe_spread(Spread { quickest: balanced.delay, slowest: balanced.delay })}",
      "added:  {balanced.added_bytes.with_noun("byte", "bytes")}",
    ].join("\n")
  )
  for note in describe_exits(listing, balanced.exits) { io.print_error(note) }
  :done
}

fn main() -> u8 {
  command = cli.read<Command>("evenpath") catch e { return cli.report(e) }
  outcome = match command {
    :balance(file, options) => balance(file, options.out)
    :measure(file) => measure(file)
  } catch failure {
    return io.report(failure.outcome.exit_code, "evenpath: {system.unquoted_line(failure.message)}")
  }

  outcome.exit_code
}
