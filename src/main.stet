import cli
import io
import system
import ./assembly { Listing }
import ./balance as balancing
import ./fixed_delay { TooShort }
import ./measure as measuring
import ./promises { always_takes, figure, has_loop_of_unknown_length, has_old_padding }
import ./promises { is_as_asked, is_balanced_form }
import ./refusal { Refusal }
import ./region
import ./report { describe_exits, describe_spread, in_cycles }
import ./timing_check { Cycles }

// The only code that's ever written is a balanced form of what was read.
claim before write_code(_, text) {
  any read_listing(_, _) returned listing {
    (has_old_padding(listing) or not has_loop_of_unknown_length(listing.program))
      and any delay: Cycles { is_balanced_form(listing, text, delay) }
  }
}

claim never uses files except [read_listing, write_code]
claim never uses Stdout except [measure, write_code, cli.read, cli.report]

// Makes every route from .start to .end take the same number of cycles, in Tick-8 assembly code.
type Command =
  | balance(file: cli.FileOrDash, Options)  // pad the quicker routes, and write the balanced code
  | measure(file: cli.FileOrDash)  // time the routes, and exit with 1 if they differ or miss .delay

data Options {
  out: cli.File?,  // where to write the code, in place of standard output
}

Command is cli.Cli
Options is cli.Cli { out as "-o --out" }

table Outcome | exit_code: u8 {
  done        | 0
  uneven      | 1
  bad_input   | 2
  refused     | 3
  output_lost | 4
}

type Failure { outcome: Outcome, message: Text } where outcome is not :done | :uneven

fn place_in(file: cli.FileOrDash, line: Size?) -> Text {
  if line is some(index) { "{file.text()}:{index + 1}" } else { file.text() }
}

fn read_listing(file: cli.FileOrDash, is_to_balance: Bool) -> Listing {
  claim never uses files except [files.read]

  bytes = io.reader_or_stdin(file.path()).read_all() catch e {
    fail Failure { outcome: :bad_input, message: "{e}" }
  }

  source = bytes.utf8()
    else fail Failure { outcome: :bad_input, message: "{file.text()}: it isn't UTF-8 text" }
  assembly.parse(source, is_to_balance) catch e {
    fail Failure { outcome: :bad_input, message: "{place_in(file, e.line)}: {e.message}" }
  }
}

fn refused(file: cli.FileOrDash, listing: Listing, refusal: Refusal) -> Failure {
  place = place_in(file, listing.line_of[refusal.at])
  Failure { outcome: :refused, message: "{place}: {refusal.reason.message}" }
}

fn too_short(file: cli.FileOrDash, refusal: TooShort) -> Failure {
  reason = "too short: the shortest delay is {in_cycles(refusal.shortest)}"
  Failure { outcome: :refused, message: "{place_in(file, refusal.asked.line)}: {reason}" }
}

fn print(text: Str) {
  io.write_stdout(text) catch e { fail Failure { outcome: :output_lost, message: "{e}" } }
}

fn write_code(out: cli.File?, text: Str) {
  io.save_or_print(out?.path(), add => add(text)) catch e {
    fail Failure { outcome: :output_lost, message: "{e}" }
  }
}

fn measure(file: cli.FileOrDash) -> Outcome {
  listing = read_listing(file, is_to_balance: false)
  found = region.find(listing.program) catch e { fail refused(file, listing, e) }
  spread = measuring.measure(listing.program, found) catch e { fail refused(file, listing, e) }
  print("{describe_spread(spread)}\n")
  var outcome: Outcome = if spread.is_even() { :done } else { :uneven }
  if listing.delay is some(asked) and not (spread.is_even() and spread.slowest == asked.cycles) {
    print(".delay asks for {in_cycles(asked.cycles)}\n")
    outcome = :uneven
  }

  for note in describe_exits(listing, found.exits) { print("{note}\n") }
  outcome
}

fn balance(file: cli.FileOrDash, out: cli.File?) -> Outcome {
  listing = read_listing(file, is_to_balance: true)
  balanced = balancing.balance(listing) catch e {
    fail match e {
      Refusal(refusal) => refused(file, listing, refusal)
      TooShort(refusal) => too_short(file, refusal)
    }
  }

  write_code(out, balanced.code.text)
  io.print_error(report.summary(listing, balanced).join("\n"))
  :done
}

// Returns the exit code.
fn carry_out(command: Command) -> u8 {
  // A build can rely on `measure` exiting with 0, and on the delay that it then prints.
  claim if result == 0 and command is :measure(_) {
    any read_listing(_, _) returned listing {
      any print(line) returned _ {
        any delay: Cycles {
          always_takes(listing.program, delay)
            and is_as_asked(listing, delay)
            and line == "every route takes " + figure(delay) + "\n"
        }
      }
    }
  }

  claim if result <= 1 {
    any read_listing(_, _) returned listing {
      (command is :balance(_, _) and has_old_padding(listing))
        or not has_loop_of_unknown_length(listing.program)
    }
  }

  claim if result == 0 and command is :balance(_, _) { write_code returned _ }
  claim read_listing.calls.size == 1

  outcome = match command {
    :balance(file, options) => balance(file, options.out)
    :measure(file) => measure(file)
  } catch failure {
    return io.report(failure.outcome.exit_code, "evenpath: {system.unquoted_line(failure.message)}")
  }

  outcome.exit_code
}

fn main() -> u8 {
  claim carry_out called or cli.read failed _
  claim every carry_out(_) returned exit_code { result == exit_code }

  command = cli.read<Command>("evenpath") catch e { return cli.report(e) }
  carry_out(command)
}
