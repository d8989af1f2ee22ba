import ./assembly
import ./program { Program }

// Tests write a program on one line, with `|` between its lines.
pub fn source(lines: Str) -> Text { lines.replace(" | ", "\n") + "\n" }

pub fn program_of(lines: Str) -> Program { assembly.parse(source(lines)).program }

// The tests spell the expected text themselves, so that one slip can't change both it and the code.
pub const heading = "; evenpath: every route from .start to .end takes"

// Writes a line of padding as `balance` does.
pub fn padding(instruction: Str) -> Text { "        {instruction.pad_end(23)} ; padding" }
