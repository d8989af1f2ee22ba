import ./assembly
import ./program { Program }

// Tests write a program on one line, with `|` between its lines.
pub fn source(lines: Str) -> Text { lines.replace(" | ", "\n") + "\n" }

pub fn program_of(lines: Str) -> Program { assembly.parse(source(lines)).program }
