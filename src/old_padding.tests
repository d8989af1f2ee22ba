import ./helpers { source }

// In these tests, `~` stands for the comment that padding has.
fn listing_of(lines: Str) -> Listing {
  assembly.parse(source("{lines.replace("~", "; padding")} | .delay 99"))
}

fn stripped(lines: Str) -> Text {
  take_out(listing_of(lines)).listing.lines
    .join(" | ")
    .trim_suffix(" | .delay 99")
    .replace("; padding", "~")
}

// Returns why the padding has to stay, and the line that's blamed.
fn fault_in(lines: Str) -> (Text, Text)? {
  listing = listing_of(lines)
  _ = take_out(listing) catch e {
    return (e.reason.name, listing.lines[listing.line_of[e.at]].replace("; padding", "~"))
  }

  none
}

test "padding goes, and so does a label of its own that's directly above it" {
  padding = each("nop ~", "\tNOP~ ", "pad1: | nop ~", " pad27 : | nop ~ | pad3: | xchg r0, r0 ~")
  expect stripped(".start | inc r0 | {padding} | .end | ret") == ".start | inc r0 | .end | ret"
}

test "lines that are only like padding stay" {
  own = each(
    "nop ~ for the ADC",
    "nop ;padding",
    "nop ; Padding",
    "nop ; some ~",
    "a: nop ~",
    "pad1: nop ~",
    "~",
    ".scratch r1 ~",
    "pad:",
    "pad1a:",
    "Pad1:",
    "padding:",
    "pad1: ; mine",
    "a: pad1:",
    "pad1: pad2:",
    "pad1: | ",
    "pad1: | ; mine",
  )
  expect stripped(".start | inc r0 | {own} | nop ~ | .end | ret")
    == ".start | inc r0 | {own} | .end | ret"
  expect stripped(".start | inc r0 | pad1: | pad2: | nop ~ | .end | ret")
    == ".start | inc r0 | pad1: | .end | ret"
}

test "a jump into padding goes to where that led" {
  far = "pad2: | jmp pad1 ~"
  expect stripped(".start | jz pad2 ; why | inc r0 | pad1: | nop ~ | .end | a: b: ret | {far}")
    == ".start | jz b ; why | inc r0 | .end | a: b: ret"
  countdown = "mov r1, 9 ~ | pad1: | djnz r1, pad1 ~"
  expect stripped(".scratch r1 | .start | jz pad1 | {countdown} | .end | a: ret")
    == ".scratch r1 | .start | jz a | .end | a: ret"
}

test "a jump to a label of mine on padding only changes if it has to" {
  expect stripped(".start | jz near | jc far | near: | nop ~ | .end | a: ret | far: | jmp a ~")
    == ".start | jz near | jc a | near: | .end | a: ret | far:"
}

test "an instruction that needs a label gets a new one" {
  expect stripped(".start | pad1: jz pad7 | jc pad7 | pad7: | nop ~ | .end | jmp pad7")
    == ".start | pad1: jz pad2 | jc pad2 | .end | pad2: | jmp pad2"
}

test "padding that nothing leads to goes, whatever it would do" {
  unused = each("mov r0, 1 ~ | jmp a ~", "ret ~", "pad1: | jmp pad1 ~")
  expect stripped(".start | nop | .end | a: ret | {unused}") == ".start | nop | .end | a: ret"
}

test "padding that touches memory or a port is refused" {
  padding = "{each("ld r1, 0", "st 0, r1", "in r1, 0", "out 0, r1")} ~"
  lines = each("nop ~ | {padding} | .end | ret", ".end | a: ret | {padding} | jmp a ~")
  expect fault_in(".scratch r1 | .start | nop | {lines}") == ("padding_has_access", padding)
}

test "padding that changes a value in use is refused" {
  (padding, use) = each(
    ("swap r1 ~", "out 0, r1"),
    ("mov r2, 0 ~", "nop"),
    ("tst r1 ~", "jz a"),
    ("mul r1, r1 ~", "adc r2, 0"),
  )
  lines = ".scratch r1, z, c | .start | nop | nop ~ | {padding} | .end | {use} | a: ret"
  expect fault_in(lines) == ("padding_is_used", "{padding}")
}

test "a value that only other padding reads isn't in use" {
  expect fault_in(".scratch r1 | .start | nop | swap r1 ~ | nop | swap r1 ~ | .end | ret") is none
}

test "padding that steers the code is refused" {
  (lines, blamed) = each(
    ("ret ~", "ret ~"),
    ("nop ~ | jz b ~ | inc r0", "jz b ~"),
    ("nop ~ | jmp b ~ | inc r0", "jmp b ~"),
    ("mov r1, 2 ~ | pad1: | nop ~ | inc r0 | djnz r1, pad1 ~", "djnz r1, pad1 ~"),
  )
  expect fault_in(".scratch r1 | .start | nop | {lines} | .end | b: ret")
    == ("padding_steers", "{blamed}")
  expect fault_in("jmp b ~ | .start | nop | .end | b: ret") == ("padding_steers", "jmp b ~")
  expect fault_in(".start | a: nop | .end | nop | jmp a ~") == ("padding_steers", "jmp a ~")
}

test "padding that may never finish is refused" {
  jump = each("jmp pad1 ~", "jz pad1 ~", "djnz r1, pad1 ~")
  expect fault_in(".scratch r1 | .start | nop | pad1: | mov r1, 2 ~ | {jump} | .end | ret")
    == ("padding_may_not_end", "{jump}")
}

test "a mark on padding passes to the next instruction" {
  expect stripped(".start | nop ~ | inc r0 | .end | nop ~ | ret") == ".start | inc r0 | .end | ret"
  lines = "nop | .start | nop ~ | nop ~ | nop | nop | .end | nop ~ | nop ~ | nop | ret"
  given = take_out(listing_of(lines)).given
  expect (given.start, given.end) == (3, 7)
}

test "a mark can't pass if other routes would get it, or it has nowhere to go" {
  lines = each(
    ".start | jz a | .end | swap r1 ~ | a: ret",
    ".start | jz pad1 | .end | swap r1 ~ | pad1: | nop ~ | ret",
    ".start | swap r1 ~ | .end | ret",
    ".start | pad1: | swap r1 ~ | djnz r2, pad1 ~ | nop | .end | ret",
    ".start | jz pad1 | a: ret | .end | pad1: | swap r1 ~ | jmp a ~",
    ".start | ret | .end | swap r1 ~ | ret",
    ".start | jz pad1 | a: ret | .end | pad1: | swap r1 ~ | jmp a ~ | nop | ret",
  )
  expect fault_in(".scratch r1, r2 | {lines}") == ("padding_is_marked", "swap r1 ~")
}

fn untimed_in(lines: Str) -> List<Size> { take_out(listing_of(lines)).removed.untimed }

test "padding is outside the marks by where they were written" {
  expect untimed_in("nop ~ | .start | nop ~ | nop | nop ~ | .end | nop ~ | ret") == [0, 4]
}

test "padding that can't run isn't reported, even if code of mine leads into it" {
  expect untimed_in(".start | nop | .end | ret | nop | nop ~ | ret").is_empty()
}

test "a jump over timed padding isn't reported, but any other jump outside the marks is" {
  head = "mov r1, 4 | jc other | .start | jz pad1 | jmp a | other: in r1, 0"
  expect untimed_in("{head} | jmp a ~ | pad1: | nop ~ | a: nop | .end | ret").is_empty()
  expect untimed_in("{head} | jmp pad1 ~ | pad1: | nop ~ | a: nop | .end | ret") == [5]
  expect untimed_in("jmp a ~ | nop ~ | .start | a: nop | .end | ret") == [0]
  expect untimed_in(
    "jc pad1 | ret | pad1: | jmp a ~ | nop | nop ~ | a: nop | .start | nop | .end | ret"
  ) == [2]
  expect untimed_in("jc b | .start | b: jz c | ret | pad1: | jmp a ~ | c: nop | .end | a: jmp pad1")
    == [3]
}
