// Words what the commands found.
import ./assembly { Listing }
import ./balance { Balanced }
import ./region { Exit }
import ./timeline { Spread }

// Returns the lines that `balance` prints once it has written the code.
pub fn summary(listing: Listing, balanced: Balanced) -> List<Text> {
  removed = balanced.removed
  figures: List<Text?> = [
    "before: {describe_spread(balanced.before)}",
    "after:  {describe_delay(balanced.delay)}",
    "added:  {in_bytes(balanced.added_bytes)}",
    balanced.spare_cycles.map(spare => "spare:  {in_cycles(spare)}"),
    if removed.bytes > 0 { "old:    {in_bytes(removed.bytes)} of padding taken out" } else { none },
  ]

  figures.filter_map(line => line)
    + describe_exits(listing, balanced.exits)
    + removed.untimed.map(at => note(listing, at, "old padding outside the marks is taken out"))
}

pub fn describe_spread(spread: Spread) -> Text {
  if spread.is_even() { return describe_delay(spread.slowest) }
  "routes take {spread.quickest.with_commas()} to {spread.slowest.with_commas()} cycles"
}

fn describe_delay(cycles: Int) -> Text { "every route takes {in_cycles(cycles)}" }

pub fn describe_exits(listing: Listing, exits: [Exit]) -> List<Text> {
  exits.map(exit => {
    fate = if exit.can_go_back { "can go back to .start" } else { "never reaches .end" }
    note(listing, exit.edge.from, "a route leaves here and {fate}, so it isn't timed")
  })
}

fn note(listing: Listing, at: Size, words: Str) -> Text {
  "line {listing.line_of[at] + 1}: {words}"
}

pub fn in_cycles(count: Int) -> Text { count.with_noun("cycle", "cycles") }

fn in_bytes(count: Int) -> Text { count.with_noun("byte", "bytes") }
