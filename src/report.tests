import ./model
import ./program { Program }
import ./refusal { Refusal }
import ./samples

pub const goes_back = "a route leaves here and can go back to .start, so it isn't timed"

// Returns the timed instructions that can come round again, without leaving the timed routes.
fn looping(program: Program, timed: Set<Int>) -> Set<Int> {
  stops =
    List.filled_by(program.code.size, at => at).filter(at => at == program.end or not timed.has(at))
  timed.filter(at => {
    at != program.end and model.reached(program, model.successors(program, at), stops).has(at)
  })
}

fn expected_notes(listing: Listing, timed: Set<Int>) -> List<Text> {
  program = listing.program
  var notes = List<Text>()
  for at in timed.keys().sorted() {
    for next in model.successors(program, at) {
      if at == program.end or timed.has(next) { continue }
      note = if model.reached(program, [next], []).has(program.start) {
        goes_back
      } else {
        "a route leaves here and never reaches .end, so it isn't timed"
      }

      notes.push("line {listing.line_of[at] + 1}: {note}")
    }
  }

  notes
}

test "a tangle is only refused for a loop on a timed route, and each way out is reported" {
  var going_back = 0, restarting = 0
  for seed in u64(0)..10_000 {
    listing = assembly.parse(samples.tangle(seed))
    program = listing.program
    timed = model.timed(program)
    if timed.is_empty() or not model.reached(program, [0], []).has(program.start) { continue }

    in_loops = looping(program, timed)
    if in_loops.has(program.start) {
      expect region.find(program) fails Refusal { .. }
      restarting += 1
      continue
    }

    result = balance.balance(listing) catch Refusal(refusal) {
      expect not in_loops.is_empty() and refusal.reason != :start_in_loop
      continue
    }

    notes = describe_exits(listing, result.exits)
    expect notes == expected_notes(listing, timed)
    if notes.any(note => note.ends_with(goes_back)) { going_back += 1 }
  }

  expect going_back > 100 and restarting > 100
}
