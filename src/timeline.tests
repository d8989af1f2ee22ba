import ./helpers { program_of }

fn spread_of(lines: Str) -> (Int, Int) {
  program = program_of(".start | {lines} | .end | done: in r0, 0 | ret")
  spread = measure(program, region.find(program))
  (spread.quickest, spread.slowest)
}

test "the start instruction counts, and the end one doesn't" {
  expect spread_of("mul r0, r1") == (9, 9)
}

test "a jump takes longer when it's taken" {
  expect spread_of("jz done") == (2, 3)
  expect spread_of("jz done | mul r0, r1") == (3, 11)
}

test "a route that leaves isn't timed" { expect spread_of("jz done | swap r0 | ret") == (3, 3) }

test "each lap of a loop may go either way" {
  // The mov, 10 times the body, 9 jumps back and the one that isn't taken.
  expect spread_of("mov r1, 10 | a: jz b | swap r0 | b: djnz r1, a")
    == (2 + 10 * 3 + 27 + 2, 2 + 10 * 5 + 27 + 2)
}

test "loops nest, and may share a head" {
  expect spread_of("mov r1, 2 | a: mov r2, 5 | b: djnz r2, b | djnz r1, a") == (39, 39)
  expect spread_of("mov r1, 2 | mov r2, 5 | a: djnz r2, a | djnz r1, a") == (790, 790)
}

test "a route that's too long to count is refused" {
  var lines = "nop"
  for counter in 0..8 {
    lines = "mov r{counter}, 0 | l{counter}: {lines} | djnz r{counter}, l{counter}"
  }

  expect spread_of(lines) fails Refusal { reason: :too_slow, .. }
}

// Returns the cycles of loops that share a head and have no body, given their counts from the
// innermost outward. It also returns those of a repeat of the outermost, which is the longest lap.
fn countdown_cycles(counts: [u8]) -> (i128, i128) {
  var route = i128(0), lap = i128(3), longest_lap = lap
  for count in counts {
    route += 4 + lap * i128(count -% 1)
    longest_lap = lap
    lap = 256 * lap + 2
  }

  (route, longest_lap)
}

test "a refusal for length blames a route or a lap that really is too long" (inner: [u8; 7]) {
  counts = inner[..each(0..=7)] + [each(u8(0), 1, 2)]
  loads = List.filled_by(counts.size, n => "mov r{n}, {counts[n]}").join(" | ")
  jumps = List.filled_by(counts.size, n => "djnz r{n}, a").join(" | ")
  (route, longest_lap) = countdown_cycles(counts)
  (quickest, slowest) = spread_of("{loads} | a: {jumps}") catch Refusal(refusal) {
    expect (if refusal.reason == :too_slow { route } else { longest_lap }) > 100_000_000_000_000
    return
  }

  expect quickest == route and slowest == route
}
