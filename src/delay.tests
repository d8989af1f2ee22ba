import ./processor { Place, Values, place_count }

fn spare_set(spare: [Place]) -> Places { places.matching(place => spare.has(place)) }

// Runs a delay on the processor, and checks its time, its size and what it leaves alone.
fn check_delay(cycles: Int, spare: Places, before: Values) {
  code = generate(cycles, spare)
  var values = before, at = 0, taken = 0
  while at < code.size {
    instruction = code[at]
    is_taken = instruction.is_taken(values)
    expect instruction.access(values) is none
    taken += instruction.cycles(is_taken)
    values = instruction.execute(values, 0)
    at = instruction.successor(at, is_taken) else panic("a delay has no ret")
  }

  expect taken == cycles
  for place in 0..place_count { expect spare.has(place) or values[place] == before[place] }

  var prices = Prices.new()
  expect prices.bytes(cycles, means_of(spare)) == code.sum(instruction => instruction.bytes())
}

test "a delay is exact, and harms nothing" (cycles: u16, spare: List<Place>, before: Values) {
  check_delay(cycles, spare_set(spare), before)
}

test "every short delay is exact" {
  spare = each(spare_set([]), spare_set([8]), spare_set([3]), spare_set([0, 5, 8, 9]))
  for cycles in 0..900 { check_delay(cycles, spare, [1, 2, 3, 4, 5, 6, 7, 8, 0, 1]) }
}

test "a delay of three levels is exact" {
  check_delay(1_000_003, spare_set([0, 1, 2]), [1, 2, 3, 4, 5, 6, 7, 8, 0, 1])
}

fn bytes_for(cycles: Int, registers: Int, has_flags: Bool) -> Int {
  plan(cycles, Means { registers, has_zero: has_flags, has_carry: has_flags }).bytes
}

test "long delays stay short" {
  expect bytes_for(769, 1, false) == 5
  expect bytes_for(100_000, 2, false) <= 13
  expect bytes_for(100_000_000_000_000, 8, true) <= 35
  expect bytes_for(100_000_000_000_000, 1, true) > processor.code_space
}

// Returns the fewest bytes for each delay below `limit`, given (bytes, cycles) for each piece.
fn fewest_bytes(pieces: [(Int, Int)], limit: Int) -> List<Int> {
  var fewest = List.filled_by(limit, cycles => cycles)
  for (bytes, takes) in pieces {
    for cycles in takes..limit {
      fewest[cycles] = min(fewest[cycles], fewest[cycles - takes] + bytes)
    }
  }

  fewest
}

fn filler_pieces(registers: Int, has_zero: Bool, has_carry: Bool) -> List<(Int, Int)> {
  var pieces: List<(Int, Int)> = [(1, 1), (2, 4)]
  if has_zero { pieces.push((1, 2)) }
  if registers > 0 { pieces.push((1, 3)) }
  if registers > 0 and has_zero and has_carry { pieces.push((2, 9)) }
  pieces
}

test "no mix of fillers and single loops is shorter, up to 1,500 cycles" {
  (registers, has_zero, has_carry) = (each(0..3), each(false, true), each(false, true))
  var pieces = filler_pieces(registers, has_zero, has_carry)
  if registers > 0 {
    for body, bytes in fewest_bytes(filler_pieces(registers - 1, has_zero, has_carry), 40) {
      for count in 1..=256 { pieces.push((5 + bytes, 1 + count * (body + 3))) }
    }
  }

  for cycles, fewest in fewest_bytes(pieces, 1501) {
    expect plan(cycles, Means { registers, has_zero, has_carry }).bytes <= fewest
  }
}
