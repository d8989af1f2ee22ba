fn falling(wait: Int) -> Arrival {
  Arrival { edge: Edge { from: 0, to: 1, is_taken: false }, wait }
}

fn jumping(wait: Int) -> Arrival {
  Arrival { edge: Edge { from: 9, to: 1, is_taken: true }, wait }
}

// Returns the size of the padding when nothing is spare.
fn size_of(arrivals: [Arrival], is_fallen_into: Bool = true) -> Int? {
  var prices = Prices.new()
  means = Means { registers: 0, has_zero: false, has_carry: false }
  (try lay_out(arrivals, is_fallen_into)).bytes(means, edit prices)
}

test "routes that needn't wait cost nothing" { expect size_of([falling(0), jumping(0)]) == 0 }

test "shorter waits share the padding of the route that falls in" {
  expect size_of([falling(5), jumping(1), jumping(1), jumping(5)]) == size_of([falling(5)])
}

test "no jump is needed if nothing falls in" {
  expect size_of([jumping(0), jumping(2)], is_fallen_into: false) == 2
}

test "a longer wait counts its jump back" {
  expect lay_out([falling(5), jumping(1), jumping(9), jumping(8)], true) == Landing {
    near: Ladder { rungs: [5, 1], foot: 0 },
    far: Ladder { rungs: [9, 8], foot: 8 },
    rejoin: 5,
  }

  expect size_of([falling(0), jumping(3)]) == 3
}

test "a wait can be too short for a jump" {
  expect size_of([falling(0), jumping(2)]) is none
  expect size_of([jumping(1)]) is none
}
