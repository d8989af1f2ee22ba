// Lays out the padding in front of one instruction, where routes may need different waits.
//
// They share a ladder, and each gets on at the rung that has its wait left below it. The route that
// falls in can only get on at the top. So longer waits go in a second ladder, at the end of the
// program, which jumps to the first:
//
//     near:  xchg r0, r0  ; 5 left        far:  nop       ; 9 left
//            nop          ; 1 left              jmp near  ; 8 left
//            (the instruction)
import ./delay { Means, Prices }
import ./processor { jump_bytes, taken_cycles }
import ./program { Edge, Program }

pub data Arrival { edge: Edge, wait: Int }

// A ladder's rungs are the waits that are left at each, longest first. Its foot is what's left when
// it ends.
pub data Ladder { rungs: List<Int>, foot: Int }

pub data Landing {
  near: Ladder,
  far: Ladder,
  rejoin: Int,  // The near rung that the far ladder jumps to, or 0 for the instruction itself.
  has_bypass: Bool = false,  // Untimed code that would fall in jumps over the near ladder.
}

// Returns true if the instruction can be reached without a jump.
pub fn is_fallen_into(program: Program, at: Size) -> Bool {
  at == 0 or program.code[at - 1].successor(at - 1, is_taken: false) is not none
}

// Returns none if a wait needs the far ladder, and is too short for the jump back.
pub fn lay_out(arrivals: [Arrival], is_fallen_into: Bool) -> Landing? {
  require arrivals.all(arrival => arrival.wait >= 0)

  var waits = arrivals.filter_map(arrival => if arrival.wait > 0 { arrival.wait } else { none })
  waits.sort_by(wait => -wait)
  waits.dedup()

  // If what falls in isn't one of the timed routes, it gets no padding.
  top = arrivals.first_where(arrival => not arrival.edge.is_taken).map(arrival => arrival.wait)
    else 0
  far_count = if is_fallen_into { waits.count(wait => wait > top) } else { 0 }
  near = Ladder { rungs: waits.split_off(far_count), foot: 0 }
  shortest_far = waits.last()
    else return Landing { near, far: Ladder { rungs: [], foot: 0 }, rejoin: 0 }
  if shortest_far < taken_cycles { return none }

  rejoin = near.rungs.first_where(rung => rung + taken_cycles <= shortest_far) else 0
  Landing { near, far: Ladder { rungs: waits, foot: rejoin + taken_cycles }, rejoin }
}

// Returns the cycles from a rung to the one below it, or to the foot.
pub fn Ladder.step(self, rung: Size) -> Int { @rungs[rung] - (@rungs.get(rung + 1) else @foot) }

fn Ladder.bytes(self, means: Means, edit prices: Prices) -> Int {
  var total = 0
  for rung in 0..@rungs.size { total += prices.bytes(@step(rung), means) }
  total
}

pub fn Landing.bytes(self, means: Means, edit prices: Prices) -> Int {
  jumps = Int(not @far.rungs.is_empty()) + Int(@has_bypass)
  @near.bytes(means, edit prices) + @far.bytes(means, edit prices) + jumps * jump_bytes
}
