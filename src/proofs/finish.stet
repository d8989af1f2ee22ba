// The number that the digits make falls at each step through padding, and is never below 0.
part of finish_check

const radix = 256 << 32

spec fn value_of(digit: Digit, values: Values) -> Int {
  claim 0 <= result < radix

  256 * Int(digit.group)
    + if digit.counter is some(counter) { Int(values[counter] -% 1) } else { 0 }
}

spec fn digit_at(levels: [Level], depth: Int, state: State) -> Int {
  claim 0 <= result < radix

  if not 0 <= depth < levels.size or not 0 <= state.at < levels[depth].size { return 0 }
  value_of(levels[depth][state.at], state.values)
}

// This is more than any number with that many digits.
pub spec fn ceiling(digits: Int) -> Int {
  claim result >= 1

  if digits <= 0 { 1 } else { ceiling(digits - 1) * radix }
}

// The number that the first `digits` levels make.
spec fn number(levels: [Level], digits: Int, state: State) -> Int {
  claim 0 <= result < ceiling(digits)

  if digits <= 0 { return 0 }
  number(levels, digits - 1, state) * radix + digit_at(levels, digits - 1, state)
}

proof fn first_change_decides(levels: [Level], digits: Int, depth: Int, now: State, next: State) {
  require depth >= 0, digit_at(levels, depth, next) < digit_at(levels, depth, now)
  require every outer in 0..depth {
    digit_at(levels, outer, next) == digit_at(levels, outer, now)
  }

  claim if digits <= depth {
    number(levels, digits, next) == number(levels, digits, now)
  } else {
    number(levels, digits, next) < number(levels, digits, now)
  }

  if digits > 0 { first_change_decides(levels, digits - 1, depth, now, next) }
}

proof fn step_descends(
  program: Program,
  origins: [Origin],
  levels: [Level],
  world: World,
  now: State,
) {
  require always_descends(program, origins, levels)
  require 0 <= now.at < origins.size, origins[now.at].is_padding

  spec next = step(program.code, world, now)
  claim number(levels, levels.size, next) < number(levels, levels.size, now)

  instruction = program.code[now.at]
  is_taken = instruction.is_taken(now.values)
  prove descends(program, levels, now.at, is_taken)

  // What the check saw of each digit is true of its value in this run.
  prove every depth in 0..levels.size {
    (if stays(instruction, levels[depth][now.at], levels[depth][next.at]) {
      digit_at(levels, depth, next) == digit_at(levels, depth, now)
    })
      and if falls(instruction, is_taken, levels[depth][now.at], levels[depth][next.at]) {
        digit_at(levels, depth, next) < digit_at(levels, depth, now)
      }
  }

  prove every depth in 0..levels.size {
    if digit_at(levels, depth, next) < digit_at(levels, depth, now) and every outer in 0..depth {
      digit_at(levels, outer, next) == digit_at(levels, outer, now)
    } {
      number(levels, levels.size, next) < number(levels, levels.size, now)
    }
  } by {
    first_change_decides(levels, levels.size, depth, now, next)
  }
}

proof fn leaves_within(
  program: Program,
  origins: [Origin],
  levels: [Level],
  world: World,
  now: Int,
  limit: Int,
) {
  spec state = run(program.code, world, now)

  require always_descends(program, origins, levels), now >= 0
  require number(levels, levels.size, state) <= limit
  decreases limit

  claim any later in now..=now + limit { not is_in_padding(program, origins, world, later) }

  if is_in_padding(program, origins, world, now) {
    step_descends(program, origins, levels, world, state)
    leaves_within(program, origins, levels, world, now + 1, limit - 1)
  }
}
