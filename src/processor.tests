// Returns r0, Z and C after the instruction, which starts with Z clear and r1 = 3.
fn outcome(instruction: Instruction, r0: u8, carry: u8 = 0) -> (u8, u8, u8) {
  after = instruction.execute([r0, 3, 0, 0, 0, 0, 0, 0, 0, carry], 77)
  (after[0], after[zero_flag], after[carry_flag])
}

test "arithmetic wraps, and sets the flags" {
  expect outcome(:binary(:add, 0, :register(1)), 253) == (0, 1, 1)
  expect outcome(:binary(:add, 0, :constant(1)), 1, carry: 1) == (2, 0, 0)
  expect outcome(:binary(:add_with_carry, 0, :constant(1)), 1, carry: 1) == (3, 0, 0)
  expect outcome(:binary(:subtract, 0, :register(1)), 2) == (255, 0, 1)
  expect outcome(:binary(:subtract_with_carry, 0, :register(1)), 4, carry: 1) == (0, 1, 0)
  expect outcome(:binary(:compare, 0, :register(1)), 3) == (3, 1, 0)
  expect outcome(:binary(:multiply, 0, :register(1)), 100) == (44, 0, 1)
  expect outcome(:unary(:shift_left, 0), 128) == (0, 1, 1)
  expect outcome(:unary(:shift_right, 0), 5) == (2, 0, 1)
}

test "logic and counting leave the carry alone" {
  expect outcome(:binary(:bit_and, 0, :register(1)), 4, carry: 1) == (0, 1, 1)
  expect outcome(:binary(:bit_or, 0, :register(1)), 6, carry: 1) == (7, 0, 1)
  expect outcome(:binary(:bit_xor, 0, :register(1)), 6, carry: 1) == (5, 0, 1)
  expect outcome(:unary(:increment, 0), 255) == (0, 1, 0)
  expect outcome(:unary(:decrement, 0), 0) == (255, 0, 0)
  expect outcome(:unary(:test_zero, 0), 0, carry: 1) == (0, 1, 1)
}

test "moves leave both flags alone" {
  expect outcome(:binary(:move, 0, :constant(0)), 9, carry: 1) == (0, 0, 1)
  expect outcome(:unary(:swap_nibbles, 0), 0x1f) == (0xf1, 0, 0)
  expect outcome(:exchange(0, 1), 9) == (3, 0, 0)
  expect outcome(:load(:ports, 0, :constant(5)), 9) == (77, 0, 0)
  expect outcome(:jump(:count_down(0), 0), 1) == (0, 0, 0)
}

test "a count of 0 means 256" {
  countdown: Instruction = :jump(:count_down(0), 0)
  expect countdown.is_taken([0; place_count]) and not countdown.is_taken([1; place_count])
  expect outcome(countdown, 0) == (255, 0, 0)
}

test "only ret leads nowhere" (instruction: Instruction, values: Values) {
  next = instruction.successor(7, instruction.is_taken(values))
  expect (next is none) == (instruction == :ret)
}

test "a store shows its address and its value" {
  store: Instruction = :store(:memory, :register(1), 2)
  expect store.access([0, 40, 9, 0, 0, 0, 0, 0, 0, 0]) == :store(:memory, 40, 9)
}
