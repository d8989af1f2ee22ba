// The Tick-8 processor: its instructions, what each one costs, and what each one does.

// Addresses have 16 bits.
pub const code_space = 65_536

pub const register_count = 8
pub const place_count = 10

pub type Register = Int where 0 <= it < register_count

// Somewhere that holds a value: a register, or one of the two flags that are numbered after them.
pub type Place = Int where 0 <= it < place_count
pub type Flag = Int where register_count <= it < place_count

pub const zero_flag: Flag = 8
pub const carry_flag: Flag = 9

// What each place holds. A flag is set if it isn't 0.
pub type Values = [u8; place_count]

pub type Source = register(Register) | constant(u8)

pub table Binary      | mnemonic: Str | cycles: u8 | sets_zero: Bool | sets_carry: Bool {
  move                | "mov"         | 2          | false           | false
  add                 | "add"         | 2          | true            | true
  add_with_carry      | "adc"         | 2          | true            | true
  subtract            | "sub"         | 2          | true            | true
  subtract_with_carry | "sbc"         | 2          | true            | true
  compare             | "cmp"         | 2          | true            | true
  bit_and             | "and"         | 2          | true            | false
  bit_or              | "or"          | 2          | true            | false
  bit_xor             | "xor"         | 2          | true            | false
  multiply            | "mul"         | 9          | true            | true
}

pub table Unary | mnemonic: Str | cycles: u8 | sets_zero: Bool | sets_carry: Bool {
  increment     | "inc"         | 1          | true            | false
  decrement     | "dec"         | 1          | true            | false
  shift_left    | "shl"         | 1          | true            | true
  shift_right   | "shr"         | 1          | true            | true
  test_zero     | "tst"         | 2          | true            | false
  swap_nibbles  | "swap"        | 3          | false           | false
}

pub table Space | load_mnemonic: Str | store_mnemonic: Str | cycles: u8 {
  memory        | "ld"               | "st"                | 3
  ports         | "in"               | "out"               | 4
}

pub type Condition =
  | always
  | if_set(Flag)
  | if_clear(Flag)
  | count_down(Register)  // Subtracts 1 from the register, and holds unless that leaves 0.

pub type Instruction =
  | nop
  | binary(Binary, Register, Source)
  | unary(Unary, Register)
  | exchange(Register, Register)
  | load(Space, Register, address: Source)
  | store(Space, address: Source, Register)
  | jump(Condition, target: Size)  // The target is a position in the list of instructions.
  | ret

// All that memory and devices can see of the processor.
pub type Access = load(Space, address: u8) | store(Space, address: u8, value: u8)

pub const jump_bytes = 3
pub const taken_cycles = 3
pub const untaken_cycles = 2

pub fn Instruction.bytes(self) -> Int {
  match self {
    :nop | :unary(_, _) | :ret => 1
    :binary(_, _, _) | :exchange(_, _) | :load(_, _, _) | :store(_, _, _) => 2
    :jump(_, _) => jump_bytes
  }
}

pub fn Instruction.cycles(self, is_taken: Bool = false) -> u8 {
  claim result >= 1

  match self {
    :nop => 1
    :binary(operation, _, _) => operation.cycles
    :unary(operation, _) => operation.cycles
    :exchange(_, _) | :ret => 4
    :load(space, _, _) | :store(space, _, _) => space.cycles
    :jump(_, _) => if is_taken { taken_cycles } else { untaken_cycles }
  }
}

// Returns where the instruction at `at` leads if it's taken, or if it isn't. Returns none if it
// can't go that way.
pub fn Instruction.successor(self, at: Size, is_taken: Bool) -> Int? {
  match self {
    :jump(_, target) if is_taken => target
    :jump(:always, _) | :ret => none
    else => if is_taken { none } else { at + 1 }
  }
}

// Returns true if what the instruction does can depend on the place.
pub fn Instruction.reads(self, place: Place) -> Bool {
  match self {
    :binary(operation, register, source) => source.reads(place)
      or (place == register and operation != :move)
      or (place == carry_flag and operation is :add_with_carry | :subtract_with_carry)
    :unary(_, register) | :jump(:count_down(register), _) => place == register
    :exchange(first, second) => first != second and (place == first or place == second)
    :load(_, _, address) => address.reads(place)
    :store(_, address, register) => address.reads(place) or place == register
    :jump(:if_set(flag), _) | :jump(:if_clear(flag), _) => place == flag
    :nop | :jump(:always, _) | :ret => false
  }
}

// Returns true if the instruction replaces what the place holds.
pub fn Instruction.writes(self, place: Place) -> Bool {
  match self {
    :binary(operation, register, _) => (place == register and operation != :compare)
      or (place == zero_flag and operation.sets_zero)
      or (place == carry_flag and operation.sets_carry)
    :unary(operation, register) => (place == register and operation != :test_zero)
      or (place == zero_flag and operation.sets_zero)
      or (place == carry_flag and operation.sets_carry)
    :exchange(first, second) => first != second and (place == first or place == second)
    :load(_, register, _) | :jump(:count_down(register), _) => place == register
    :nop | :store(_, _, _) | :jump(_, _) | :ret => false
  }
}

pub fn Instruction.is_taken(self, values: Values) -> Bool {
  :jump(condition, _) = self else return false
  match condition {
    :always => true
    :if_set(flag) => values[flag] != 0
    :if_clear(flag) => values[flag] == 0
    :count_down(counter) => values[counter] != 1
  }
}

pub fn Instruction.access(self, values: Values) -> Access? {
  match self {
    :load(space, _, address) => :load(space, address.value(values))
    :store(space, address, register) => :store(space, address.value(values), values[register])
    else => none
  }
}

// Returns the values after the instruction. `answer` is the byte that a load gets.
pub fn Instruction.execute(self, values: Values, answer: u8) -> Values {
  var after = values
  match self {
    :binary(operation, register, source) => {
      carry = values[carry_flag] != 0
      exact = operation.exact_result(values[register], source.value(values), carry)
      if operation != :compare { after[register] = u8.wrap(exact) }
      if operation.sets_zero { after[zero_flag] = u8(u8.wrap(exact) == 0) }
      if operation.sets_carry { after[carry_flag] = u8(not 0 <= exact <= 255) }
    }
    :unary(operation, register) => {
      (byte, carry) = operation.result_and_carry(values[register])
      if operation != :test_zero { after[register] = byte }
      if operation.sets_zero { after[zero_flag] = u8(byte == 0) }
      if operation.sets_carry { after[carry_flag] = u8(carry) }
    }
    :exchange(first, second) => {
      after[first] = values[second]
      after[second] = values[first]
    }
    :load(_, register, _) => after[register] = answer
    :jump(:count_down(counter), _) => after[counter] = values[counter] -% 1
    :nop | :store(_, _, _) | :jump(_, _) | :ret => {}
  }

  after
}

// `writes` leaves out nothing that an instruction changes.
pub proof fn keeps_unwritten(instruction: Instruction, values: Values, answer: u8) {
  claim every place in 0..place_count {
    instruction.writes(place) or instruction.execute(values, answer)[place] == values[place]
  }
}

// `reads` leaves out nothing that an instruction depends on.
pub proof fn ignores_unread(instruction: Instruction, these: Values, those: Values, answer: u8) {
  require every place in 0..place_count {
    if instruction.reads(place) { these[place] == those[place] }
  }

  claim instruction.is_taken(these) == instruction.is_taken(those)
  claim instruction.access(these) == instruction.access(those)
  claim every place in 0..place_count {
    if instruction.writes(place) {
      instruction.execute(these, answer)[place] == instruction.execute(those, answer)[place]
    }
  }
}

fn Source.reads(self, place: Place) -> Bool { self is :register(register) and register == place }

fn Source.value(self, values: Values) -> u8 {
  match self {
    :register(register) => values[register]
    :constant(byte) => byte
  }
}

fn Binary.exact_result(self, left: u8, right: u8, carry: Bool) -> Int {
  match self {
    :move => Int(right)
    :add => Int(left) + right
    :add_with_carry => Int(left) + right + Int(carry)
    :subtract | :compare => Int(left) - right
    :subtract_with_carry => Int(left) - right - Int(carry)
    :bit_and => Int(left & right)
    :bit_or => Int(left | right)
    :bit_xor => Int(left ^ right)
    :multiply => Int(left) * right
  }
}

fn Unary.result_and_carry(self, byte: u8) -> (u8, Bool) {
  match self {
    :increment => (byte +% 1, false)
    :decrement => (byte -% 1, false)
    :shift_left => (byte <<% 1, byte >= 128)
    :shift_right => (byte >> 1, byte % 2 == 1)
    :test_zero => (byte, false)
    :swap_nibbles => (byte.rotate_left(4), false)
  }
}
