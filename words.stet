// The arithmetic and the memory that the machine and its probes have in common. A word is an Int.

pub module

must not panic

// A comparison gives 1 for true and 0 for false. Division rounds toward 0.
pub type Operator =
  | add
  | subtract
  | multiply
  | divide
  | remainder
  | bit_and
  | bit_or
  | bit_xor
  | shift_right
  | equal
  | not_equal
  | less
  | at_most
  | greater
  | at_least

// Returns none if there's no exact answer: for an overflow, a division by 0, or a shift outside 0
// to 63.
pub inline fn Operator.apply(self, left: Int, right: Int) -> Int? {
  claim result == if @exactly(left, right) is some(n) and is_word(n) { some(n) } else { none }

  match self {
    :add => left.checked_add(right)
    :subtract => left.checked_sub(right)
    :multiply => left.checked_mul(right)
    :divide => left.checked_div(right)
    :remainder => if right == 0 { none } else if right == -1 { 0 } else { left % right }
    :bit_and => left & right
    :bit_or => left | right
    :bit_xor => left ^ right
    :shift_right => if 0 <= right < 64 { left >> right } else { none }
    :equal => Int(left == right)
    :not_equal => Int(left != right)
    :less => Int(left < right)
    :at_most => Int(left <= right)
    :greater => Int(left > right)
    :at_least => Int(left >= right)
  }
}

spec fn Operator.exactly(self, left: Int, right: Int) -> Int? {
  require is_word(left), is_word(right)

  match self {
    :add => left + right
    :subtract => left - right
    :multiply => left * right
    :divide => if right == 0 { none } else { left / right }
    :remainder => if right == 0 { none } else { left - left / right * right }
    :bit_and => left & right
    :bit_or => left | right
    :bit_xor => left ^ right
    :shift_right => if 0 <= right < 64 { left.floor_div(1 << right) } else { none }
    :equal => Int(left == right)
    :not_equal => Int(left != right)
    :less => Int(left < right)
    :at_most => Int(not (right < left))
    :greater => Int(right < left)
    :at_least => Int(not (left < right))
  }
}

pub spec fn is_word(n: Int) -> Bool { Int.min_value() <= n <= Int.max_value() }

pub table Width | bytes: Size {
  byte          | 1
  two_bytes     | 2
  four_bytes    | 4
  word          | 8
}

// Little-endian memory whose first byte has the address `base`. All other addresses are bad.
pub data Memory { base: Size, bytes: List<u8> }

// Makes zeroed memory. The default base makes a null pointer, or a field behind one, a bad address.
pub fn Memory.new(size: Size, base: Size = 4096) -> Memory {
  Memory { base, bytes: List.filled(size, u8(0)) }
}

// Returns none if any of the bytes is at a bad address. Only a whole word can be negative.
pub fn Memory.load(self, address: Int, width: Width = :word) -> Int? {
  claim (result is not none) == @covers(address, width)
  claim if result is some(word) {
    word.floor_mod(1 << 64) == little_endian(@bytes[address - @base..address - @base + width.bytes])
  }

  at = try @offset(address, width)
  match width {
    :byte => Int(@bytes[at])
    :two_bytes => Int(@bytes.load_le16(at))
    :four_bytes => Int(@bytes.load_le32(at))
    :word => Int.wrap(@bytes.load_le64(at))
  }
}

// Stores the low bytes of a value. If any is at a bad address, it stores none, and returns false.
pub fn Memory.store(edit self, address: Int, value: Int, width: Width = :word) -> Bool {
  claim result == (old self).covers(address, width)
  claim result or identical(self, old self)

  at = @offset(address, width) else return false
  match width {
    :byte => @bytes[at] = u8.wrap(value)
    :two_bytes => @bytes.store_le16(at, u16.wrap(value))
    :four_bytes => @bytes.store_le32(at, u32.wrap(value))
    :word => @bytes.store_le64(at, u64.wrap(value))
  }

  true
}

inline fn Memory.offset(self, address: Int, width: Width) -> Size? {
  if address < @base or address - @base > @bytes.size - width.bytes { return none }
  address - @base
}

pub spec fn Memory.covers(self, address: Int, width: Width) -> Bool {
  @base <= address and address + width.bytes <= @base + @bytes.size
}
