fn applied(left: Int, operator: Operator, right: Int) -> Int? { operator.apply(left, right) }

test applied {
  7, :add, -9                     => -2
  7, :subtract, 9                 => -2
  7, :multiply, -3                => -21
  -7, :divide, 2                  => -3
  -7, :remainder, 2               => -1
  12, :bit_and, 10                => 8
  12, :bit_or, 10                 => 14
  12, :bit_xor, 10                => 6
  -8, :shift_right, 1             => -4
  Int.min_value(), :remainder, -1 => 0
  Int.max_value(), :add, 1        => none
  Int.min_value(), :subtract, 1   => none
  Int.max_value(), :multiply, 2   => none
  Int.min_value(), :divide, -1    => none
  1, :divide, 0                   => none
  1, :remainder, 0                => none
  1, :shift_right, 64             => none
  1, :shift_right, -1             => none
}

fn against_five(operator: Operator) -> List<Int> { [4, 5, 6].filter_map(n => operator.apply(n, 5)) }

test against_five {
  :equal     => [0, 1, 0]
  :not_equal => [1, 0, 1]
  :less      => [1, 0, 0]
  :at_most   => [1, 1, 0]
  :greater   => [0, 0, 1]
  :at_least  => [0, 1, 1]
}

test "memory is little-endian, and only a word has a sign" {
  var memory = Memory.new(8)
  expect memory.store(4096, -2)
  expect Width.all.filter_map(width => memory.load(4096, width)) == [0xfe, 0xfffe, 0xffff_fffe, -2]
}

test "a narrow store leaves the next bytes alone" {
  width = each(Width.all)
  var memory = Memory.new(9)
  expect memory.store(4096, -1, width)
  expect memory.bytes == List.filled_by(9, i => if i < width.bytes { u8(255) } else { u8(0) })
}

test "a word that's partly or wholly outside the memory is refused" {
  address = each(Int.min_value(), -1, 0, 4095, 4105, 4112, Int.max_value())
  var memory = Memory.new(16)
  expect memory.load(address) is none and not memory.store(address, -1)
  expect memory == Memory.new(16)
}
