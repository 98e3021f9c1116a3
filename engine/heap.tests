import bytes

fn measured(size: Size) -> Int {
  bytes.memory_size(List.filled(size, u8(0))) else panic("a list has a size")
}

test "a block is charged at least what it takes" {
  // Sizes just above a round number waste the most.
  for shift in 0..18 {
    for top in 1..16 {
      size = (top << shift) + 1
      expect measured(size) - measured(0) <= block_bytes(size)
    }
  }
}
