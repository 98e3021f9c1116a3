// A hash table of fixed size that gives each distinct key a number, counting from 0.

import ../events { Count }
import ./heap { block_bytes }

pub type Groups {
  width: Size,  // The words in a key.
  pub readonly capacity: Count,
  pub readonly size: Size,
  keys: List<Int>,

  // Each cell is 0 or a group's number plus 1. At least half stay 0, so a search is short and ends.
  cells: List<u32>,
}

pub fn Groups.new(width: Size, capacity: Count) -> Groups {
  Groups {
    width,
    capacity,
    size: 0,
    keys: List.filled(width * capacity, 0),
    cells: List.filled(cell_count(capacity), u32(0)),
  }
}

pub fn bytes_needed(width: Size, capacity: Count) -> i128 {
  block_bytes(8 * i128(width) * capacity) + block_bytes(4 * cell_count(capacity))
}

fn cell_count(capacity: Count) -> Int { 1 << (2 * capacity - 1).bit_width() }

pub fn Groups.key(self, group: Size) -> [Int] { @keys[group * @width..(group + 1) * @width] }

// Returns none if the key is new and the table is full.
pub inline fn Groups.find_or_add(edit self, key: [Int]) -> Size? {
  require key.size == @width

  mask = @cells.size - 1
  var at = hash(key) & mask
  while @cells[at] != 0 {
    group = Int(@cells[at]) - 1
    stored = @key(group)
    if key.size.all_below(i => stored[i] == key[i]) { return group }
    at = (at + 1) & mask
  }

  if @size == @capacity { return none }
  @keys[@size * @width..(@size + 1) * @width].copy_from(key)
  @size += 1
  @cells[at] = u32(@size)
  @size - 1
}

// Folding the product's high half in spreads out keys that differ only in high bits, as aligned
// addresses do.
inline fn hash(key: [Int]) -> Int {
  factor: u64 = 0x9e37_79b9_7f4a_7c15
  var state: u64 = 0x243f_6a88_85a3_08d3
  for word in key {
    mixed = state ^ u64.wrap(word)
    state = mixed.mul_high(factor) ^ (mixed *% factor)
  }

  Int.wrap(state)
}
