// A hash table of fixed size that gives each distinct key a number, counting from 0.

import ../events { Count }
import ./heap { block_bytes }

pub type Groups {
  pub readonly width: Size,  // The words in a key.
  pub readonly capacity: Count,
  pub readonly size: Size,
  keys: List<Int>,

  // Each cell is 0 or a group's number plus 1. At least half stay 0, so a search is short and ends.
  cells: List<u32>,

  pub readonly known: ProofOnly<List<List<Int>>>,  // Each group's key.
  places: ProofOnly<List<Size>>,                   // The cell that has each group.
}
  claim @known.size == @size and @places.size == @size and @size <= @capacity
  claim @keys.size == @width * @capacity
  claim every group in 0..@size { @known[group] == words_at(@keys, @width, group) }
  claim every group in 0..@size { @known[group].size == @width }

  // No key has two numbers.
  claim every later in 0..@size {
    every group in 0..later { @known[group] != @known[later] }
  }

  // A search for a known key gets to its cell before any empty one.
  claim @cells.size > 0 and @cells.size & (@cells.size - 1) == 0
  claim every cell in @cells { cell <= @size }
  claim @cells.count(cell => cell != 0) == @size and @capacity < @cells.size
  claim every group in 0..@size {
    @places[group] < @cells.size and @cells[@places[group]] == group + 1
  }
  claim every group in 0..@size {
    every at in 0..@cells.size {
      if is_on_way(home_of(@known[group], @cells.size), at, @places[group]) { @cells[at] != 0 }
    }
  }

type Search = found(Size) | vacant(Size)

internal spec fn words_at(keys: [Int], width: Int, group: Int) -> [Int] {
  (start, end) = (group * width, (group + 1) * width)
  if 0 <= start <= end <= keys.size { keys[start..end] } else { [] }
}

spec fn home_of(key: [Int], cells: Size) -> Int {
  if key.size <= 1 << 48 { hash(key) & (cells - 1) } else { 0 }
}

// Whether a search passes this cell before it gets to the end. It wraps around.
spec fn is_on_way(start: Int, at: Int, end: Int) -> Bool {
  if start <= end { start <= at < end } else { at >= start or at < end }
}

pub fn Groups.new(width: Size, capacity: Count) -> Groups {
  claim result.size == 0 and result.capacity == capacity and result.width == width

  Groups {
    width,
    capacity,
    size: 0,
    keys: List.filled(width * capacity, 0),
    cells: List.filled(cell_count(capacity), u32(0)),
    known: proof_only([]),
    places: proof_only([]),
  }
}

pub fn bytes_needed(width: Size, capacity: Count) -> i128 {
  block_bytes(8 * i128(width) * capacity) + block_bytes(4 * cell_count(capacity))
}

fn cell_count(capacity: Count) -> Int {
  claim result > capacity and result & (result - 1) == 0

  1 << (2 * capacity - 1).bit_width()
}

pub fn Groups.key(self, group: Size) -> [Int] {
  claim if group < @size { result == @known[group] }

  @keys[group * @width..(group + 1) * @width]
}

// Returns the key's group, or else the cell that it would take.
inline fn Groups.search(self, key: [Int]) -> Search {
  proved require key.size == @width
  claim terminates
  claim match result {
    :found(group) => group < @size and @known[group] == key
    :vacant(cell) => not @known.has(key)
      and @cells.get(cell) == 0
      and every passed in 0..@cells.size {
        if is_on_way(home_of(key, @cells.size), passed, cell) { @cells[passed] != 0 }
      }
  }

  mask = @cells.size - 1
  var at = hash(key) & mask
  spec home = at
  spec empty = @cells.find_where(cell => cell == 0) else 0
  while @cells[at] != 0 {
    decreases if at <= empty { empty - at } else { empty + @cells.size - at }
    invariant every passed in 0..@cells.size {
      if is_on_way(home, passed, at) { @cells[passed] != 0 and @known[@cells[passed] - 1] != key }
    }

    group = Int(@cells[at]) - 1
    stored = @key(group)
    if key.size.all_below(i => stored[i] == key[i]) { return :found(group) }
    proof wraps_around(at, @cells.size)
    at = (at + 1) & mask
  }

  prove every group in 0..@size { @known[group] != key }
  :vacant(at)
}

pub fn Groups.find(self, key: [Int]) -> Size? {
  claim result == @known.find(key)

  if key.size == @width and @search(key) is :found(group) { group } else { none }
}

// Returns none if the key is new and the table is full.
pub inline fn Groups.find_or_add(edit self, key: [Int]) -> Size? {
  require key.size == @width
  claim (result is none) == (not (old @known).has(key) and old @size == @capacity)
  claim if result is some(group) { group < @size and @known[group] == key }
  claim @known
    == if result is none or (old @known).has(key) { old @known } else { old @known + [key] }
  claim @capacity == old @capacity and @width == old @width
  claim terminates

  at = match @search(key) {
    :found(group) => return group
    :vacant(cell) => cell
  }

  if @size == @capacity { return none }
  @keys[@size * @width..(@size + 1) * @width].copy_from(key)

  @known = proof_only(@known + [key])
  @places = proof_only(@places + [at])
  @size += 1
  @cells[at] = u32(@size)
  @size - 1
}

// Forgets every key. A key's words are only read once a cell has its group, so they can stay.
pub fn Groups.clear(edit self) {
  claim @size == 0 and @capacity == old @capacity and @width == old @width

  @cells.fill(0)
  @size = 0
  @known = proof_only([])
  @places = proof_only([])
}

proof fn wraps_around(at: Size, size: Size) {
  require at < size, size & (size - 1) == 0
  claim (at + 1) & (size - 1) == if at + 1 == size { 0 } else { at + 1 } by bits
}

// Folding the product's high half in spreads out keys that differ only in high bits, as aligned
// addresses do.
inline fn hash(key: [Int]) -> Int {
  factor: u64 = 0x9e37_79b9_7f4a_7c15
  var state: u64 = 0x243f_6a88_85a3_08d3
  for word in key {
    mixed = state ^ u64.wrap(word)
    state = mixed.mul_high(factor) ^ (mixed *% factor)
  }

  Int.wrap(state)
}
