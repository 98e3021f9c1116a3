import ./refusal { Refusal }

// A number of bytes, and how many of them are spoken for. Memory is reserved here first, and only
// then allocated.
pub type Allowance { pub readonly total: Size, pub readonly used: Size }
  claim @used <= @total

internal fn Allowance.new(total: Size) -> Allowance { Allowance { total, used: 0 } }

internal fn Allowance.reserve(edit self, bytes: i128) fails Refusal {
  require bytes >= 0
  claim fails == (old @used + bytes > @total)
  claim @total == old @total and @used == if succeeds { old @used + bytes } else { old @used }

  free = @total - @used
  if bytes > free { fail :over_allowance(bytes, free) }
  @used += Int(bytes)
}

internal fn Allowance.release(edit self, bytes: i128) {
  require 0 <= bytes <= @used
  claim @total == old @total and @used == old @used - bytes

  @used -= Int(bytes)
}
