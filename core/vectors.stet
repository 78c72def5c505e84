// Helpers for code that works on many marks at once.

import masks

// Combines each item with all those before it, as in a running sum. `combine` has to be
// associative, and has to leave an item as it is when the other is `zero`.
pub inline fn running<T: Plain, n>(row: [T; n], zero: T, combine: fn(T, T) -> T) -> [T; n] {
  require n <= 64

  var totals = row
  for step in 0..6 {
    distance = 1 << step
    if distance < n {
      var earlier = [zero; n]
      for k in 0..n {
        earlier[k] = if k >= distance { totals[k - distance] } else { zero }
      }

      for k in 0..n { totals[k] = combine(totals[k], earlier[k]) }
    }
  }

  totals
}

// Visits the position of each bit that's set, lowest first.
pub inline fn each_bit(mask: u64, visit: fn(Int)) {
  var rest = mask
  while rest != 0 {
    decreases rest

    visit(rest.trailing_zeros())
    rest &= rest - 1
  }
}

// Returns the items whose bits are set.
pub inline fn chosen(items: [u32], bits: u32) -> List<u32> {
  var rest = u64(bits)
  List.filled_by(bits.count_ones(), _ => {
    bit = rest.trailing_zeros()
    rest = masks.clear_first_set_bit(rest)
    items[bit]
  })
}

pub inline fn with_bit(mask: u32, bit: Int) -> u32 {
  require 0 <= bit < 32
  claim every k in 0..32 { has_bit(result, k) == (has_bit(mask, k) or k == bit) }

  mask | (u32(1) << bit)
}
