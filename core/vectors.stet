// Helpers for code that works on many marks at once.

import masks
import ./tidy { is_rising }

// Combines each item with all those before it, as in a running sum. `combine` has to be
// associative, and has to leave an item as it is when the other is `zero`.
pub inline fn running<T: Plain, n>(items: [T; n], zero: T, combine: fn(T, T) -> T) -> [T; n] {
  require n <= 64

  var totals = items
  for step in 0..6 {
    distance = 1 << step
    if distance < n {
      var earlier = [zero; n]
      for k in 0..n {
        earlier[k] = if k >= distance { totals[k - distance] } else { zero }
      }

      for k in 0..n { totals[k] = combine(totals[k], earlier[k]) }
    }
  }

  totals
}

// Returns the items whose bits are set.
pub inline fn chosen(items: [u32], bits: u32) -> List<u32> {
  claim every item: u32 { result.has(item) == is_chosen(items, bits, 32, item) }
  claim if is_rising(items) { is_rising(result) }

  var rest = u64(bits), found = List.filled(bits.count_ones(), u32(0))
  spec var done = 0
  for i in 0..found.size {
    invariant found.size == bits.count_ones() and rest.count_ones() == found.size - i
    invariant 0 <= done <= min(items.size, 32)
      and every k in 0..64 { has_bit(rest, k) == (k >= done and has_bit(bits, k)) }
    invariant every item: u32 { found[..i].has(item) == is_chosen(items, bits, done, item) }
    invariant if is_rising(items) {
      is_rising(found[..i]) and (i == 0 or (done > 0 and found[i - 1] == items[done - 1]))
    }

    proof one_bit_fewer(rest)
    bit = masks.first_set_bit(rest)
    prove has_bit(bits, bit)
      and done <= bit < 32
      and every k in done..bit { not has_bit(rest, k) and not has_bit(bits, k) }
    rest = masks.clear_first_set_bit(rest)
    found[i] = items[bit]
    spec done = bit + 1
  }

  prove every k in done..32 { not has_bit(rest, k) and not has_bit(bits, k) }
  found
}

// The same, in an empty list that the caller already has.
pub inline fn add_chosen(items: [u32], bits: u32, edit found: List<u32>) {
  proved require found.size == 0
  claim found == picked(items, bits, 32)

  var rest = u64(bits)
  spec var done = 0
  while rest != 0 {
    invariant done <= 32 and is_rest_of(rest, bits, done) and found == picked(items, bits, done)
    decreases rest

    bit = masks.first_set_bit(rest)
    proof zeros_pick_nothing(items, bits, done, bit)
    found.push(items[bit])
    rest = masks.clear_first_set_bit(rest)
    spec done = bit + 1
  }

  proof zeros_pick_nothing(items, bits, done, 32)
}

// Says whether an item has one of the first `count` bits.
pub spec fn is_chosen(items: [u32], bits: u32, count: Int, item: u32) -> Bool {
  any k in 0..min(count, items.size) { has_bit(bits, k) and items[k] == item }
}

proof fn one_bit_fewer(bits: u64) {
  claim (bits.count_ones() == 0) == (bits == 0) by bits
  claim bits == 0 or masks.clear_first_set_bit(bits).count_ones() == bits.count_ones() - 1 by bits
}

pub inline fn with_bit(mask: u32, bit: Int) -> u32 {
  require 0 <= bit < 32
  claim every k in 0..32 { has_bit(result, k) == (has_bit(mask, k) or k == bit) }

  mask | (u32(1) << bit)
}

// A loop over a mask's bits has visited those below `done`.
pub spec fn is_rest_of(rest: u64, mask: u64, done: Int) -> Bool {
  0 <= done <= 64 and every k in 0..64 { has_bit(rest, k) == (k >= done and has_bit(mask, k)) }
}

// Says how such a loop goes on, and why it has seen every bit when it ends.
pub proof fn next_bit(rest: u64, mask: u64, done: Int) {
  spec next = masks.first_set_bit(rest)

  require is_rest_of(rest, mask, done)

  claim done <= next and every k in done..next { not has_bit(mask, k) }
  claim if rest != 0 {
    has_bit(mask, next) and is_rest_of(masks.clear_first_set_bit(rest), mask, next + 1)
  }
}

pub spec fn first_bits(word: u64, count: Int) -> u64 {
  if 0 <= count < 64 { word & ((u64(1) <<% count) -% 1) } else { word }
}

pub proof fn one_more_one(word: u64, count: Int) {
  require 0 <= count < 64
  claim first_bits(word, count + 1).count_ones()
      == first_bits(word, count).count_ones() + Int(has_bit(word, count)) by {
    cases count
  }
}

pub proof fn lowest_bit_goes(mask: u64) {
  claim every k in 0..64 {
    has_bit(mask & (mask -% 1), k) == (has_bit(mask, k) and k != mask.trailing_zeros())
      and (k > mask.trailing_zeros() or has_bit(mask, k) == (k == mask.trailing_zeros()))
  } by bits
}

// The items whose bits are set, among the first `count`.
pub spec fn picked(items: [u32], bits: u32, count: Int) -> [u32] {
  opaque

  decreases count
  claim result.size <= max(count, 0)
  claim every item: u32 { result.has(item) == is_chosen(items, bits, count, item) }
  claim if is_rising(items) { is_rising(result) }

  if count <= 0 { return [] }
  earlier = picked(items, bits, count - 1)
  if count <= items.size and has_bit(bits, count - 1) {
    earlier + [items[count - 1]]
  } else {
    earlier
  }
}

pub spec fn are_below(bits: u32, count: Int) -> Bool {
  every k in 0..32 { k < count or not has_bit(bits, k) }
}

pub proof fn chosen_are_picked(found: [u32], items: [u32], bits: u32) {
  require every item: u32 { found.has(item) == is_chosen(items, bits, 32, item) }
  claim if is_rising(items) and is_rising(found) { found == picked(items, bits, 32) }

  tidy.same_ids_are_equal(found, picked(items, bits, 32))
}

pub proof fn zeros_pick_nothing(items: [u32], bits: u32, from: Int, to: Int) {
  require 0 <= from <= to <= 32, every k in from..to { not has_bit(bits, k) }
  decreases to
  claim picked(items, bits, to) == picked(items, bits, from)

  if from < to { zeros_pick_nothing(items, bits, from, to - 1) }
}
