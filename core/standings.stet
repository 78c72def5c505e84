// Sorts rows by how they fared. One number for each row settles nearly all of the order, and the
// exact comparison settles the rest.

import sorted/numbers
import ./tally { Tally }

// Returns the rows' indexes, best first. Every row needs some seconds.
pub inline fn order<Row: Any>(rows: [Row], tally_of: fn(Row) -> Tally) -> List<u64> {
  spec tallies = rows.map(tally_of)

  claim is_permutation(result.map(index => Int(index)), range_list(0, rows.size))
  claim is_best_first(result, tallies)
  claim every tally in tallies { tally.seconds > 0 }

  index_mask = (u64(1) << rows.size.bit_width()) - 1
  var keys = sorted_keys(rows, tally_of, index_mask), start: Size = 0
  spec sorted = keys
  for end in 1..keys.size + 1 {
    invariant start < end and keys.size == sorted.size and keys[start..] == sorted[start..]
    invariant start == keys.size or end <= keys.size
    invariant every i in start..min(end, keys.size) { (sorted[i] ^ sorted[start]) <= index_mask }
    invariant is_permutation(keys[..start], sorted[..start].map(key => key & index_mask))
    invariant is_best_first(keys[..start], tallies)
    invariant every i in 0..start {
      every j in start..keys.size {
        not tallies[sorted[j] & index_mask].is_better(tallies[keys[i]])
      }
    }

    if end < keys.size and (keys[end] ^ keys[start]) <= index_mask { continue }
    spec before = keys
    prove every i in start..end {
      every j in end..keys.size { (sorted[i] & ~index_mask) < (sorted[j] & ~index_mask) }
    } by {
      grades_rise(sorted[start], sorted[i], sorted[end], sorted[j], index_mask)
    }

    prove keys[start..end] == sorted[start..end]
    settle(edit keys[start..end], index_mask, rows, tally_of)
    prove keys[..end] == before[..start] + keys[start..end]
    prove sorted[..end].map(key => key & index_mask)
      == sorted[..start].map(key => key & index_mask)
        + sorted[start..end].map(key => key & index_mask)
    prove every i in start..end {
      any k in start..end { keys[i] == (sorted[k] & index_mask) }
    }

    start = end
  }

  prove is_permutation(keys, sorted.map(key => key & index_mask))
  proof permutation_map(keys, sorted.map(key => key & index_mask), index => Int(index))
  prove sorted.map(key => key & index_mask).map(index => Int(index))
    == sorted.map(key => Int(key & index_mask))
  keys
}

spec fn is_low_bits(mask: u64) -> Bool { (mask & (mask +% 1)) == 0 }

proof fn grades_rise(first: u64, a: u64, next: u64, b: u64, mask: u64) {
  require is_low_bits(mask), (a ^ first) <= mask, (next ^ first) > mask, first <= next <= b
  claim (a & ~mask) < (b & ~mask) by bits
}

inline fn key_of(grade_bits: u64, index: u64, mask: u64) -> u64 {
  proved require is_low_bits(mask), index <= mask
  claim (result & mask) == index and (result & ~mask) == (grade_bits & ~mask) by bits

  (grade_bits & ~mask) | index
}

proof fn tops_keep_order(a: u64, b: u64, mask: u64) {
  require is_low_bits(mask)
  claim if (a & ~mask) < (b & ~mask) { a < b } by bits
}

spec fn is_best_first(indexes: [u64], tallies: [Tally]) -> Bool {
  (every index in indexes { index < tallies.size }) and every j in 0..indexes.size {
    every i in 0..j { not tallies[indexes[j]].is_better(tallies[indexes[i]]) }
  }
}

// A key is the top of a row's grade, and then its index.
inline fn sorted_keys<Row: Any>(
  rows: [Row],
  tally_of: fn(Row) -> Tally,
  index_mask: u64,
) -> List<u64> {
  spec tallies = rows.map(tally_of)

  proved require rows.size <= index_mask, is_low_bits(index_mask)
  claim every tally in tallies { tally.seconds > 0 }
  claim is_permutation(result.map(key => Int(key & index_mask)), range_list(0, rows.size))
  claim result.size == rows.size, every key in result { (key & index_mask) < rows.size }
  claim every j in 0..result.size {
    every i in 0..j { result[i] <= result[j] }
  }

  claim every a in result {
    every b in result {
      if (a & ~index_mask) < (b & ~index_mask) {
        not tallies[b & index_mask].is_better(tallies[a & index_mask])
      }
    }
  }

  var most_net = 0, most_seconds = 0
  for at, row in rows {
    invariant 0 <= most_seconds <= 1 << 56
      and 0 <= most_net <= 1 << 56
      and every i in 0..at { tallies[i].seconds <= most_seconds }

    most_net = max(most_net, tally_of(row).net_goals().abs())
    most_seconds = max(most_seconds, tally_of(row).seconds)
  }

  scale = Scale {
    net: grade_width - most_net.bit_width(),
    seconds: grade_width - most_seconds.bit_width(),
  }

  var keys =
    List.filled_by(rows.size, i => key_of(grade(tally_of(rows[i]), scale), u64(i), index_mask))
  prove every i, key in keys { (key & index_mask) == i }
  prove every i, key in keys {
    tallies[i].seconds > 0
      and exact_grade(tallies[i], scale) >= 0
      and exact_grade(tallies[i], scale) <= u64.max_value()
      and (key & ~index_mask) == (u64(exact_grade(tallies[i], scale)) & ~index_mask)
  }

  prove keys.map(key => Int(key & index_mask)) == range_list(0, rows.size)
  prove every i, a in keys {
    every j, b in keys {
      if (a & ~index_mask) < (b & ~index_mask) { not tallies[j].is_better(tallies[i]) }
    }
  } by {
    grades_agree(tallies[j], tallies[i], scale)
    tops_keep_order(
      u64(exact_grade(tallies[i], scale)),
      u64(exact_grade(tallies[j], scale)),
      index_mask,
    )
  }

  numbers.sort_u64s(edit keys)
  keys
}

// Turns keys that have the same grade into indexes, best first.
inline fn settle<Row: Any>(
  edit run: [u64],
  index_mask: u64,
  rows: [Row],
  tally_of: fn(Row) -> Tally,
) {
  spec tallies = rows.map(tally_of)

  proved require every tally in tallies { tally.seconds > 0 }
  proved require every key in run { (key & index_mask) < rows.size }
  claim is_permutation(run, (old run).map(key => key & index_mask))
  claim is_best_first(run, tallies)

  for edit key in run { key &= index_mask }
  prove run == (old run).map(key => key & index_mask)
  if run.size < 2 { return }

  run.sort_with((i, j) => tally_of(rows[i]).outranks(tally_of(rows[j])))
}

const grade_width = 61

// How far to shift each number, for the largest to be `grade_width` bits wide.
type Scale { net: Int where 0 <= it <= grade_width, seconds: Int where 0 <= it <= grade_width }

// A tally never has a higher grade than one that it outranks. Those with no net goals all have the
// same rate, so they're graded by their seconds, in a band between the winners and the losers.
inline fn grade(tally: Tally, scale: Scale) -> u64 {
  claim tally.seconds > 0 and result == exact_grade(tally, scale)

  net = tally.net_goals()
  band = 1 << grade_width
  rate = (net << scale.net) / tally.seconds
  merit = if net == 0 { tally.seconds << scale.seconds } else { rate + band * Int(net > 0) }
  u64(2 * band - merit)
}

spec fn exact_grade(tally: Tally, scale: Scale) -> Int {
  require tally.seconds > 0

  net = tally.goals_for - tally.goals_against
  band = 1 << grade_width
  rate = (net << scale.net) / tally.seconds
  2 * band
    - if net == 0 { tally.seconds << scale.seconds } else if net > 0 { band + rate } else { rate }
}

proof fn grades_agree(better: Tally, worse: Tally, scale: Scale) {
  require better.seconds > 0, worse.seconds > 0, worse.seconds << scale.seconds <= 1 << grade_width
  claim if better.is_better(worse) { exact_grade(better, scale) <= exact_grade(worse, scale) }

  ours = better.goals_for - better.goals_against
  theirs = worse.goals_for - worse.goals_against
  unit = 1 << scale.net
  if better.is_better(worse) {
    quotients_keep_order(ours * unit, better.seconds, theirs * unit, worse.seconds)
  }
}

proof fn quotients_keep_order(a: Int, b: Int, c: Int, d: Int) {
  require b > 0, d > 0, a * d >= c * b
  claim a / b >= c / d

  if c >= 0 {
    prove (c / d) * d <= c
  } else {
    if a < 0 { prove (a / b) * b >= a }
  }
}
