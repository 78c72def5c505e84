// Sorts rows by how they fared. One number for each row settles nearly all of the order, and the
// exact comparison settles the rest.

import sorted/numbers
import ./tally { Tally }

// Returns the rows' indexes, best first. Every row needs some seconds. `is_before` breaks the ties
// between rows of which neither outranks the other.
pub inline fn order<Row: Any>(
  rows: [Row],
  tally_of: fn(Row) -> Tally,
  is_before: fn(Row, Row) -> Bool,
) -> List<u64> {
  var most_net = 0, most_seconds = 0
  for row in rows {
    most_net = max(most_net, tally_of(row).net_goals().abs())
    most_seconds = max(most_seconds, tally_of(row).seconds)
  }

  // A key is the top of a row's grade, and then its index.
  scale = Scale {
    net: grade_width - most_net.bit_width(),
    seconds: grade_width - most_seconds.bit_width(),
  }

  index_mask = (u64(1) << rows.size.bit_width()) - 1
  var keys =
    List.filled_by(rows.size, i => (grade(tally_of(rows[i]), scale) & ~index_mask) | u64(i))
  numbers.sort_u64s(edit keys)

  var start = 0
  for end in 1..=keys.size {
    if end < keys.size and (keys[end] ^ keys[start]) <= index_mask { continue }
    for edit key in keys[start..end] { key &= index_mask }
    if end - start > 1 {
      keys[start..end].sort_with((i, j) => {
        (a, b) = (tally_of(rows[Int(i)]), tally_of(rows[Int(j)]))
        a.outranks(b) or (not b.outranks(a) and is_before(rows[Int(i)], rows[Int(j)]))
      })
    }

    start = end
  }

  keys
}

const grade_width = 61

// How far to shift each number, for the largest to be `grade_width` bits wide.
type Scale { net: Int, seconds: Int }

// A tally never has a higher grade than one that it outranks. Those with no net goals all have the
// same rate, so they're graded by their seconds, in a band between the winners and the losers.
inline fn grade(tally: Tally, scale: Scale) -> u64 {
  net = tally.net_goals()
  band = 1 << grade_width
  rate = (net << scale.net) / tally.seconds
  merit = if net == 0 { tally.seconds << scale.seconds } else { rate + band * Int(net > 0) }
  u64(2 * band - merit)
}
