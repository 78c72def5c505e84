// A hash table that adds together the rows that are about the same players.

part proofs/merger

import ./rows { Row, Source, are_distinct, are_in, credited, load_players }
import ./sheets { PlayerId }
import ./tally { Count }

// A bucket has a row's index plus 1, or 0 if it's empty.
pub type Merger {
  pub readonly rows: List<Row> = [],
  hashes: List<u64> = [],
  buckets: List<u32> = [],
} where hashes.size == rows.size
  claim are_distinct(@rows) and is_indexed(@buckets, @hashes)
  claim every i, row in @rows { @hashes[i] == hash_of(row.players) }

pub fn Merger.new() -> Merger {
  claim result.rows.size == 0

  Merger {}
}

pub fn Merger.add(edit self, sources: [Source], rows: [Row]) {
  proved require are_in(@rows, sources), are_in(rows, sources)
  claim are_in(@rows, sources)
  claim every players: List<PlayerId> {
    every count: Count {
      credited(@rows, players, count)
        == credited(old @rows, players, count) + credited(rows, players, count)
    }
  }

  // The table is kept at most half full.
  needed = 2 * (@rows.size + rows.size)
  if needed > @buckets.size { @buckets = indexed(@hashes, 2 << needed.bit_width()) }

  var ours = List<PlayerId>(), theirs = List<PlayerId>()
  for row in rows { @add_row(sources, row, edit ours, edit theirs) }
}

// The two lists are only kept to save making new ones.
inline fn Merger.add_row(
  edit self,
  sources: [Source],
  row: Row,
  edit ours: List<PlayerId>,
  edit theirs: List<PlayerId>,
) {
  proved require are_in(@rows, sources), row.is_in(sources), @rows.size < @buckets.size
  claim are_in(@rows, sources)
    and @rows.size <= old @rows.size + 1
    and @buckets.size == old @buckets.size
  claim every players: List<PlayerId> {
    every count: Count {
      credited(@rows, players, count)
        == credited(old @rows, players, count) + credited([row], players, count)
    }
  }

  load_players(sources, row, edit ours)
  hash = hashed(ours)
  bucket = @probe(sources, hash, ours, edit theirs)
  if @buckets[bucket] == 0 {
    number = u32(@rows.size + 1)
    proof empty_bucket_takes_row(@buckets, @hashes, bucket, hash, number)
    @buckets[bucket] = number
    @rows.push(row)
    @hashes.push(hash)
  } else {
    @rows[@buckets[bucket] - 1].tally.add(row.tally)
  }
}

// Returns the bucket of the row that has these players, or else the empty one where it belongs.
inline fn Merger.probe(
  self,
  sources: [Source],
  hash: u64,
  ours: [PlayerId],
  edit theirs: List<PlayerId>,
) -> Size {
  proved require are_in(@rows, sources), hash == hash_of(ours), @rows.size < @buckets.size
  claim never panics
  claim result < @buckets.size and @buckets[result] <= @rows.size
  claim if @buckets[result] == 0 {
    are_full(@buckets, home(hash, @buckets.size), result)
      and every row in @rows { row.players != ours }
  } else {
    @rows[@buckets[result] - 1].players == ours
  }

  first = first_bucket(hash, @buckets.size)
  for step in first..first + @buckets.size {
    invariant every at, number in @buckets {
      (if at < first { at + @buckets.size } else { at }) >= step
        or (number != 0 and @rows[number - 1].players != ours)
    }

    bucket = if step < @buckets.size { step } else { step - @buckets.size }
    if @buckets[bucket] == 0 { return bucket }

    index = @buckets[bucket] - 1
    if @hashes[index] == hash {
      load_players(sources, @rows[index], edit theirs)
      if theirs == ours { return bucket }
    }
  }

  never
}

inline fn hashed(players: [PlayerId]) -> u64 {
  claim result == hash_of(players)

  var hash = u64(0)
  for player in players { hash = mixed(hash, player) }

  hash
}

inline fn mixed(hash: u64, player: PlayerId) -> u64 {
  (hash.rotate_left(32) ^ (u64(player) + 1)) *% 0x9e37_79b9_7f4a_7c15
}

inline fn first_bucket(hash: u64, bucket_count: Size) -> Int {
  claim 0 <= result and (result < bucket_count or bucket_count == 0)

  Int(hash.mul_high(u64(bucket_count)))
}

fn indexed(hashes: [u64], bucket_count: Size) -> List<u32> {
  proved require hashes.size < bucket_count
  claim result.size == bucket_count
  claim is_indexed(result, hashes)

  var buckets = List.filled(bucket_count, u32(0))
  for index, hash in hashes {
    (free, number) = (next_empty(buckets, first_bucket(hash, bucket_count)), u32(index + 1))
    proof empty_bucket_takes_row(buckets, hashes[..index], free, hash, number)
    buckets[free] = number
  }

  buckets
}

inline fn next_empty(buckets: [u32], first: Size) -> Size {
  proved require first < buckets.size, buckets.count(number => number != 0) < buckets.size
  claim never panics
  claim result < buckets.size
  claim buckets[result] == 0 and are_full(buckets, first, result)

  for at in first..buckets.size {
    if buckets[at] == 0 { return at }
  }

  buckets.find(0) else never
}
