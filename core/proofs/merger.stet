// Why the merger finds each row that it has.

part of merger

spec fn hash_of(players: [PlayerId]) -> u64 {
  decreases players.size

  last = players.last() else return 0
  mixed(hash_of(players[..players.size - 1]), last)
}

spec fn home(hash: u64, bucket_count: Int) -> Int {
  opaque

  claim bucket_count < 1 or 0 <= result < bucket_count

  if 1 <= bucket_count <= 1 << 56 { first_bucket(hash, bucket_count) } else { 0 }
}

// No bucket is empty from `first` up to `end`, going round if need be.
spec fn are_full(buckets: [u32], first: Int, end: Int) -> Bool {
  every at, number in buckets {
    number != 0 or if first <= end { at < first or at >= end } else { end <= at < first }
  }
}

spec fn is_indexed(buckets: [u32], hashes: [u64]) -> Bool {
  buckets.count(number => number != 0) <= hashes.size
    and (every number in buckets { number <= hashes.size })
    and are_reachable(buckets, hashes)
}

spec fn are_reachable(buckets: [u32], hashes: [u64]) -> Bool {
  opaque

  every index, hash in hashes {
    any at in 0..buckets.size {
      buckets[at] == index + 1 and are_full(buckets, home(hash, buckets.size), at)
    }
  }
}

proof fn empty_bucket_takes_row(buckets: [u32], hashes: [u64], free: Int, hash: u64, number: u32) {
  require is_indexed(buckets, hashes),
    0 <= free < buckets.size,
    buckets[free] == 0,
    number == hashes.size + 1
  require are_full(buckets, home(hash, buckets.size), free)
  claim is_indexed(buckets.with_item_at(free, number), hashes + [hash])
}
