// Why the table finds each entry that it has.

part of lineups

spec fn are_distinct(entries: [u32]) -> Bool {
  every j in 0..entries.size {
    every i in 0..j { entries[i] != entries[j] }
  }
}

// From `first` up to `end`, going round if need be, no bucket is empty or has these players.
spec fn are_others(buckets: [Bucket], first: Int, end: Int, players: u32) -> Bool {
  every at, bucket in buckets {
    (bucket.players != 0 and bucket.players != players)
      or if first <= end { at < first or at >= end } else { end <= at < first }
  }
}

spec fn are_full(buckets: [Bucket], first: Int, end: Int) -> Bool {
  are_others(buckets, first, end, 0)
}

spec fn is_indexed(buckets: [Bucket], entries: [u32]) -> Bool {
  2 <= buckets.size <= 1 << 56
    and entries.size > 0
    and entries[0] == 0
    and buckets.count(bucket => bucket.players != 0) < entries.size
    and (every bucket in buckets {
      bucket.index < entries.size and entries[bucket.index] == bucket.players
    })
    and are_reachable(buckets, entries)
}

spec fn are_reachable(buckets: [Bucket], entries: [u32]) -> Bool {
  opaque

  (every players in entries {
    players == 0 or any bucket in buckets { bucket.players == players }
  })
    and every at, bucket in buckets {
      bucket.players == 0 or are_full(buckets, home(bucket.players, buckets.size), at)
    }
}

spec fn home(players: u32, bucket_count: Int) -> Int {
  opaque

  claim bucket_count < 2 or 0 <= result < bucket_count

  if 2 <= bucket_count <= 1 << 56 { first_bucket(players, bucket_count) } else { 0 }
}

proof fn empty_bucket_takes_players(buckets: [Bucket], entries: [u32], free: Int, added: Bucket) {
  require is_indexed(buckets, entries),
    0 <= free < buckets.size,
    buckets[free].players == 0,
    added.players != 0
  require are_others(buckets, home(added.players, buckets.size), free, added.players)
  claim not entries.has(added.players)
  claim if added.index == entries.size {
    is_indexed(buckets.with_item_at(free, added), entries + [added.players])
  }

  after = buckets.with_item_at(free, added)
  unfold are_reachable(buckets, entries)
  unfold are_reachable(after, entries + [added.players])
  prove after[free] == added and every at, bucket in buckets { at == free or after[at] == bucket }
}

proof fn swap_keeps_index(
  before: [Bucket],
  after: [Bucket],
  entries: [u32],
  first: Int,
  found: Int,
) {
  require is_indexed(before, entries), 0 <= first < before.size, 0 <= found < before.size
  require before[found].players != 0,
    first == home(before[found].players, before.size),
    are_full(before, first, found)
  require after == before.with_item_at(first, before[found]).with_item_at(found, before[first])
  claim is_indexed(after, entries)

  unfold are_reachable(before, entries)
  unfold are_reachable(after, entries)
  prove every at, bucket in before { (bucket.players == 0) == (after[at].players == 0) }
  prove every at, bucket in before {
    after[if at == first { found } else if at == found { first } else { at }] == bucket
  }
}
