// Adds up lineups and groups among at most 32 players, each as a number with a bit for each player.

import hint
import ./blocks { Row }
import ./graph { Graph, Outing }
import ./marks { block_size }
import ./tally { Tally }
import ./vectors

pub const max_players = 32

pub data Entry { players: u32, tally: Tally = Tally {} }

// A hash table. The first entry is for nobody, and an empty bucket holds its index. It's kept so
// empty that nearly every lookup ends at its first bucket, and the branch on that is predictable.
pub type Table { entries: List<Entry>, buckets: List<u32>, hash_shift: Int where 0 <= it < 64 }

const buckets_per_entry = 8

// The table grows if it gets more entries than expected.
pub fn Table.new(expected: Size) -> Table {
  bits = (buckets_per_entry * (expected + 1)).bit_width()
  var entries = [Entry { players: 0 }].list()
  entries.reserve(expected)
  Table { entries, buckets: List.filled(1 << bits, u32(0)), hash_shift: 64 - bits }
}

// Some of these may have no seconds, if all of theirs were flagged.
pub fn Table.entries(self) -> [Entry] { @entries[1..] }

inline fn Table.bucket(self, players: u32) -> Int {
  Int((u64(players) *% 0x9e37_79b9_7f4a_7c15) >> @hash_shift)
}

inline fn Table.index_of(edit self, players: u32) -> Size {
  index = @buckets[@bucket(players)]
  if @entries[index].players == players { return index }

  hint.cold_path()
  @find_or_add(players)
}

fn Table.find_or_add(edit self, players: u32) -> Size {
  if players == 0 { return 0 }
  bucket = @probe(players)
  if @buckets[bucket] != 0 { return @buckets[bucket] }

  @buckets[bucket] = u32(@entries.size)
  @entries.push(Entry { players })
  if @entries.size * buckets_per_entry > @buckets.size {
    @buckets = List.filled(4 * @buckets.size, u32(0))
    @hash_shift -= 2
    for index in 1..@entries.size { @buckets[@probe(@entries[index].players)] = u32(index) }
  }

  @entries.size - 1
}

// Returns the bucket that has these players, or else the empty one where they belong.
fn Table.probe(self, players: u32) -> Size {
  var bucket = @bucket(players)
  while @buckets[bucket] != 0 and @entries[@buckets[bucket]].players != players {
    bucket = (bucket + 1) & (@buckets.size - 1)
  }

  bucket
}

// Lists that are kept from one outing to the next.
pub data Scratch { rows: List<Row> = [], lineups: List<[u32; block_size]> = [] }

// Adds each lineup's seconds and goals outside flagged stretches. `bits` has each slot's bit
// number.
pub simd fn Table.add_outings(
  edit self,
  graph: Graph,
  outings: [Size],
  bits: [u8; max_players],
  edit scratch: Scratch,
) {
  graph.each_outing(outings, outing => {
    outing.unpack_slots(edit scratch.rows)
    scratch.lineups.grow_to(outing.blocks.size, [0; block_size])
    edit lineups = scratch.lineups[..outing.blocks.size]
    find_lineups(scratch.rows[..lineups.size], bits, edit lineups)
    @add_places(outing, lineups)
  })
}

// Each mark flips its player's bit, so a place's lineup is the exclusive or of all the marks so
// far.
inline fn find_lineups(rows: [Row], bits: [u8; max_players], edit lineups: [[u32; block_size]]) {
  require rows.size == lineups.size

  var before = [u32(0); 16]
  for index in 0..rows.size {
    var row = [u8(0); block_size]
    for k in 0..block_size { row[k] = bits[Int(rows[index][k] & 31)] }
    for quarter in 0..4 {
      var flips = [u32(0); 16]
      for k in 0..16 { flips[k] = u32(1) << Int(row[16 * quarter + k] & 31) }
      flipped = vectors.running(flips, 0, (a, b) => a ^ b)
      for k in 0..16 { lineups[index][16 * quarter + k] = before[k] ^ flipped[k] }
      for k in 0..16 { before[k] ^= flipped[15] }
    }
  }
}

inline fn Table.add_places(edit self, outing: Outing, lineups: [[u32; block_size]]) {
  require outing.blocks.size == lineups.size

  for index, block in outing.blocks {
    gaps = blocks.spread(block.gaps)
    var lasting = u64(0)
    for plane in block.gaps { lasting |= plane }
    vectors.each_bit(lasting, k => {
      entry = @index_of(lineups[index][k])
      @entries[entry].tally.seconds += gaps[k]
    })

    outing.each_high_plane(index, (plane, bit) => vectors.each_bit(plane, k => {
      entry = @index_of(lineups[index][k])
      @entries[entry].tally.seconds += 1 << bit
    }))
  }

  outing.notes.each_goal(goal => {
    entry = @index_of(lineups[goal.place >> 6][goal.place & 63])
    @entries[entry].tally.add(tally.one_goal(goal.is_against))
  })

  outing.notes.each_flagged_part(part => {
    entry = @index_of(lineups[part.place >> 6][part.place & 63])
    @entries[entry].tally = @entries[entry].tally.since(part.tally)
  })
}

// Returns what each choice of `size` players adds up to, over the lineups that it's part of.
pub fn Table.groups(self, size: Size) -> Table {
  require size >= 1

  var groups = Table.new(2 * @entries.size)
  for entry in @entries() {
    if entry.tally.seconds > 0 { groups.add_choices(0, entry.players, size, entry.tally) }
  }

  groups
}

// Adds the tally to `chosen` with each choice of `count` more players from `from`.
fn Table.add_choices(edit self, chosen: u32, from: u32, count: Size, tally: Tally) {
  decreases count

  var rest = from
  for _ in count..=from.count_ones() {
    players = chosen | (rest & ~(rest - 1))
    rest &= rest - 1
    if count > 1 {
      @add_choices(players, rest, count - 1, tally)
    } else {
      entry = @index_of(players)
      @entries[entry].tally.add(tally)
    }
  }
}
