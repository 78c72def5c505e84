// Adds up lineups and groups among at most 32 players, each as a number with a bit for each player.

part proofs/lineups

import ./blocks { MarkBytes, gap_width }
import ./credit { Question, Roster }
import ./graph as graphs { Graph, Outing, block_total, blocks_total, goal_total, part_total }
import ./marks { Marks, block_size }
import ./notes
import ./sheets { PlayerId }
import ./small_groups
import ./tally { Count, Tally, counted }
import ./tidy { is_rising }
import ./vectors

// A lineup is a u32, so a table can tell this many players apart.
pub const lineup_bits = 32

// `index` is where the players are in the table's lists. An empty bucket is for nobody.
type Bucket { players: u32 = 0, index: u32 = 0 }

// A hash table of tallies, whose first entry is for nobody. It's kept so empty that nearly every
// lookup ends at its first bucket, and the branch on that is predictable.
pub type Table {
  buckets: List<Bucket>,
  players: List<u32>,
  seconds: List<u64>,
  goals: List<[u64; 2]>,  // For, and then against.
} where buckets.size >= 2, seconds.size == players.size, goals.size == players.size
  // No players have two entries, and a lookup finds any that have one.
  claim are_distinct(@players) and is_indexed(@buckets, @players) and @players.size <= @buckets.size

// Asks about the lineups that are just these players, or else about all that include them.
pub spec data Query { players: u32, is_exact: Bool, count: Count }

pub spec fn Query.matches(self, lineup: u32) -> Bool {
  opaque

  claim lineup != 0 or not result

  @players != 0 and if @is_exact { lineup == @players } else { (lineup & @players) == @players }
}

pub spec fn Query.share(self, lineup: u32, amount: Int) -> Int {
  if @matches(lineup) { amount } else { 0 }
}

// The same question by ids, where bit k stands for `ids[k]`.
pub spec fn Query.by_ids(self, ids: [PlayerId]) -> Question {
  players = if vectors.are_below(@players, ids.size) {
    vectors.picked(ids, @players, 32)
  } else {
    []
  }

  Question { players, is_exact: @is_exact, count: @count }
}

// Who each slot of a squad is, who each bit is, and who's left out.
pub spec data Names { by_slot: List<PlayerId>, by_bit: List<PlayerId>, without: List<PlayerId> }

pub spec fn Names.roster(self) -> Roster { Roster { players: @by_slot, without: @without } }

pub spec fn Names.are_kept(self, kept: u32) -> Bool {
  every k in 0..min(@by_bit.size, lineup_bits) { has_bit(kept, k) != @without.has(@by_bit[k]) }
}

pub spec fn Names.agree_with(self, bits: [u8; lineup_bits]) -> Bool {
  @by_slot.size <= lineup_bits
    and @by_bit.size <= lineup_bits
    and is_rising(@by_slot)
    and is_rising(@by_bit)
    and every slot, player in @by_slot {
      bits[slot] < @by_bit.size and @by_bit[bits[slot]] == player
    }
}

// What the entries that match add up to.
pub spec fn Table.held(self, query: Query) -> Int {
  match query.count {
    :seconds => total_of(@players, @seconds, query)
    :goals_for => total_of(@players, column(@goals, 0), query)
    :goals_against => total_of(@players, column(@goals, 1), query)
  }
}

const buckets_per_entry = 8

// The table grows if it gets more entries than expected.
pub fn Table.new(expected: Size) -> Table {
  claim every query: Query { result.held(query) == 0 }

  buckets = List.filled(buckets_per_entry << expected.bit_width(), Bucket {})
  var table = Table { buckets, players: [0], seconds: [0], goals: [[0, 0]] }
  table.players.reserve(expected)
  table.seconds.reserve(expected)
  table.goals.reserve(expected)
  table
}

pub data Entry { players: u32, tally: Tally }

// What the entries that match add up to.
pub spec fn listed(entries: [Entry], query: Query) -> Int {
  entries.sum(entry => query.share(entry.players, counted(entry.tally, query.count)))
}

// Each is for different players, and none is empty.
pub spec fn are_entries(entries: [Entry]) -> Bool {
  (every entry in entries { entry.players != 0 and entry.tally != Tally {} })
    and every j in 0..entries.size {
      every i in 0..j { entries[i].players != entries[j].players }
    }
}

pub fn Table.entries(self) -> List<Entry> {
  claim are_entries(result)
  claim every query: Query { listed(result, query) == @held(query) }

  var entries = List<Entry>()
  entries.reserve(@players.size)
  for index, players in @players {
    invariant are_entries(entries)
      and every entry in entries { @players[..index].has(entry.players) }
    invariant every query: Query { listed(entries, query) == @held_by_first(index, query) }

    tally = Tally.of_sums(@seconds[index], @goals[index][0], @goals[index][1])
    if players != 0 and tally != Tally {} { entries.push(Entry { players, tally }) }
  }

  prove every query: Query { @held_by_first(@players.size, query) == @held(query) } by {
    entries_hold_all(self, query, @players.size)
  }

  entries
}

// The count is a power of two, so this is the top bits of the product.
inline fn first_bucket(players: u32, bucket_count: Size) -> Int {
  require bucket_count >= 2
  claim 0 <= result < bucket_count

  Int((u64(players) *% 0x9e37_79b9_7f4a_7c15) >> (u64(bucket_count).leading_zeros() + 1))
}

inline fn Table.index_of(edit self, players: u32) -> u32 {
  claim result < @players.size and @players[result] == players
  claim every query: Query { @held(query) == (old self).held(query) }

  bucket = @buckets[first_bucket(players, @buckets.size)]
  if bucket.players == players { return bucket.index }

  @find_or_add(players)
}

// It also moves the players to their first bucket, since they're likely to be wanted again soon.
fn Table.find_or_add(edit self, players: u32) -> u32 {
  claim result < @players.size and @players[result] == players
  claim every query: Query { @held(query) == (old self).held(query) }

  if players == 0 { return 0 }
  if @players.size * buckets_per_entry > @buckets.size {
    @buckets = indexed(@players, 2 * @buckets.size)
  }

  first = first_bucket(players, @buckets.size)
  found = probe(@buckets, first, players)
  if @buckets[found].players == 0 {
    proof empty_bucket_takes_players(@buckets, @players, found, Bucket {
      players,
      index: u32.wrap(@players.size),
    })

    @buckets[found] = Bucket { players, index: u32(@players.size) }
    @players.push(players)
    @seconds.push(0)
    @goals.push([0, 0])
    proof {
      zero_adds_nothing(old @players, old @seconds, @players, @seconds)
      zero_adds_nothing(old @players, column(old @goals, 0), @players, column(@goals, 0))
      zero_adds_nothing(old @players, column(old @goals, 1), @players, column(@goals, 1))
    }
  }

  spec before = @buckets
  @buckets.swap(first, found)
  proof swap_keeps_index(before, @buckets, @players, first, found)
  @buckets[first].index
}

fn indexed(entries: [u32], bucket_count: Size) -> List<Bucket> {
  require bucket_count >= 2, 1 <= entries.size
  proved require entries.size < bucket_count, entries[0] == 0, are_distinct(entries)
  claim result.size == bucket_count
  claim is_indexed(result, entries)

  var buckets = List.filled(bucket_count, Bucket {})
  for index in 1..entries.size {
    bucket = Bucket { players: entries[index], index: u32(index) }
    free = probe(buckets, first_bucket(bucket.players, buckets.size), bucket.players)
    proof empty_bucket_takes_players(buckets, entries[..index], free, bucket)
    buckets[free] = bucket
  }

  buckets
}

// Returns the bucket that has these players, or else the empty one where they belong.
inline fn probe(buckets: [Bucket], first: Size, players: u32) -> Size {
  require first < buckets.size
  proved require buckets.count(bucket => bucket.players != 0) < buckets.size
  claim never panics
  claim result < buckets.size
  claim (buckets[result].players == 0 or buckets[result].players == players)
    and are_others(buckets, first, result, players)

  for at in first..buckets.size {
    if buckets[at].players == 0 or buckets[at].players == players { return at }
  }

  buckets[..first].find_where(bucket => bucket.players == 0 or bucket.players == players) else never
}

// Lists that are kept from one outing to the next.
pub data Scratch { slot_bytes: List<MarkBytes> = [], lineups: List<[u32; block_size]> = [] }

// Adds each lineup's seconds and goals outside flagged stretches. `bits` has each slot's bit
// number, and a lineup only has the bits that are in `kept`.
pub simd fn Table.add_outings(
  edit self,
  graph: Graph,
  outings: [Size],
  bits: [u8; lineup_bits],
  kept: u32,
  edit scratch: Scratch,
  names: ProofOnly<Names>,
) {
  proved require names.agree_with(bits),
    names.are_kept(kept),
    credit.have_roster(graph, outings, names.by_slot.size)
  claim every query: Query {
    @held(query)
      == (old self).held(query)
        + credit.in_outings(graph, outings, names.roster(), query.by_ids(names.by_bit))
  }

  graph.each_outing(outings, (_done, outing) => {
    invariant every query: Query {
      @held(query)
        == (old self).held(query)
          + credit.in_outings(graph, outings[.._done], names.roster(), query.by_ids(names.by_bit))
    }

    outing.unpack_slots(edit scratch.slot_bytes)
    scratch.lineups.grow_to(outing.blocks.size, [0; block_size])
    edit lineups = scratch.lineups[..outing.blocks.size]
    find_lineups(scratch.slot_bytes[..lineups.size], bits, kept, edit lineups)
    proof graphs.outing_has_blocks(outing)
    proof flips_give_lineups(
      outing.added.marks,
      scratch.slot_bytes[..lineups.size],
      bits,
      kept,
      lineups,
      names,
      outing.added.marks.size,
    )
    @add_places(outing, lineups)
    prove every query: Query {
      outing.added.unflagged(query.count, places_of(lineups, query))
        == credit.in_outing(graph, outings[_done], names.roster(), query.by_ids(names.by_bit))
    } by {
      lineups_give_credit(graph, outings[_done], lineups, names, query)
    }

    prove outings[.._done + 1] == outings[.._done] + [outings[_done]]
  })
}

// Each mark flips its player's bit, so a place's lineup is the exclusive or of all the marks so
// far.
inline fn find_lineups(
  slot_bytes: [MarkBytes],
  bits: [u8; lineup_bits],
  kept: u32,
  edit lineups: [[u32; block_size]],
) {
  require slot_bytes.size == lineups.size
  claim lineups.size == slot_bytes.size
  claim every index in 0..slot_bytes.size {
    are_flips(
      lineups[index],
      last_before(lineups, index),
      slot_bytes[index],
      bits,
      kept,
      block_size,
    )
  }

  var before = [u32(0); 16]
  for index in 0..slot_bytes.size {
    invariant lineups.size == slot_bytes.size
      and every k in 0..16 { before[k] == last_before(lineups, index) }

    flip_block(slot_bytes[index], bits, kept, edit before, edit lineups[index])
  }
}

// Each lane of `before` has the latest lineup.
inline fn flip_block(
  slots: MarkBytes,
  bits: [u8; lineup_bits],
  kept: u32,
  edit before: [u32; 16],
  edit lineups: [u32; block_size],
) {
  spec first = (old before)[0]

  proved require every k in 0..16 { before[k] == before[0] }
  claim are_flips(lineups, first, slots, bits, kept, block_size)
  claim every k in 0..16 { before[k] == lineups[block_size - 1] }

  var bytes = [u8(0); block_size]
  for k in 0..block_size { bytes[k] = bits[Int(slots[k] & 31)] }
  for quarter in 0..4 {
    invariant are_flips(lineups, first, slots, bits, kept, 16 * quarter)
    invariant every k in 0..16 {
      before[k] == if quarter == 0 { first } else { lineups[16 * quarter - 1] }
    }

    var flips = [u32(0); 16]
    for k in 0..16 {
      flips[k] = (u32(1) << Int(bytes[16 * quarter + k] & 31)) & kept
    }

    flipped = flip_each(flips, edit before)
    for k in 0..16 { lineups[16 * quarter + k] = flipped[k] }
  }
}

inline fn flip_each(flips: [u32; 16], edit before: [u32; 16]) -> [u32; 16] {
  proved require every k in 0..16 { before[k] == before[0] }
  claim result[0] == ((old before)[0] ^ flips[0]),
    every k in 1..16 { result[k] == (result[k - 1] ^ flips[k]) }
  claim every k in 0..16 { before[k] == result[15] }

  flipped = vectors.running(flips, 0, (a, b) => a ^ b)
  var lineups = [u32(0); 16]
  for k in 0..16 { lineups[k] = before[k] ^ flipped[k] }
  for k in 0..16 { before[k] ^= flipped[15] }
  lineups
}

// Every place is added whole, and then its flagged parts are taken out again.
inline fn Table.add_places(edit self, outing: Outing, lineups: [[u32; block_size]]) {
  require outing.blocks.size == lineups.size
  claim every query: Query {
    @held(query)
      == (old self).held(query) + outing.added.unflagged(query.count, places_of(lineups, query))
  }

  @add_gaps(outing, lineups)
  @add_goals(outing, lineups)
  @remove_flagged(outing, lineups)
}

inline fn Table.add_gaps(edit self, outing: Outing, lineups: [[u32; block_size]]) {
  spec team = outing.added.marks

  require outing.blocks.size == lineups.size
  claim every query: Query {
    @has_gained(old self, query, graphs.gap_total(team, places_of(lineups, query)))
  }

  for index in 0..lineups.size {
    invariant every query: Query {
      @has_gained(old self, query, blocks_total(team, places_of(lineups, query), index, gap_width))
    }

    @add_low_gaps(outing, lineups, index)
  }

  spec low = self
  for index in 0..outing.long_blocks() {
    invariant every query: Query {
      @has_gained(
        low,
        query,
        blocks_total(team, places_of(lineups, query), index, gap_width + outing.high_width)
          - blocks_total(team, places_of(lineups, query), index, gap_width),
      )
    }

    @add_high_gaps(outing, lineups, index)
  }

  prove every query: Query {
    blocks_total(team, places_of(lineups, query), lineups.size, gap_width + outing.high_width)
      == graphs.gap_total(team, places_of(lineups, query))
  } by {
    graphs.blocks_have_all_gaps(outing, places_of(lineups, query))
  }
}

inline fn Table.add_low_gaps(edit self, outing: Outing, lineups: [[u32; block_size]], index: Size) {
  spec team = outing.added.marks

  require outing.blocks.size == lineups.size, index < lineups.size
  claim every query: Query {
    @has_gained(
      old self,
      query,
      block_total(team, places_of(lineups, query), index, block_size, gap_width),
    )
  }

  gaps = blocks.spread(outing.blocks[index].gaps)
  var lasting = lasting_places(outing.blocks[index].gaps)
  proof graphs.block_has_low_gaps(outing, index)
  prove every query: Query {
    pending(query, lineups[index], gaps, lasting, block_size)
      == block_total(team, places_of(lineups, query), index, block_size, gap_width)
  } by {
    pending_is_block(query, lineups, gaps, lasting, team, index, block_size)
  }

  while lasting != 0 {
    invariant every query: Query {
      @has_gained(
        old self,
        query,
        block_total(team, places_of(lineups, query), index, block_size, gap_width)
          - pending(query, lineups[index], gaps, lasting, block_size),
      )
    }

    decreases lasting

    lasting =
      add_known(@buckets, lineups[index], gaps, lasting, edit @seconds, proof_only(@players))
    if lasting == 0 { break }

    k = lasting.trailing_zeros()
    entry = @find_or_add(lineups[index][k])
    add_to(edit @seconds, entry, gaps[k], proof_only(@players))
    proof one_place_fewer(lineups[index], gaps, lasting, block_size)
    lasting &= lasting - 1
  }
}

inline fn lasting_places(planes: [u64; gap_width]) -> u64 {
  claim every k in 0..block_size { has_bit(result, k) or blocks.column(planes, k) == 0 }

  var lasting = u64(0)
  for plane in planes { lasting |= plane }
  lasting
}

// Adds the gaps of some places, up to the first whose lineup isn't in its first bucket. Returns the
// places that are left. This is the hottest loop, and it's only short because it calls nothing.
inline fn add_known(
  buckets: [Bucket],
  lineups: [u32; block_size],
  gaps: MarkBytes,
  places: u64,
  edit seconds: [u64],
  entries: ProofOnly<List<u32>>,
) -> u64 {
  proved require is_indexed(buckets, entries), seconds.size == entries.size
  claim result <= places and seconds.size == old seconds.size
  claim every query: Query {
    total_of(entries, seconds, query) + pending(query, lineups, gaps, result, block_size)
      == total_of(entries, old seconds, query) + pending(query, lineups, gaps, places, block_size)
  }

  var rest = places
  while rest != 0 {
    // Each gap moves from the pending places to its lineup's entry, so none is lost or added twice.
    invariant every query: Query {
      total_of(entries, seconds, query) + pending(query, lineups, gaps, rest, block_size)
        == total_of(entries, old seconds, query) + pending(query, lineups, gaps, places, block_size)
    }

    k = rest.trailing_zeros()
    bucket = buckets[first_bucket(lineups[k], buckets.size)]
    if bucket.players != lineups[k] { break }
    add_to(edit seconds, bucket.index, gaps[k], entries)
    proof one_place_fewer(lineups, gaps, rest, block_size)
    rest &= rest - 1
  }

  rest
}

inline fn add_to(edit values: [u64], entry: u32, more: u64, entries: ProofOnly<List<u32>>) {
  proved require values.size == entries.size
  claim values.size == old values.size and entry < values.size
  claim every query: Query {
    total_of(entries, values, query)
      == total_of(entries, old values, query) + query.share(entries[entry], more)
  }

  values[entry] += more
  proof one_value_changes(entries, old values, values, entry)
}

inline fn Table.add_high_gaps(
  edit self,
  outing: Outing,
  lineups: [[u32; block_size]],
  index: Size,
) {
  spec team = outing.added.marks

  require outing.blocks.size == lineups.size, index < lineups.size
  claim every query: Query {
    @has_gained(
      old self,
      query,
      high_total(team, places_of(lineups, query), index, outing.high_width),
    )
  }

  for i, plane in outing.high_planes_of(index) {
    @add_plane(lineups[index], plane, u64(1) << (gap_width + i))
    prove every query: Query {
      high_total(team, places_of(lineups, query), index, i + 1)
        == high_total(team, places_of(lineups, query), index, i)
          + pending(query, lineups[index], [1; block_size], plane, block_size)
            * (1 << (gap_width + i))
    } by {
      pending_is_plane(query, lineups, plane, index, block_size)
      graphs.plane_adds_its_bit(
        team,
        places_of(lineups, query),
        index,
        block_size,
        plane,
        gap_width + i,
      )
    }
  }
}

// Adds the same seconds for each of some places.
inline fn Table.add_plane(edit self, lineups: [u32; block_size], places: u64, seconds: u64) {
  spec ones = [u8(1); block_size]

  claim every query: Query {
    @has_gained(old self, query, pending(query, lineups, ones, places, block_size) * seconds)
  }

  var rest = places
  while rest != 0 {
    invariant every query: Query {
      @has_gained(
        old self,
        query,
        pending(query, lineups, ones, places, block_size) * seconds
          - pending(query, lineups, ones, rest, block_size) * seconds,
      )
    }

    decreases rest

    entry = @index_of(lineups[rest.trailing_zeros()])
    add_to(edit @seconds, entry, seconds, proof_only(@players))
    proof one_place_fewer(lineups, ones, rest, block_size)
    rest &= rest - 1
  }
}

inline fn Table.add_goals(edit self, outing: Outing, lineups: [[u32; block_size]]) {
  spec goals = outing.added.goals

  claim every query: Query {
    @held(query) == (old self).held(query) + goals_in(goals, lineups, query)
  }

  outing.notes.each_goal((_done, goal) => {
    invariant every query: Query {
      @held(query) == (old self).held(query) + goals_in(goals[.._done], lineups, query)
    }

    prove goal == goals[_done] and goals[.._done + 1] == goals[.._done] + [goal]
    entry = @index_of(lineup_in(lineups, goal.place))
    spec before = self
    @goals[entry][Int(goal.is_against)] += 1
    proof one_entry_changes(before, self, entry)
  })
}

inline fn Table.remove_flagged(edit self, outing: Outing, lineups: [[u32; block_size]]) {
  spec parts = outing.added.flagged

  claim every query: Query {
    @held(query)
      == (old self).held(query) - part_total(parts, query.count, places_of(lineups, query))
  }

  outing.notes.each_flagged_part((_done, part) => {
    invariant every query: Query {
      @held(query)
        == (old self).held(query)
          - part_total(parts[.._done], query.count, places_of(lineups, query))
    }

    entry = @index_of(lineup_in(lineups, part.place))
    spec before = self
    @seconds[entry] -= u64(part.tally.seconds)
    @goals[entry][0] -= u64(part.tally.goals_for)
    @goals[entry][1] -= u64(part.tally.goals_against)
    proof one_entry_changes(before, self, entry)
  })
}

inline fn lineup_in(lineups: [[u32; block_size]], place: Size) -> u32 {
  claim every query: Query {
    graphs.is_chosen(places_of(lineups, query), place) == query.matches(result)
  }

  lineups[place >> 6][place & 63]
}

pub spec fn Query.for_size(self, size: Size?) -> Query {
  wanted = size else return self
  Query {
    players: if @players.count_ones() == wanted { @players } else { 0 },
    is_exact: false,
    count: @count,
  }
}

// Returns what each choice of `size` players adds up to, over the lineups that it's part of.
pub simd fn groups(lineups: [Entry], size: Size, player_count: Size) -> List<Entry> {
  require size >= 1, player_count <= lineup_bits
  claim are_entries(result)
  claim every query: Query {
    if query.is_exact {
      listed(result, query) == listed(lineups, query.for_size(size))
    }
  }

  if size <= small_groups.largest {
    small_groups.of_lineups(lineups, size, player_count)
  } else {
    hashed_groups(lineups, size)
  }
}

inline fn hashed_groups(lineups: [Entry], size: Size) -> List<Entry> {
  require size >= 1
  claim are_entries(result)
  claim every query: Query {
    if query.is_exact {
      listed(result, query) == listed(lineups, query.for_size(size))
    }
  }

  var table = Table.new(2 * lineups.size)
  for lineup in lineups {
    table.add_choices(0, lineup.players, size, lineup.tally)
    proof choices_are_groups(lineup, size)
  }

  table.entries()
}

// Adds the tally to `chosen` with each choice of `count` more players from `from`.
fn Table.add_choices(edit self, chosen: u32, from: u32, count: Size, tally: Tally) {
  proved require (chosen & from) == 0, count >= 1
  decreases count
  claim every query: Query {
    if query.is_exact {
      @held(query) == (old self).held(query) + choice_share(query, chosen, from, count, tally)
    }
  }

  var rest = from
  while rest != 0 and rest.count_ones() >= count {
    invariant every query: Query {
      if query.is_exact {
        @held(query) + choice_share(query, chosen, rest, count, tally)
          == (old self).held(query) + choice_share(query, chosen, from, count, tally)
      }
    }

    decreases rest

    proof lowest_is_chosen_or_not(chosen, rest, count, tally)
    players = chosen | (rest & ~(rest - 1))
    rest &= rest - 1
    if count > 1 {
      @add_choices(players, rest, count - 1, tally)
    } else {
      entry = @index_of(players)
      spec before = self
      @seconds[entry] += u64(tally.seconds)
      @goals[entry][0] += u64(tally.goals_for)
      @goals[entry][1] += u64(tally.goals_against)
      proof one_entry_changes(before, self, entry)
      proof nobody_is_left_to_choose(players, rest, tally)
    }
  }

  proof too_few_are_left(chosen, rest, count, tally)
}
