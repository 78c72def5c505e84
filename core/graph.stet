// A succinct interval graph of shifts: one bit string of entrances and exits, a packed link from
// each exit to its entrance, and the gaps between their times. No overlap is stored.
//
// An *outing* is one team's time at one strength in a game. Outings lie end to end, and each starts
// a new block.

part search, proofs/graph, proofs/totals

import masks
import ./blocks { Block, MarkBytes, gap_width }
import ./marks { LongShift, Marks, block_size, code_limit, is_long }
import ./notes { FlaggedPart, Goal, Notebook, Notes }
import ./sheets { Second }
import ./tally { Count, Measure, Shared, counted, measured }
import ./tidy { Slot, Turn }

// Where an outing's part of each list begins. It ends where the next outing's begins.
type Extent {
  first_block: Size,
  first_high_plane: Size,
  notes: Size = 0,
  steady: Steady = Steady {},
}

// This many blocks' times are compared at once.
const times_at_once = 32

// All that was added for one outing.
pub spec data Added { marks: Marks, goals: List<Goal>, flagged: List<FlaggedPart> }

// No player has two turns at once, and every goal and flagged part is between two marks.
pub spec fn Added.is_sound(self) -> Bool {
  @marks.is_valid()
    and tidy.are_apart(@marks.turns)
    and (every goal in @goals { goal.place + 1 < @marks.size })
    and every part in @flagged { part.place + 1 < @marks.size }
}

// What some of the places add up to. `chosen` says which, and any past its end aren't.
pub spec fn Added.total(self, measure: Measure, chosen: [Bool]) -> Int {
  if measure.is_flagged {
    part_total(@flagged, measure.count, chosen)
  } else if measure.count is :seconds {
    gap_total(@marks, chosen)
  } else {
    goal_total(@goals, measure.count is :goals_against, chosen)
  }
}

pub spec fn Added.unflagged(self, count: Count, chosen: [Bool]) -> Int {
  @total(Measure { count, is_flagged: false }, chosen)
    - @total(Measure { count, is_flagged: true }, chosen)
}

pub spec fn is_chosen(chosen: [Bool], place: Int) -> Bool {
  0 <= place < chosen.size and chosen[place]
}

pub spec fn gap_total(marks: Marks, chosen: [Bool]) -> Int {
  range_list(0, chosen.size)
    .sum(place => if is_chosen(chosen, place) { Int(gap(marks, place)) } else { 0 })
}

pub spec fn goal_total(goals: [Goal], is_against: Bool, chosen: [Bool]) -> Int {
  goals.count(goal => goal.is_against == is_against and is_chosen(chosen, goal.place))
}

pub spec fn part_total(parts: [FlaggedPart], count: Count, chosen: [Bool]) -> Int {
  parts.sum(part => if is_chosen(chosen, part.place) { counted(part.tally, count) } else { 0 })
}

// The same for one place.
pub spec fn Added.at(self, measure: Measure, place: Int) -> Int {
  if measure.is_flagged {
    @flagged.sum(part => if part.place == place { counted(part.tally, measure.count) } else { 0 })
  } else if measure.count is :seconds {
    gap(@marks, place)
  } else {
    @goals.count(
      goal => goal.is_against == (measure.count is :goals_against) and goal.place == place
    )
  }
}

// There's an empty block at each end, so that every place has marks on both sides. The extents and
// the times also have spare items at the end.
pub type Graph {
  blocks: List<Block>,
  times: List<Second>,     // The time of each block's first mark.
  high_planes: List<u64>,  // For outings with a long gap, the rest of each block's planes of gaps.
  notebook: Notebook,
  extents: List<Extent>,
  paces: List<Pace>,
  pub readonly added: ProofOnly<List<Added>> = proof_only([]),
}
  where blocks.size >= 2,
    times.size == blocks.size + times_at_once - 1,
    extents.size == paces.size + 1
  // Every outing that was ever added is still there, whole.
  claim @paces.size == @added.size and has_extents(@extents, @blocks, @high_planes)
  claim every number, outing in @added {
    is_stored(outing, @extents[number], @extents[number + 1], @blocks, @times, @high_planes)
      and is_noted(outing, @extents[number], @notebook)
  }

// What some slots shared, over some outings.
pub spec fn Graph.shared_in(self, numbers: [Size], slots: [Slot], measure: Measure) -> Int {
  numbers.sum(number => @shared_in_one(number, slots, measure))
}

pub spec fn Graph.shared_in_one(self, number: Int, slots: [Slot], measure: Measure) -> Int {
  outing = @added.get(number) else return 0
  outing.total(measure, outing.marks.shared_places(slots))
}

// Each slot's item is what it shared with `own`.
pub spec fn Graph.are_partners(
  self,
  totals: [Shared],
  numbers: [Size],
  roster_size: Int,
  own: Slot,
) -> Bool {
  totals.size == roster_size and every slot: Slot {
    every measure: Measure {
      slot >= roster_size
        or measured(totals[slot], measure) == @shared_in(numbers, [own, slot], measure)
    }
  }
}

pub fn Graph.new() -> Graph {
  claim result.added.size == 0

  Graph {
    blocks: [Block {}, Block {}],
    times: List.filled(1 + times_at_once, Second(0)),
    high_planes: [],
    notebook: Notebook.new(),
    extents: [Extent { first_block: 1, first_high_plane: 0 }],
    paces: [],
  }
}

// Outings are numbered from 0, in the order that they're added.
pub simd fn Graph.add(edit self, marks: Marks, goals: [Goal], flagged: [FlaggedPart]) {
  proved require Added { marks, goals, flagged }.is_sound()
  claim @added == old @added + [Added { marks, goals, flagged }]

  spec before = self
  first: Size = @blocks.size - 1
  count = marks.codes.size / block_size
  width = pack_blocks(marks, edit @blocks, edit @times)
  pack_high_planes(marks, width, edit @high_planes)
  start = @notebook.add(marks.long_shifts, goals, flagged)

  last = @extents.size - 1
  @extents[last] = Extent { ..@extents[last], notes: start, steady: Steady.of(marks) }
  @extents.push(Extent { first_block: first + count, first_high_plane: @high_planes.size })
  @paces.push(Pace.of(first, marks))
  @added = proof_only(@added + [Added { marks, goals, flagged }])

  proof blocks_make_packing(
    @blocks[first..first + count],
    @high_planes[before.high_planes.size..],
    marks,
    width,
  )
  proof if count > 0 { first_block_links_to_itself(@blocks[first], marks) }
  prove every number, outing in before.added {
    is_stored(outing, @extents[number], @extents[number + 1], @blocks, @times, @high_planes)
  }

  prove is_stored(
    Added { marks, goals, flagged },
    @extents[last],
    @extents[last + 1],
    @blocks,
    @times,
    @high_planes,
  )
}

// Puts an outing's blocks before the last empty one, and returns the width of its widest gap.
inline fn pack_blocks(marks: Marks, edit blocks: List<Block>, edit times: List<Second>) -> Int {
  spec first = old blocks.size - 1
  spec count = marks.codes.size / block_size

  require blocks.size >= 1, times.size >= blocks.size
  claim blocks.size == old blocks.size + count and times.size == old times.size + count
  claim 0 <= result <= 32
  claim blocks[..first] == (old blocks)[..first] and times[..first] == (old times)[..first]
  claim blocks[first + count] == if count == 0 { (old blocks)[first] } else { Block {} }
  claim every index in 0..count {
    has_marks(blocks[first + index], marks, index)
      and times[first + index] == marks.times[block_size * index]
  }

  claim every place in 0..marks.codes.size { gap(marks, place) < 1 << result }

  start = blocks.size - 1
  added = marks.codes.size / block_size
  blocks.grow_by(added, Block {})
  times.grow_by(added, 0)

  var all_gaps = Second(0)
  for index in 0..added {
    gaps = gaps_in(marks, index)
    for k in 0..block_size {
      invariant every place in 0..block_size * index + k { gap(marks, place) <= all_gaps }

      all_gaps |= gaps[k]
    }

    blocks[start + index] = Block.pack(marks.codes.chunk(index, block_size), gaps)
    times[start + index] = marks.times[index * block_size]
  }

  all_gaps.bit_width()
}

inline fn pack_high_planes(marks: Marks, width: Int, edit planes: List<u64>) {
  spec extra = max(width - gap_width, 0)
  spec count = marks.codes.size / block_size
  spec first = old planes.size

  require 0 <= width <= 32
  claim planes.size == first + count * extra and planes[..first] == old planes
  claim every index in 0..count { has_high_planes(planes[first..], extra, marks, index) }

  if width <= gap_width { return }
  for index in 0..marks.codes.size / block_size {
    invariant planes.size == first + index * extra and planes[..first] == old planes
    invariant every done in 0..index { has_high_planes(planes[first..], extra, marks, done) }

    spec before = planes
    gaps = gaps_in(marks, index)
    for bit in gap_width..width {
      invariant every i in 0..bit - gap_width {
        is_plane(planes[before.size + i], gap_width + i, marks, index)
      }

      planes.push(masks.bitmask_x64(k => ((gaps[k] >> bit) & 1) == 1))
    }
  }
}

inline fn gaps_in(marks: Marks, block: Size) -> [Second; block_size] {
  require block_size * block < marks.codes.size
  claim every k in 0..block_size { result[k] == gap(marks, block_size * block + k) }

  times = marks.times[block * block_size..block * block_size + block_size + 1]
  var gaps = [Second(0); block_size]
  for k in 0..block_size { gaps[k] = times[k + 1] - times[k] }
  gaps
}

pub fn Graph.outing_count(self) -> Size {
  claim result == @added.size

  @paces.size
}

pub fn Graph.size_in_bytes(self) -> Int {
  planes = 96 * @blocks.size + 8 * @high_planes.size
  planes + 4 * @times.size + @notebook.size_in_bytes() + 32 * @extents.size + 8 * @paces.size
}

pub type Outing {
  pub readonly blocks: [Block],
  high_planes: [u64],
  // How many of those each block has.
  pub readonly high_width: Int where 0 <= it <= 32 - gap_width,
  pub readonly notes: Notes,
  pub readonly added: ProofOnly<Added>,
}
  claim @high_width == @high_planes.size / max(@blocks.size, 1)
  claim @added.is_sound() and is_packing(@blocks, @high_planes, @added.marks)
  claim is_page_of(@notes.page, @added)

pub inline fn Graph.outing(self, number: Size) -> Outing {
  claim number < @added.size and result.added == @added[number]

  next = @extents[number + 1]
  extent = @extents[number]
  own_blocks = @blocks[extent.first_block..next.first_block]
  high_planes = @high_planes[extent.first_high_plane..next.first_high_plane]
  Outing {
    blocks: own_blocks,
    high_planes,
    high_width: if high_planes.is_empty() { 0 } else { high_planes.size / own_blocks.size },
    notes: @notebook.notes_at(extent.notes),
    added: proof_only(@added[number]),
  }
}

// The seconds from a mark to the next.
pub spec fn gap(marks: Marks, place: Int) -> Second {
  if 0 <= place < marks.codes.size and marks.times[place] <= marks.times[place + 1] {
    marks.times[place + 1] - marks.times[place]
  } else {
    0
  }
}

// Visits some outings, each with its index. While it's at one, the next are on their way from
// memory.
pub inline fn Graph.each_outing(self, numbers: [Size], visit: fn(Int, Outing)) {
  for number in numbers.first_items(outings_ahead) { @prefetch(number) }
  for i, number in numbers {
    if i + outings_ahead < numbers.size { @prefetch(numbers[i + outings_ahead]) }
    visit(i, @outing(number))
  }
}

const outings_ahead = 2

inline fn Graph.prefetch(self, number: Size) {
  require number < @paces.size

  extent = @extents[number]
  @notebook.prefetch(extent.notes)

  // The processor keeps up with a longer outing by itself.
  end = min(@extents[number + 1].first_block, extent.first_block + 32)
  for index in extent.first_block..end { @blocks.prefetch(index) }
}

// Returns the planes of gaps that a block has no room for, lowest first.
pub inline fn Outing.high_planes_of(self, block: Size) -> [u64] {
  require block < @blocks.size
  claim result.size == @high_width
  claim every i, plane in result { is_plane(plane, gap_width + i, @added.marks, block) }

  @high_planes.chunk(block, @high_width)
}

// How many blocks have such planes, which is all or none.
pub inline fn Outing.long_blocks(self) -> Size {
  if @high_width == 0 { 0 } else { @blocks.size }
}

pub inline fn Outing.gaps(self, block: Size) -> [Second; block_size] {
  spec marks = @added.marks

  require block < @blocks.size
  claim every k in 0..block_size { result[k] == gap(marks, block_size * block + k) }

  low = blocks.spread(@blocks[block].gaps)
  var gaps = [Second(0); block_size]
  for k in 0..block_size { gaps[k] = low[k] }
  proof outing_has_blocks(self)
  for i, plane in @high_planes_of(block) {
    invariant every k in 0..block_size {
      gaps[k] == low_bits(gap(marks, block_size * block + k), gap_width + i)
    }

    value = Second(1) << (gap_width + i)
    for k in 0..block_size {
      proof one_more_bit(gap(marks, block_size * block + k), gap_width + i)
      gaps[k] |= if ((plane >> k) & 1) == 1 { value } else { 0 }
    }
  }

  prove every k in 0..block_size { gaps[k] == gap(marks, block_size * block + k) } by {
    all_bits(gap(marks, block_size * block + k), gap_width + @high_width)
  }

  gaps
}

// A mark's byte has this in place of any slot that's as large.
pub const large_slot = 255

pub spec fn byte_at(slot_bytes: [MarkBytes], position: Int) -> u8 {
  if 0 <= position < block_size * slot_bytes.size {
    slot_bytes[position / block_size][position % block_size]
  } else {
    0
  }
}

pub spec fn has_slots(slot_bytes: [MarkBytes], marks: Marks) -> Bool {
  marks.codes.size <= block_size * slot_bytes.size and every position in 0..marks.size {
    byte_at(slot_bytes, position) == min(marks.slot_at(position), large_slot)
  }
}

// Makes the start of the list hold the slot of each mark.
pub inline fn Outing.unpack_slots(self, edit slot_bytes: List<MarkBytes>) {
  spec marks = @added.marks

  claim never panics
  claim slot_bytes.size >= @blocks.size and has_slots(slot_bytes, marks)

  slot_bytes.grow_to(@blocks.size, [0; block_size])
  proof outing_has_blocks(self)
  var earlier = [u8(0); block_size]
  for index, block in @blocks {
    invariant index == 0
      or every k in 0..block_size { earlier[k] == marks.codes[block_size * (index - 1) + k] % 32 }
    invariant every position in 0..block_size * index {
      is_linked(byte_at(slot_bytes, position), marks, position)
    }

    codes = blocks.spread(block.codes)

    slot_bytes[index] = blocks.follow_links(block.entrances, codes, earlier)

    earlier = codes
  }

  proof links_name_short_turns(slot_bytes, marks)
  @notes.each_long_shift((_done, slot, from, to) => {
    invariant has_slots_but(slot_bytes, marks, marks.long_shifts[_done..])

    proof long_shift_has_slots(marks, _done)
    put_byte(edit slot_bytes, from, u8(min(slot, large_slot)))
    put_byte(edit slot_bytes, to, u8(min(slot, large_slot)))
  })
}

inline fn put_byte(edit slot_bytes: [MarkBytes], position: Size, item: u8) {
  claim slot_bytes.size == old slot_bytes.size
  claim every other in 0..block_size * slot_bytes.size {
    byte_at(slot_bytes, other)
      == if other == position { item } else { byte_at(old slot_bytes, other) }
  }

  slot_bytes[position >> 6][position & 63] = item
}
