// The few things about an outing that don't fit in its blocks: its long shifts, the goals, and the
// parts of flagged stretches. Each outing's notes are packed at the width of their largest number.

part proofs/notes

import cursor/low_bits
import ./marks { LongShift, code_limit }
import ./sheets { Second }
import ./tally { Tally }
import ./tidy { Slot }
import ./vectors

pub data Goal { place: Size, is_against: Bool }

// Some of a place's seconds and goals, which are in a flagged stretch. The other team can start or
// end a stretch in the middle of a place.
pub data FlaggedPart { place: Size, tally: Tally }

// With these zeros at the end, any number can be read by a single 64-bit load.
const spare_bytes = 8

// A number starts up to 7 bits into a byte, which leaves 57 bits of that load.
type Width = Int where 0 <= it <= 57

// After a byte for the width, an outing's numbers are three counts, and then the items that they
// count.
const count_fields = 3
const shift_fields = 6
const part_fields = 4

type ShiftField = from | to | slot | enter | exit | outlasted

// What was written down for one outing, and the numbers that stand for it.
pub spec data Page {
  shifts: List<LongShift>,
  goals: List<Goal>,
  parts: List<FlaggedPart>,
  numbers: List<Size>,
}

// Every page that was ever added can still be read from the bytes.
pub type Notebook { bytes: List<u8>, pub readonly pages: ProofOnly<SpecMap<Int, Page>> }
  where bytes.size >= spare_bytes
  claim every start, page in @pages { is_spelled(page) and is_packed(@bytes, start, page.numbers) }

pub fn Notebook.new() -> Notebook {
  Notebook { bytes: List.filled(spare_bytes, u8(0)), pages: proof_only(SpecMap<Int, Page>()) }
}

// Returns where the notes start. The shifts have to be in order of their entrances.
pub fn Notebook.add(edit self, shifts: [LongShift], goals: [Goal], parts: [FlaggedPart]) -> Size {
  claim @pages.get(result) is some(page)
    and page.shifts == shifts
    and page.goals == goals
    and page.parts == parts
  claim every start, page in old @pages { @pages.get(start) == page }

  numbers = spell(shifts, goals, parts)
  spec before = @bytes
  start = pack(edit @bytes, numbers)
  prove every earlier, page in @pages {
    earlier < start and is_packed(@bytes, earlier, page.numbers)
  } by {
    stays_packed(before, @bytes, earlier, page.numbers)
  }

  @pages = proof_only(@pages.with_entry(start, Page { shifts, goals, parts, numbers }))
  start
}

inline fn spell(shifts: [LongShift], goals: [Goal], parts: [FlaggedPart]) -> List<Size> {
  spec page = Page { shifts, goals, parts, numbers: [] }

  claim is_spelled(Page { ..page, numbers: result })

  var numbers = List<Size>()
  numbers.reserve(count_fields + shift_fields * shifts.size + goals.size + part_fields * parts.size)
  numbers.extend([shifts.size, goals.size, parts.size])

  // Each shift also counts the shifts just before it that are over when it is.
  for i, shift in shifts {
    invariant numbers.size == count_fields + shift_fields * i and has_counts(numbers, page)
    invariant every k in 0..i { has_shift(numbers, shifts, k) }

    var earlier = i
    while earlier > 0 and shifts[earlier - 1].turn.exit <= shift.turn.exit {
      decreases earlier

      earlier -= 1 + numbers[count_fields + shift_fields * earlier - 1]
    }

    numbers.extend([
      shift.from,
      shift.to,
      shift.turn.slot,
      shift.turn.enter,
      shift.turn.exit,
      i - earlier,
    ])
  }

  spec first_goal = count_fields + shift_fields * shifts.size
  for i, goal in goals {
    invariant every k in 0..i { has_goal(numbers, first_goal + k, goals[k]) }

    numbers.push(2 * goal.place + Int(goal.is_against))
  }

  for i, part in parts {
    invariant numbers.size == first_goal + goals.size + part_fields * i
      and has_counts(numbers, page)
    invariant every k in 0..i {
      has_part(numbers, first_goal + goals.size + part_fields * k, parts[k])
    }

    numbers.extend([part.place, part.tally.seconds, part.tally.goals_for, part.tally.goals_against])
  }

  numbers
}

// Adds the numbers before the spare bytes, and returns where they start.
fn pack(edit bytes: List<u8>, numbers: [Size]) -> Size {
  require bytes.size >= spare_bytes
  claim result == old bytes.size - spare_bytes, bytes.size > old bytes.size
  claim bytes[..result] == (old bytes)[..result]
  claim is_packed(bytes, result, numbers)

  var all_bits = u64(0)
  for i, number in numbers {
    invariant all_bits < 1 << 57 and every k in 0..i { numbers[k] <= all_bits }

    all_bits |= u64(number)
  }

  width: Width = all_bits.bit_width()
  start = bytes.size - spare_bytes
  bytes.grow_by(1 + (numbers.size * width).ceil_div(8), 0)
  bytes[start] = u8(width)
  spec begun = bytes
  var writer = Writer { at: start + 1 }
  for i, number in numbers {
    invariant bytes.size == begun.size and bytes[..start + 1] == begun[..start + 1]
    invariant writer.is_in(bytes)
      and writer.at > start
      and writer.position() == 8 * (start + 1) + i * width

    spec before = bytes
    writer.put(edit bytes, u64(number), width)
    proof numbers_are_kept(before, bytes, 8 * (start + 1), width, numbers[..i])
  }

  start
}

// The byte at `at` already has the pending bits, but has room for more.
type Writer { at: Size, pending: u64 = 0, pending_bits: Int where 0 <= it < 8 = 0 }

inline fn Writer.put(edit self, edit bytes: [u8], number: u64, width: Width) {
  proved require @is_in(bytes), number < 1 << width
  claim @is_in(bytes) and @position() == (old self).position() + width and @at >= old @at
  claim bytes.size == old bytes.size and bytes[..old @at] == (old bytes)[..old @at]
  claim every bit in 0..(old self).position() {
    low_bits.bit_at(bytes, bit) == low_bits.bit_at(old bytes, bit)
  }

  claim low_bits.number_at(bytes, (old self).position(), width) == number

  word = @pending | (number << @pending_bits)
  filled = @pending_bits + width
  bytes.store_le64(@at, word)
  proof word_is_stored(old bytes, bytes, self, number, width, word)
  @at += filled >> 3
  @pending = if filled == 64 { 0 } else { word >> (filled & 56) }
  @pending_bits = filled & 7
}

pub inline fn Notebook.prefetch(self, start: Size) {
  @bytes.prefetch(start)
  @bytes.prefetch(start + 64)
}

pub fn Notebook.size_in_bytes(self) -> Int { @bytes.size }

// One team's notes on one game.
pub type Notes { bytes: [u8], width: Width, pub readonly page: ProofOnly<Page> }
  claim is_spelled(@page) and has_numbers(@bytes, 0, @width, @page.numbers)
  claim @page.numbers.size * @width <= 8 * (@bytes.size - spare_bytes)

pub inline fn Notebook.notes_at(self, start: Size) -> Notes {
  proved require @pages.has(start)
  claim result.page == @pages[start]

  proof slice_has_numbers(@bytes, start, @pages[start].numbers)
  Notes { bytes: @bytes[start + 1..], width: Int(@bytes[start]), page: proof_only(@pages[start]) }
}

inline fn Notes.number(self, index: Int) -> Size {
  proved require 0 <= index < @page.numbers.size
  claim never panics
  claim result == @page.numbers[index]

  prove 0 <= index * @width <= @page.numbers.size * @width
  @number_at(index * @width)
}

inline fn Notes.number_at(self, bit: Int) -> Int {
  claim result >= 0
  claim result == low_bits.number_at(@bytes, bit, @width)

  word = @bytes.load_le64(bit >> 3) >> (bit & 7)
  proof low_bits.shifted_load_matches(@bytes, bit)
  proof low_bits.field_is_number(word, @bytes, bit, 0, @width)
  Int(word & ((u64(1) << @width) - 1))
}

inline fn Notes.shift_field(self, shift: Int, field: ShiftField) -> Size {
  @number(count_fields + shift_fields * shift + Int(field))
}

// Visits each one's index, its slot, and the positions of its entrance and its exit.
pub inline fn Notes.each_long_shift(self, visit: fn(Int, Slot, Size, Size)) {
  for i in 0..@number(0) {
    prove has_shift(@page.numbers, @page.shifts, i)
    visit(i, Slot(@shift_field(i, :slot)), @shift_field(i, :from), @shift_field(i, :to))
  }
}

pub spec fn are_by_entrance(shifts: [LongShift]) -> Bool {
  every j in 0..shifts.size {
    every i in 0..j { shifts[i].turn.enter <= shifts[j].turn.enter }
  }
}

// Says whether a goal at this second would belong to one of this slot's shifts.
pub spec fn is_on_long(shifts: [LongShift], slot: Int, second: Int) -> Bool {
  any shift in shifts {
    shift.turn.slot == slot and shift.turn.enter < second <= shift.turn.exit
  }
}

// Returns a bit for each slot below 32 that has a long shift at this second.
pub inline fn Notes.small_slots_at(self, second: Second) -> u32 {
  proved require are_by_entrance(@page.shifts)
  claim every slot in 0..code_limit {
    has_bit(result, slot) == is_on_long(@page.shifts, slot, second)
  }

  var slots = u32(0), left = @up_to_last_on(second, @entered_before(second))
  while left > 0 {
    invariant @is_left(left, second)
    invariant every slot in 0..code_limit {
      has_bit(slots, slot) == is_on_long(@page.shifts[left..], slot, second)
    }

    decreases left

    slot = @slot_of(left - 1)
    if slot < code_limit { slots = vectors.with_bit(slots, slot) }
    left = @up_to_last_on(second, left - 1)
  }

  slots
}

// Returns the other slots that do, in any order.
pub inline fn Notes.large_slots_at(self, second: Second) -> List<Slot> {
  spec shifts = @page.shifts

  proved require are_by_entrance(shifts)
  claim every slot: Slot {
    result.has(slot) == (slot >= code_limit and is_on_long(shifts, slot, second))
  }

  claim if are_apart_at(shifts, second) {
    every j in 0..result.size {
      every i in 0..j { result[i] != result[j] }
    }
  }

  var slots = List<Slot>(), left = @up_to_last_on(second, @entered_before(second))
  while left > 0 {
    invariant @is_left(left, second)
    invariant every slot: Slot {
      slots.has(slot) == (slot >= code_limit and is_on_long(shifts[left..], slot, second))
    }

    decreases left

    slot = @slot_of(left - 1)
    prove if are_apart_at(shifts, second) {
      not is_on_long(shifts[left..], slot, second) and not slots.has(slot)
    }

    if slot >= code_limit { slots.push(slot) }
    left = @up_to_last_on(second, left - 1)
  }

  slots
}

// No slot has two shifts at this second.
pub spec fn are_apart_at(shifts: [LongShift], second: Int) -> Bool {
  every j in 0..shifts.size {
    every i in 0..j {
      shifts[i].turn.slot != shifts[j].turn.slot
        or not has_second(shifts[i], second)
        or not has_second(shifts[j], second)
    }
  }
}

inline fn Notes.slot_of(self, shift: Size) -> Slot {
  proved require shift < @page.shifts.size
  claim result == @page.shifts[shift].turn.slot

  Slot(@shift_field(shift, :slot))
}

// Counts the long shifts that began before this second.
inline fn Notes.entered_before(self, second: Second) -> Int {
  spec shifts = @page.shifts

  proved require are_by_entrance(shifts)
  claim 0 <= result <= shifts.size
    and every i, shift in shifts { (i < result) == (shift.turn.enter < second) }

  var entered = 0, high = @number(0)
  while entered < high {
    invariant 0 <= entered <= high <= shifts.size
    invariant every i in 0..entered { shifts[i].turn.enter < second }
    invariant every i in high..shifts.size { shifts[i].turn.enter >= second }
    decreases high - entered

    middle = (entered + high) >> 1
    if @shift_field(middle, :enter) < second { entered = middle + 1 } else { high = middle }
  }

  entered
}

// Of the first `count` long shifts, counts those up to the last that isn't over before this second.
inline fn Notes.up_to_last_on(self, second: Second, count: Int) -> Int {
  spec shifts = @page.shifts

  proved require 0 <= count <= shifts.size
  claim result <= count
  claim result >= 0 and (result == 0 or shifts[result - 1].turn.exit >= second)
  claim every i in result..count { shifts[i].turn.exit < second }

  var left = count
  while left > 0 and @shift_field(left - 1, :exit) < second {
    decreases left

    // This shift is over, and so is each one that it outlasted.
    prove has_shift(@page.numbers, shifts, left - 1)
    left -= 1 + @shift_field(left - 1, :outlasted)
  }

  left
}

inline fn Notes.first_goal(self) -> Size { count_fields + shift_fields * @number(0) }

pub inline fn Notes.goal_count(self) -> Size { @number(1) }

pub inline fn Notes.each_goal(self, visit: fn(Int, Goal)) {
  var bit = @first_goal() * @width
  for i in 0..@goal_count() {
    invariant bit == (count_fields + shift_fields * @page.shifts.size + i) * @width

    number = @number_at(bit)
    prove number == @page.numbers[count_fields + shift_fields * @page.shifts.size + i]
    visit(i, Goal { place: number >> 1, is_against: (number & 1) == 1 })
    bit += @width
  }
}

pub inline fn Notes.each_flagged_part(self, visit: fn(Int, FlaggedPart)) {
  first = @first_goal() + @goal_count()
  for i in 0..@number(2) {
    at = first + part_fields * i
    prove has_part(@page.numbers, at, @page.parts[i])
    tally = Tally {
      seconds: @number(at + 1),
      goals_for: @number(at + 2),
      goals_against: @number(at + 3),
    }

    visit(i, FlaggedPart { place: @number(at), tally })
  }
}
