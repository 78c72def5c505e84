// Where each of a page's numbers is, and why packing them at one width loses none.

part of notes

spec fn is_spelled(page: Page) -> Bool {
  first_goal = count_fields + shift_fields * page.shifts.size
  first_part = first_goal + page.goals.size
  page.numbers.size == first_part + part_fields * page.parts.size
    and has_counts(page.numbers, page)
    and (every i in 0..page.shifts.size { has_shift(page.numbers, page.shifts, i) })
    and (every i, goal in page.goals { has_goal(page.numbers, first_goal + i, goal) })
    and (every i, part in page.parts { has_part(page.numbers, first_part + part_fields * i, part) })
}

spec fn has_counts(numbers: [Size], page: Page) -> Bool {
  numbers.size >= count_fields
    and numbers[0] == page.shifts.size
    and numbers[1] == page.goals.size
    and numbers[2] == page.parts.size
}

spec fn has_shift(numbers: [Size], shifts: [LongShift], i: Int) -> Bool {
  at = count_fields + shift_fields * i
  0 <= i < shifts.size
    and at + shift_fields <= numbers.size
    and numbers[at] == shifts[i].from
    and numbers[at + 1] == shifts[i].to
    and numbers[at + 2] == shifts[i].turn.slot
    and numbers[at + 3] == shifts[i].turn.enter
    and numbers[at + 4] == shifts[i].turn.exit
    and numbers[at + 5] <= i
    and every k in i - numbers[at + 5]..i { shifts[k].turn.exit <= shifts[i].turn.exit }
}

spec fn has_goal(numbers: [Size], at: Int, goal: Goal) -> Bool {
  0 <= at < numbers.size and numbers[at] == 2 * goal.place + Int(goal.is_against)
}

spec fn has_part(numbers: [Size], at: Int, part: FlaggedPart) -> Bool {
  0 <= at <= numbers.size - part_fields
    and numbers[at] == part.place
    and numbers[at + 1] == part.tally.seconds
    and numbers[at + 2] == part.tally.goals_for
    and numbers[at + 3] == part.tally.goals_against
}

spec fn has_numbers(bytes: [u8], first_bit: Int, width: Int, numbers: [Size]) -> Bool {
  every i, number in numbers {
    low_bits.number_at(bytes, first_bit + i * width, width) == number
  }
}

spec fn is_packed(bytes: [u8], start: Int, numbers: [Size]) -> Bool {
  0 <= start < bytes.size
    and bytes[start] <= 57
    and 8 * (start + 1) + numbers.size * bytes[start] <= 8 * (bytes.size - spare_bytes)
    and has_numbers(bytes, 8 * (start + 1), bytes[start], numbers)
}

proof fn numbers_are_kept(before: [u8], after: [u8], first_bit: Int, width: Int, numbers: [Size]) {
  require first_bit >= 0, width >= 0, has_numbers(before, first_bit, width, numbers)
  require every bit in 0..first_bit + numbers.size * width {
    low_bits.bit_at(after, bit) == low_bits.bit_at(before, bit)
  }

  claim has_numbers(after, first_bit, width, numbers)
}

proof fn stays_packed(before: [u8], after: [u8], start: Int, numbers: [Size]) {
  require is_packed(before, start, numbers), after.size >= before.size
  require after[..max(before.size - spare_bytes, 0)] == before[..max(before.size - spare_bytes, 0)]
  claim start < before.size - spare_bytes and is_packed(after, start, numbers)

  prove every i in 0..before.size - spare_bytes { after[i] == before[i] }
}

proof fn slice_has_numbers(bytes: [u8], start: Int, numbers: [Size]) {
  require is_packed(bytes, start, numbers)
  claim has_numbers(bytes[start + 1..], 0, bytes[start], numbers)

  prove every i, number in numbers {
    low_bits.number_at(bytes[start + 1..], i * bytes[start], bytes[start]) == number
  } by {
    low_bits.slice_has_same_number(bytes, start + 1, bytes.size, i * bytes[start], bytes[start])
  }
}

spec fn Writer.position(self) -> Int { 8 * @at + @pending_bits }

spec fn Writer.is_in(self, bytes: [u8]) -> Bool {
  @pending >> @pending_bits == 0
    and low_bits.word_matches(@pending, bytes, 8 * @at, 0, @pending_bits)
}

proof fn word_is_stored(
  before: [u8],
  after: [u8],
  writer: Writer,
  number: u64,
  width: Width,
  word: u64,
) {
  spec filled = writer.pending_bits + width
  spec rest = if filled == 64 { u64(0) } else { word >> (filled & 56) }

  require writer.is_in(before),
    number < 1 << width,
    word == writer.pending | (number <<% writer.pending_bits)
  require after.size == before.size,
    has_le64(after, writer.at, word),
    after[..writer.at] == before[..writer.at]

  claim every bit in 0..writer.position() {
    low_bits.bit_at(after, bit) == low_bits.bit_at(before, bit)
  }

  claim low_bits.number_at(after, writer.position(), width) == number
  claim rest >> (filled & 7) == 0
  claim low_bits.word_matches(rest, after, 8 * (writer.at + (filled >> 3)), 0, filled & 7)

  low_bits.stored_word_matches(word, after, writer.at)
  low_bits.field_is_number(word, after, 8 * writer.at, writer.pending_bits, width)
  prove (word >> writer.pending_bits) & low_bits.low_mask(width) == number by bits
  prove every k in 0..8 {
    k >= writer.pending_bits or has_bit(word, k) == has_bit(writer.pending, k)
  } by bits

  prove every k in 0..8 {
    filled == 64 or has_bit(rest, k) == has_bit(word, 8 * (filled >> 3) + k)
  } by bits
}

spec fn has_second(shift: LongShift, second: Int) -> Bool {
  shift.turn.enter < second <= shift.turn.exit
}

// The first `left` shifts began before this second, and the last of them is still on.
spec fn Notes.is_left(self, left: Int, second: Int) -> Bool {
  0 <= left <= @page.shifts.size and (left == 0 or has_second(@page.shifts[left - 1], second))
}

// These read back what was added, by the calls that the queries use.
fn Notes.long_shifts(self) -> List<(Slot, Size, Size)> {
  claim result == @page.shifts.map(shift => (shift.turn.slot, shift.from, shift.to))

  var all = List<(Slot, Size, Size)>()
  @each_long_shift((_, slot, from, to) => { all.push((slot, from, to)) })

  all
}

fn Notes.goals(self) -> List<Goal> {
  claim result == @page.goals

  var all = List<Goal>()
  @each_goal((_, goal) => {
    invariant all.size <= @page.goals.size and every i, item in all { item == @page.goals[i] }

    all.push(goal)
  })

  all
}

fn Notes.flagged_parts(self) -> List<FlaggedPart> {
  claim result == @page.parts

  var all = List<FlaggedPart>()
  @each_flagged_part((_, part) => { all.push(part) })

  all
}
