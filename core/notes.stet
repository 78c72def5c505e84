// The few things about one team's game that don't fit in its blocks: its long shifts, the goals,
// and the parts of flagged stretches. Each team's notes are packed at the width of their largest
// number.

import ./marks { LongShift }
import ./sheets { Second }
import ./tally { Tally }
import ./tidy { Slot }

pub data Goal { place: Size, is_against: Bool }

// Some of a place's seconds and goals, which are in a flagged stretch. The other team can start or
// end a stretch in the middle of a place.
pub data FlaggedPart { place: Size, tally: Tally }

// With these zeros at the end, any number can be read by a single 64-bit load.
const spare_bytes = 8

// A number starts up to 7 bits into a byte, which leaves 57 bits of that load.
type Width = Int where 0 <= it <= 57

// After a byte for the width, a team's numbers are three counts, and then the items that they
// count.
const count_fields = 3
const shift_fields = 6
const part_fields = 4

type ShiftField = from | to | slot | enter | exit | outlasting

pub type Notebook { bytes: List<u8> }

pub fn Notebook.new() -> Notebook { Notebook { bytes: List.filled(spare_bytes, u8(0)) } }

// Returns where the notes start. The shifts have to be in order of their entrances.
pub fn Notebook.add(edit self, shifts: [LongShift], goals: [Goal], parts: [FlaggedPart]) -> Size {
  var numbers = List<Size>()
  numbers.reserve(count_fields + shift_fields * shifts.size + goals.size + part_fields * parts.size)
  numbers.extend([shifts.size, goals.size, parts.size])

  // Each shift also counts the shifts up to the last earlier one that outlasts it.
  for i, shift in shifts {
    var earlier = i
    while earlier > 0 and shifts[earlier - 1].to < shift.to {
      earlier = numbers[count_fields + shift_fields * earlier - 1]
    }

    numbers.extend([
      shift.from,
      shift.to,
      shift.turn.slot,
      shift.turn.enter,
      shift.turn.exit,
      earlier,
    ])
  }

  for goal in goals { numbers.push(2 * goal.place + Int(goal.is_against)) }
  for part in parts {
    numbers.extend([part.place, part.tally.seconds, part.tally.goals_for, part.tally.goals_against])
  }

  @pack(numbers)
}

fn Notebook.pack(edit self, numbers: [Size]) -> Size {
  var all_bits = u64(0)
  for number in numbers { all_bits |= u64(number) }
  width: Width = all_bits.bit_width()

  start = @bytes.size - spare_bytes
  @bytes.grow_by(1 + (numbers.size * width).ceil_div(8), 0)
  @bytes[start] = u8(width)
  var at = start + 1, pending = u64(0), pending_bits = 0
  for number in numbers {
    pending |= u64(number) << pending_bits
    pending_bits += width
    @bytes.store_le64(at, pending)
    at += pending_bits >> 3
    pending = if pending_bits == 64 { 0 } else { pending >> (pending_bits & 56) }
    pending_bits &= 7
  }

  start
}

pub inline fn Notebook.prefetch(self, start: Size) {
  @bytes.prefetch(start)
  @bytes.prefetch(start + 64)
}

pub fn Notebook.size_in_bytes(self) -> Int { @bytes.size }

// One team's notes on one game.
pub type Notes { bytes: [u8], width: Width }

pub inline fn Notebook.notes_at(self, start: Size) -> Notes {
  Notes { bytes: @bytes[start + 1..], width: Int(@bytes[start]) }
}

inline fn Notes.number(self, index: Size) -> Int { @number_at(index * @width) }

inline fn Notes.number_at(self, bit: Int) -> Int {
  Int((@bytes.load_le64(bit >> 3) >> (bit & 7)) & ((u64(1) << @width) - 1))
}

inline fn Notes.shift_field(self, shift: Int, field: ShiftField) -> Int {
  @number(count_fields + shift_fields * shift + Int(field))
}

// Visits each one's slot, and the positions of its entrance and its exit.
pub inline fn Notes.each_long_shift(self, visit: fn(Slot, Size, Size)) {
  for i in 0..@number(0) {
    visit(Slot(@shift_field(i, :slot)), @shift_field(i, :from), @shift_field(i, :to))
  }
}

// Visits the slots of the long shifts that a goal at this second would belong to.
pub inline fn Notes.each_long_shift_at(self, second: Second, visit: fn(Slot)) {
  var entered = 0, high = @number(0)
  while entered < high {
    decreases high - entered

    middle = (entered + high) >> 1
    if @shift_field(middle, :enter) < second { entered = middle + 1 } else { high = middle }
  }

  while entered > 0 {
    if @shift_field(entered - 1, :exit) >= second {
      visit(Slot(@shift_field(entered - 1, :slot)))
      entered -= 1
    } else {
      // This shift is over, and so is each one that it outlasted.
      entered = @shift_field(entered - 1, :outlasting)
    }
  }
}

inline fn Notes.first_goal(self) -> Size { count_fields + shift_fields * @number(0) }

pub inline fn Notes.goal_count(self) -> Size { @number(1) }

pub inline fn Notes.each_goal(self, visit: fn(Goal)) {
  var bit = @first_goal() * @width
  for _ in 0..@goal_count() {
    number = @number_at(bit)
    visit(Goal { place: number >> 1, is_against: (number & 1) == 1 })
    bit += @width
  }
}

pub inline fn Notes.each_flagged_part(self, visit: fn(FlaggedPart)) {
  first = @first_goal() + @goal_count()
  for i in 0..@number(2) {
    at = first + part_fields * i
    tally = Tally {
      seconds: @number(at + 1),
      goals_for: @number(at + 2),
      goals_against: @number(at + 3),
    }

    visit(FlaggedPart { place: @number(at), tally })
  }
}
