// A succinct interval graph of shifts. It knows the order of entrances and exits, and no times.
//
// A *position* is the index of an entrance or an exit in that order. A *place* is the space just
// before a position, so a shift covers the places after its entrance, up to and including its exit.
// No overlap is stored, since two shifts overlap exactly when they cover the same place.

import ./bit_string { BitString }
import ./order { Slot }
import ./packed { Packed }

pub data Mark { slot: Slot, is_entrance: Bool }

// The places from + 1..=to. For a shift, these are the positions of its entrance and its exit.
pub data Span { from: Size, to: Size }

pub fn Span.covers(self, place: Int) -> Bool { @from < place <= @to }

pub fn Span.moved_by(self, offset: Size) -> Span { Span { from: @from + offset, to: @to + offset } }

// The packed lists have an item for each entrance, which is found by counting the ones before it.
pub type Graph {
  marks: BitString,  // An entrance is a 1, and an exit is a 0.
  slots: Packed,
  exit_links: Packed,   // How far ahead this shift's exit is.
  next_links: Packed,   // How far ahead the same player's next entrance is, or 0 if there's none.
  reaches: List<Size>,  // For each word of marks, the furthest exit of a shift that starts in it.
}

pub fn Graph.new() -> Graph {
  Graph {
    marks: BitString.new(),
    slots: Packed.new(),
    exit_links: Packed.new(),
    next_links: Packed.new(),
    reaches: [],
  }
}

pub fn Graph.size(self) -> Size { @marks.size }

// A player's latest entrance: its position, and its index among those that are being added.
type Entrance { position: Size, index: Size }

// Adds one game, in which each slot enters and exits in turn. Returns how far into the game each
// slot's first entrance is, or marks.size if it has none.
pub fn Graph.extend(edit self, marks: [Mark], slot_count: Size) -> List<Size> {
  start = @marks.size
  var slots = List<Size>(), firsts = List<Size>.filled(slot_count, marks.size)
  var exit_links = List<Size>.filled(marks.size / 2, 0), next_links = copy exit_links
  var latest = List<Entrance?>.filled(slot_count, none)
  @reaches.grow_to((start + marks.size).ceil_div(64), 0)

  for offset, mark in marks {
    position = start + offset
    @marks.push(mark.is_entrance)
    if mark.is_entrance {
      if latest[mark.slot] is some(previous) {
        next_links[previous.index] = position - previous.position
      } else {
        firsts[mark.slot] = offset
      }

      latest[mark.slot] = Entrance { position, index: slots.size }
      slots.push(mark.slot)
    } else {
      entrance = latest[mark.slot] else panic("an exit follows its entrance")
      exit_links[entrance.index] = position - entrance.position
      @reaches[entrance.position / 64] = position
    }
  }

  @slots.extend(slots)
  @exit_links.extend(exit_links)
  @next_links.extend(next_links)
  firsts
}

// Adds to `spans` the shift that enters at `first`, and the same player's later ones in that game.
pub fn Graph.follow(self, first: Size, edit spans: List<Span>) {
  var position = first
  loop {
    decreases @marks.size - position

    shift = @marks.ones_before(position)
    spans.push(Span { from: position, to: position + @exit_links.get(shift) })
    link = @next_links.get(shift)
    if link == 0 { return }
    position += link
  }
}

// Returns the slots of the shifts that cover a place, in no particular order.
pub fn Graph.slots_at(self, place: Size) -> List<Slot> {
  // The bit string says how many there are, so the search backward knows when to stop.
  count = 2 * @marks.ones_before(place) - place
  var slots = List<Slot>()
  for index in reverse 0..place.ceil_div(64) {
    if slots.size == count { break }
    if @reaches[index] < place { continue }

    start = 64 * index
    var shift = @marks.ones_before(start), entrances = @marks.word(index)
    if place - start < 64 { entrances = bit_string.low_bits(entrances, place - start) }
    for _ in 0..entrances.count_ones() {
      position = start + entrances.trailing_zeros()
      if position + @exit_links.get(shift) >= place { slots.push(Slot(@slots.get(shift))) }
      entrances &= entrances - 1
      shift += 1
    }
  }

  slots
}

// Visits the positions start..end, which have to be whole games, in order.
pub inline fn Graph.replay(self, start: Size, end: Size, visit: fn(Size, Mark)) {
  // An exit has no slot of its own, so each entrance leaves its slot where its link points.
  var leaving = List.filled(end - start, Slot(0)), shift = @marks.ones_before(start)
  for position in start..end {
    is_entrance = @marks.get(position)
    var slot = leaving[position - start]
    if is_entrance {
      slot = Slot(@slots.get(shift))
      leaving[position - start + @exit_links.get(shift)] = slot
      shift += 1
    }

    visit(position, Mark { slot, is_entrance })
  }
}

pub fn Graph.size_in_bytes(self) -> Int {
  links = @exit_links.size_in_bytes() + @next_links.size_in_bytes() + 8 * @reaches.size
  @marks.size_in_bytes() + @slots.size_in_bytes() + links
}
