// Why a subtraction gives a player's cover, and why counting a cover's ones counts its places.

part of covers

spec fn has_place(cover: [u64], place: Int) -> Bool {
  0 <= place < block_size * cover.size and has_bit(cover[place / block_size], place % block_size)
}

spec fn places_in(cover: [u64]) -> [Bool] {
  claim result.size == block_size * cover.size

  range_list(0, block_size * cover.size).map(place => has_place(cover, place))
}

// The bits after the last mark can be anything.
spec fn is_cover(cover: [u64], team: Marks, slots: [Slot]) -> Bool {
  every place in 0..team.size { has_place(cover, place) == team.all_cover(slots, place) }
}

// `first` is the position of the block's first mark.
proof fn word_is_cover(
  team: Marks,
  slot: Slot,
  first: Int,
  own: u64,
  entrances: u64,
  previous: u64,
  word: u64,
) {
  spec count = min(block_size, team.size - first)

  require team.is_valid(), tidy.are_apart(team.turns), 0 <= first < team.size
  require has_bit(previous, 63) == team.covers(slot, first - 1),
    word == next_word(own, entrances, previous)
  require every k in 0..count {
    has_bit(own, k) == (team.slot_at(first + k) == slot)
      and has_bit(entrances, k) == (team.codes[first + k] >= 128)
  }

  claim every place in first..first + count {
    has_bit(word, place - first) == team.covers(slot, place)
  }

  prove every k in 0..count {
    team.covers(slot, first + k) == (has_bit(own, k) != team.covers(slot, first + k - 1))
      and (not has_bit(own, k) or has_bit(entrances, k) == team.covers(slot, first + k))
  } by {
    marks.mark_moves_one_player(team, first + k)
  }

  prove every k in 0..count { has_bit(word, k) == team.covers(slot, first + k) }
}

proof fn cover_is_shared_places(outing: Outing, cover: [u64], slots: [Slot]) {
  require cover.size == outing.blocks.size, is_cover(cover, outing.added.marks, slots)
  claim every measure: Measure {
    outing.added.total(measure, places_in(cover))
      == outing.added.total(measure, outing.added.marks.shared_places(slots))
  }

  graphs.padding_adds_nothing(
    outing.added,
    places_in(cover),
    outing.added.marks.shared_places(slots),
  )
}

proof fn ones_are_places(plane: u64, cover: [u64], index: Int, count: Int) {
  require 0 <= index < cover.size, 0 <= count <= block_size
  decreases count
  claim vectors.first_bits(plane & cover[index], count).count_ones()
    == graphs.plane_total(plane, places_in(cover), index, count)

  if count > 0 {
    ones_are_places(plane, cover, index, count - 1)
    vectors.one_more_one(plane & cover[index], count - 1)
    prove graphs.is_chosen(places_in(cover), block_size * index + count - 1)
      == has_bit(cover[index], count - 1)
  }
}
