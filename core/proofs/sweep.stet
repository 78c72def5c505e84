// What an unpacked outing holds, and why counting the missing players finds a group's places.

part of sweep

spec fn Unpacked.is_of(self, added: Added) -> Bool {
  @slots.size == added.marks.size
    and @gaps.size >= @slots.size
    and (every position, slot in @slots { slot == added.marks.slot_at(position) })
    and (every place, gap in @gaps { gap == graphs.gap(added.marks, place) })
    and are_happenings_of(@happenings, added)
}

spec fn happened_at(all: [Happening], measure: Measure, place: Int) -> Int {
  all.sum(happening => if happening.place == place {
    measured(happening.shared, measure)
  } else {
    0
  })
}

spec fn add_up_to(all: [Happening], added: Added) -> Bool {
  every place: Size {
    every measure: Measure {
      happened_at(all, measure, place)
        == if measure.count is :seconds and not measure.is_flagged {
          0
        } else {
          added.at(measure, place)
        }
    }
  }
}

spec fn are_happenings_of(all: [Happening], added: Added) -> Bool {
  add_up_to(all, added) and every j in 0..all.size {
    every i in 0..j { all[i].place <= all[j].place }
  }
}

spec fn is_next(all: [Happening], next: Int, place: Int) -> Bool {
  next <= all.size and every i, happening in all { (i < next) == (happening.place < place) }
}

spec fn entrances_in(codes: [u8], count: Int) -> Int {
  if 0 <= count <= codes.size {
    codes[..count].count(code => code >= marks.entrance_bit)
  } else {
    0
  }
}

proof fn ones_are_entrances(outing: Outing, index: Int, count: Int) {
  spec codes = outing.added.marks.codes

  require 0 <= index < outing.blocks.size, 0 <= count <= block_size
  decreases count

  claim entrances_in(codes, block_size * index + count)
    == entrances_in(codes, block_size * index)
      + vectors.first_bits(outing.blocks[index].entrances, count).count_ones()

  if count > 0 {
    ones_are_entrances(outing, index, count - 1)
    vectors.one_more_one(outing.blocks[index].entrances, count - 1)
    graphs.block_has_low_gaps(outing, index)
  }
}

proof fn half_are_entrances(team: Marks) {
  require team.is_valid()
  claim 2 * entrances_in(team.codes, team.codes.size) == team.size

  stretches.depth_counts_spans(team, team.size)
}

proof fn large_slots_are_long(team: Marks) {
  require team.is_valid()
  claim every position in 0..team.size {
    team.slot_at(position) < marks.code_limit
      or any shift in team.long_shifts { shift.from == position or shift.to == position }
  }
}

spec fn are_wanted(is_wanted: [Bool], slots: [Slot]) -> Bool {
  (every slot in slots { slot < is_wanted.size and is_wanted[slot] })
    and every i, is_in in is_wanted {
      not is_in or any slot in slots { slot == i }
    }
}

spec fn is_missing(team: Marks, is_wanted: [Bool], slot: Int, place: Int) -> Bool {
  0 <= slot < is_wanted.size and is_wanted[slot] and not team.covers(slot, place)
}

spec fn missing_at(team: Marks, is_wanted: [Bool], place: Int) -> Int {
  range_list(0, is_wanted.size).count(slot => is_missing(team, is_wanted, slot, place))
}

proof fn mark_changes_missing(team: Marks, is_wanted: [Bool], slots: [Slot], position: Int) {
  spec mover = Int(team.slot_at(position))

  require team.is_valid(), tidy.are_apart(team.turns), 0 <= position < team.size
  require are_wanted(is_wanted, slots), mover < is_wanted.size

  claim missing_at(team, is_wanted, position) - missing_at(team, is_wanted, position - 1)
    == if not is_wanted[mover] {
      0
    } else if team.codes[position] >= marks.entrance_bit {
      -1
    } else {
      1
    }

  claim (missing_at(team, is_wanted, position) == 0) == team.all_cover(slots, position)

  marks.mark_moves_one_player(team, position)
  all = range_list(0, is_wanted.size)
  count_differs_at(
    all,
    mover,
    slot => is_missing(team, is_wanted, slot, position),
    slot => is_missing(team, is_wanted, slot, position - 1),
  )
  count_range(all, slot => is_missing(team, is_wanted, slot, position))
  prove every slot in slots { all[slot] == slot }
}

// What two slots shared in the first `count` places.
spec fn pair_so_far(outing: Added, own: Slot, other: Slot, measure: Measure, count: Int) -> Int {
  opaque

  claim count != 0 or result == 0

  chosen = outing.marks.shared_places([own, other])
  if 0 <= count <= chosen.size { outing.total(measure, chosen[..count]) } else { 0 }
}

proof fn pairs_share_a_place(outing: Added, own: Slot, place: Int) {
  require 0 <= place < outing.marks.size
  claim every other: Slot {
    every measure: Measure {
      pair_so_far(outing, own, other, measure, place + 1)
        == pair_so_far(outing, own, other, measure, place)
          + if outing.marks.covers(own, place) and outing.marks.covers(other, place) {
            outing.at(measure, place)
          } else {
            0
          }
    }
  } by {
    graphs.one_more_place(outing, measure, outing.marks.shared_places([own, other]), place)
  }
}

proof fn pairs_share_no_padding(outing: Added, own: Slot) {
  require outing.is_sound()
  claim every other: Slot {
    every measure: Measure {
      pair_so_far(outing, own, other, measure, outing.marks.size)
        == outing.total(measure, outing.marks.shared_places([own, other]))
    }
  } by {
    chosen = outing.marks.shared_places([own, other])
    graphs.padding_adds_nothing(outing, chosen[..outing.marks.size], chosen)
  }
}
