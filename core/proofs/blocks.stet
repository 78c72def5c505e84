// The facts about bits that a block's claims rest on.

part of blocks

proof fn byte_has_digits(byte: u8) {
  spec low = Int((byte & 1) != 0)
    + 2 * Int((byte & 2) != 0)
    + 4 * Int((byte & 4) != 0)
    + 8 * Int((byte & 8) != 0)
    + 16 * Int((byte & 16) != 0)

  claim byte % 32 == low and byte % 64 == low + 32 * Int((byte & 32) != 0) by bits
}

// How many times the one-byte clock has shown the same reading as `elapsed`, by this time.
spec fn laps_by(time: Int, elapsed: Second) -> Int { (time + 255 - (elapsed - 1) % 256) / 256 }

proof fn reading_ends_lap(time: Int, gap: u8, elapsed: Second) {
  spec gained = laps_by(time + gap, elapsed) - laps_by(time, elapsed)

  require time >= 0, gap < 64, elapsed > 0

  claim 0 <= gained <= 1 and (gained > 0) == (u8((time + gap) % 256) -% u8.wrap(elapsed) < gap)
}

spec fn are_laps_left(places: u64, laps: [Int], dropped: Int) -> Bool {
  laps.size == block_size + 1 and every k in 0..block_size {
    has_bit(places, k) == (laps[k + 1] > laps[k] and laps[k + 1] > dropped)
  }
}

proof fn first_lap_left(places: u64, laps: [Int], dropped: Int, first: Int) {
  require are_laps_left(places, laps, dropped), laps[0] <= dropped, 0 <= first <= block_size
  require every k in 0..first { not has_bit(places, k) }
  claim laps[first] <= dropped
}

proof fn first_or_last_bit(places: u64) {
  spec first = (places | (u64(1) << 63)).trailing_zeros()

  claim first < 64 and (first == 63 or has_bit(places, first)) by bits
  claim every k in 0..64 { k >= first or not has_bit(places, k) } by bits
}
