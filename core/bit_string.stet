// A string of bits that can count the ones before any position in constant time.

const words_per_block = 8

// A block's counts within itself are below 512, so seven of them fit in one word.
const count_width = 9
const count_mask: u64 = (1 << count_width) - 1

// `before` counts the ones in earlier blocks. `within` counts those of this block that come before
// each of its words but the first.
type Counts { before: Size, within: u64 }

// There's always a word for the position `size`, so counting up to the end isn't a special case.
pub type BitString { words: List<u64>, counts: List<Counts>, pub readonly size: Size }

pub fn BitString.new() -> BitString {
  BitString { words: [0], counts: [Counts { before: 0, within: 0 }], size: 0 }
}

pub fn BitString.push(edit self, bit: Bool) {
  @words[@size >> 6] |= u64(Int(bit)) << (@size & 63)
  @size += 1
  if (@size & 63) == 0 { @start_word() }
}

fn BitString.start_word(edit self) {
  last = @words.size - 1
  ones = @ones_before(last * 64) + @words[last].count_ones()
  place = @words.size % words_per_block
  @words.push(0)
  if place == 0 {
    @counts.push(Counts { before: ones, within: 0 })
  } else {
    edit counts = @counts[last / words_per_block]
    counts.within |= u64(ones - counts.before) << ((place - 1) * count_width)
  }
}

pub inline fn BitString.get(self, position: Size) -> Bool {
  require position < @size

  ((@words[position >> 6] >> (position & 63)) & 1) == 1
}

// Returns the 64 bits that start at position 64 * index, lowest first. Bits past the end are 0.
pub inline fn BitString.word(self, index: Size) -> u64 { @words[index] }

pub inline fn BitString.ones_before(self, position: Size) -> Size {
  require position <= @size

  index = position >> 6
  counts = @counts[index / words_per_block]

  // A block's first word reads the top bit of `within`, which is always 0.
  within = (counts.within >> (((index - 1) & (words_per_block - 1)) * count_width)) & count_mask
  counts.before + Int(within) + low_bits(@words[index], position & 63).count_ones()
}

pub fn BitString.size_in_bytes(self) -> Int { 8 * @words.size + 16 * @counts.size }

// Keeps the lowest `count` bits of a word.
pub inline fn low_bits(word: u64, count: Int) -> u64 {
  require 0 <= count < 64

  word & ((u64(1) << count) - 1)
}
