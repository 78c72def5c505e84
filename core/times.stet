// Times that never go down, stored as the gaps between them.
//
// A block of 64 times is one word for the time before it, and then its gaps in bit planes: plane k
// is a word with bit k of each gap. A block has only the planes that its largest gap needs. Adding
// up any number of its gaps then takes one count of ones for each plane, and no decoding.

const block_size = 64

// Block b is words[starts[b]..starts[b + 1]].
pub type Times {
  words: List<u64>,
  starts: List<Size>,
  pub readonly last: Size,
  pub readonly size: Size,
}

pub fn Times.new() -> Times { Times { words: [], starts: [0], last: 0, size: 0 } }

pub fn Times.push(edit self, time: Size) {
  require time >= @last

  place = @size % block_size
  if place == 0 {
    @words.push(u64(@last))
    @starts.push(@words.size)
  }

  gap = u64(time - @last)
  first_plane = @starts[@starts.size - 2] + 1
  if first_plane + gap.bit_width() > @words.size {
    @words.grow_to(first_plane + gap.bit_width(), 0)
    @starts[@starts.size - 1] = @words.size
  }

  for k, edit plane in @words[first_plane..] { plane |= ((gap >> k) & 1) << place }
  @last = time
  @size += 1
}

pub inline fn Times.get(self, index: Size) -> Size {
  require index < @size

  block = @words[@starts[index / block_size]..@starts[index / block_size + 1]]
  up_to_index = u64.max_value() >> (63 - index % block_size)
  var elapsed = 0
  for plane in reverse block[1..] { elapsed = 2 * elapsed + (plane & up_to_index).count_ones() }
  Int(block[0]) + elapsed
}

// Returns the gap before each of the times from..to. It unpacks a whole block at once.
pub simd fn Times.gaps(self, from: Size, to: Size) -> List<u64> {
  require from <= to <= @size

  var gaps = List<u64>()
  gaps.reserve(to - from)
  for index in from / block_size..to.ceil_div(block_size) {
    var block = [u64(0); block_size]
    for plane in reverse @words[@starts[index] + 1..@starts[index + 1]] {
      for place in 0..block_size { block[place] = (block[place] <<% 1) | ((plane >> place) & 1) }
    }

    start = index * block_size
    gaps.extend(block[max(from - start, 0)..min(to - start, block_size)])
  }

  gaps
}

// Returns the first index in from..to whose time is at least `time`, or `to` if there's none.
pub fn Times.first_at_least(self, time: Int, from: Size, to: Size) -> Size {
  require from <= to <= @size

  var low = from, high = to
  while low < high {
    decreases high - low

    middle = (low + high) / 2
    if @get(middle) < time { low = middle + 1 } else { high = middle }
  }

  low
}

pub fn Times.size_in_bytes(self) -> Int { 8 * (@words.size + @starts.size) }
