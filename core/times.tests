import random

fn times_of(plain: [Size]) -> Times {
  var times = Times.new()
  for time in plain { times.push(time) }
  times
}

test "times read back, and are found, as in a plain list" (seed: u32) {
  var rng = random.new(seed), plain = List<Size>(), now: Size = 0
  widest = rng.between(0, 40)
  for _ in 0..rng.below(300) {
    if rng.chance(0.5) { now += rng.below(1 << rng.between(0, widest)) }
    plain.push(now)
  }

  times = times_of(plain)
  from = rng.between(0, plain.size)
  to = rng.between(from, plain.size)
  gaps = List.filled_by(plain.size, i => u64(plain[i] - (if i == 0 { 0 } else { plain[i - 1] })))
  expect times.gaps(from, to) == gaps[from..to]
  for i, time in plain {
    expect times.get(i) == time
    wanted = time + rng.between(-1, 1)
    expect times.first_at_least(wanted, from, to) == from + plain[from..to].count(t => t < wanted)
  }
}

test "a block of the largest gaps adds up" {
  times = times_of(List.filled_by(129, i => (i + 1) * 0xffff_ffff))
  index = each(0, 63, 64, 127, 128)
  expect times.get(index) == (index + 1) * 0xffff_ffff
}

test "gaps below 16 seconds take four bits each, beside two words for each block" {
  expect times_of(List.filled_by(640, i => 15 * i)).size_in_bytes() == 640 * 4 / 8 + 10 * 16 + 8
}
