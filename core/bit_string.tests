import random

fn expect_same_as_list(bits: [Bool]) {
  var string = BitString.new(), ones = 0
  for bit in bits { string.push(bit) }
  for position, bit in bits {
    expect string.get(position) == bit
    expect string.ones_before(position) == ones
    if bit { ones += 1 }
  }

  expect string.size == bits.size and string.ones_before(bits.size) == ones
}

test "counts are right at the edges of words and blocks" {
  size = each(0, 1, 63, 64, 65, 511, 512, 513, 1024, 1100)
  expect_same_as_list(List.filled(size, each(false, true)))
}

test "counts agree with a plain list" (seed: u32) {
  var rng = random.new(seed)
  density = rng.float()
  expect_same_as_list(List.filled_by(rng.below(1500), _ => rng.chance(density)))
}
