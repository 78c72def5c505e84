import random

fn Packed.list(self) -> List<Size> { List.filled_by(@size, i => @get(i)) }

test "the largest number of every width reads back from every place in a block" {
  largest = min((1 << each(0..=57)) - 1, 1 << 56)
  values: List<Size> = List.filled_by(130, i => if i % 3 == 1 { 0 } else { largest })
  var packed = Packed.new()
  packed.extend(values)
  expect packed.list() == values
}

test "batches of any size and width read back" (seed: u32) {
  var rng = random.new(seed), packed = Packed.new(), plain = List<Size>()
  for _ in 0..6 {
    limit = 1 << rng.between(0, 56)
    batch: List<Size> = List.filled_by(rng.below(100), _ => rng.below(limit))
    packed.extend(batch)
    plain.extend(batch)
    expect packed.list() == plain
  }
}

test "one large number widens only its own block" {
  var values = List<Size>.filled(640, 3), narrow = Packed.new(), wide = Packed.new()
  narrow.extend(values)
  values[100] = 1023
  wide.extend(values)
  expect wide.size_in_bytes() - narrow.size_in_bytes() == 64 * (10 - 2) / 8
}
