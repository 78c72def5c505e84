// Facts about sums that several proofs use.

pub spec fn are_indexes(indexes: [Int], size: Int) -> Bool {
  (every index in indexes { 0 <= index < size }) and every j in 0..indexes.size {
    every i in 0..j { indexes[i] < indexes[j] }
  }
}

// A sum can leave out the items that are 0.
pub proof fn sum_of_some(indexes: [Int], values: [Int]) {
  require are_indexes(indexes, values.size),
    every i, value in values { value == 0 or indexes.has(i) }
  decreases indexes.size
  claim indexes.sum(index => values.get(index) else 0) == values.sum()

  if indexes.last() is some(last) {
    rest = indexes[..indexes.size - 1]
    prove every i in 0..last { values[i] == 0 or rest.has(i) }
    sum_of_some(rest, values[..last])
    sum_same(rest, index => values[..last].get(index) else 0, index => values.get(index) else 0)
    prove every value in values[last + 1..] { value == 0 }
    prove values == values[..last] + [values[last]] + values[last + 1..]
  }
}
