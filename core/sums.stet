// Facts about sums that several proofs use.

import ./squads { are_rising }

pub spec fn are_indexes(indexes: [Int], size: Int) -> Bool {
  (every index in indexes { 0 <= index < size }) and every j in 0..indexes.size {
    every i in 0..j { indexes[i] < indexes[j] }
  }
}

// A sum can leave out the items that are 0.
pub proof fn sum_of_some(indexes: [Int], values: [Int]) {
  require are_indexes(indexes, values.size),
    every i, value in values { value == 0 or indexes.has(i) }
  decreases indexes.size
  claim indexes.sum(index => values.get(index) else 0) == values.sum()

  if indexes.last() is some(last) {
    rest = indexes[..indexes.size - 1]
    sum_of_some(rest, values[..last])
  }
}

// The same, where `own` has the chosen items.
pub proof fn sum_of_chosen(chosen: [Size], own: [Int], all: [Int]) {
  require are_rising(chosen),
    own.size == chosen.size,
    every i, index in chosen { index < all.size and own[i] == all[index] }
  require every index, value in all {
    value == 0 or any one in chosen { one == index }
  }

  claim own.sum() == all.sum()

  indexes = chosen.map(index => Int(index))
  sum_of_some(indexes, all)
}

pub proof fn sum_of_one(numbers: [Size], wanted: Size, value: Int) {
  require are_rising(numbers)
  decreases numbers.size
  claim numbers.sum(number => if number == wanted { value } else { 0 })
    == if numbers.has(wanted) { value } else { 0 }

  if numbers.last() is some(last) { sum_of_one(numbers[..numbers.size - 1], wanted, value) }
}
