// Splits the link to `original`, and returns the weights with the twin's at the end.
fn after_split(weights: [Weight], original: StationId) -> List<Weight> {
  var exits: Exits = [0; most_stations]
  for to, weight in weights { exits[to] = weight }
  split(exits, original, weights.size)[..=weights.size].map(weight => weight)
}

test "an even weight is halved, and the others stay as they are" {
  expect after_split([40, 5, 1, 5], 0) == [20, 5, 1, 5, 20]
  expect after_split([99, 98], 1) == [99, 49, 49]
  expect after_split([7, 0, 99], 1) == [7, 0, 99, 0]
  expect after_split([0, 0], 0) == [0, 0, 0]
}

test "to split an odd weight, the others are doubled" {
  expect after_split([1, 1, 1], 0) == [1, 2, 2, 1]
  expect after_split([40, 5, 1, 5], 1) == [80, 5, 2, 10, 5]
  expect after_split([49, 99, 0], 1) == [98, 99, 0, 99]
  expect after_split([1], 0) == [1, 1]
}

test "weights that are too heavy to double are scaled down, exactly if they can be" {
  expect after_split([99, 99, 99], 0) == [49, 98, 98, 49]
  expect after_split([60, 5], 1) == [96, 4, 4]
}

test "otherwise they're rounded, and even the lightest link is kept" {
  expect after_split([61, 3], 1) == [81, 2, 2]
  expect after_split([99, 99, 99, 1], 0) == [49, 98, 98, 1, 49]
  expect after_split([99, 99, 99, 1], 3) == [99, 99, 99, 1, 1]
  expect after_split([99, 1, 1, 1, 1, 1, 1], 6) == [99, 1, 1, 1, 1, 1, 1, 1]
}

// The smallest whole numbers that are in the same proportions.
fn lowest_terms(numbers: [Int]) -> List<Int> {
  for factor in reverse 2..200 {
    if numbers.all(number => number % factor == 0) { return numbers.map(number => number / factor) }
  }

  numbers.map(number => number)
}

test "shares are exact whenever weights up to 99 allow it, and are always close" (
  weights: [Weight; 7],
  original: u8,
  common_factor: u8,
) {
  (factor, chosen) = (Int(common_factor) % 5 + 1, Int(original) % 7)
  var before: Exits = [0; most_stations]
  for to, weight in weights { before[to] = weight / factor * factor }
  after = split(before, chosen, 7)
  due = List.filled_by(8, to => if to == chosen or to == 7 {
    before[chosen]
  } else {
    2 * before[to]
  })

  is_possible = lowest_terms(due).all(weight => weight <= 99)
  expect (lowest_terms(after.map(weight => Int(weight))) == lowest_terms(due)) == is_possible
  expect is_exact(before, after, chosen, 7) == is_possible
  expect after[chosen] == after[7]
  for to in 0..8 {
    expect (after[to] > 0) == (due[to] > 0)
    if due[to] == 0 { continue }
    expect (F64(after[to]) / F64(after.sum()) - F64(due[to]) / F64(due.sum())).abs() < 0.02
  }
}
