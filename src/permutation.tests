import random

fn loaded(values: [u32]) -> Permutation {
  var bytes = List<u8>()
  Packed.of(values).write(edit bytes)
  var input = cursor.new(bytes)
  Permutation.read(edit input, u32(values.size))
}

fn expect_both_ways(permutation: Permutation, values: [u32]) {
  for index, value in values {
    expect permutation.get(u32(index)) == value and permutation.index_of(value) == index
  }
}

test "one cycle of each length can be followed both ways" {
  size = each(0..70)
  values = List.filled_by(size, index => u32((index + 1) % size))
  expect_both_ways(Permutation.of(values), values)
}

test "a shuffle can be followed both ways" (seed: u32) {
  var rng = random.new(seed)
  var values = List.filled_by(rng.below(1000), index => u32(index))
  rng.shuffle(edit values)
  expect_both_ways(loaded(values), values)
}

test "values that repeat or are out of range are refused" {
  values = [u32(each(0..4)), u32(each(0..4)), u32(each(0..4))]
  if values.sorted() == [0, 1, 2] {
    expect_both_ways(loaded(values), values)
  } else {
    expect loaded(values) fails :not_one_to_one
  }
}

test "a long cycle that has no anchor can be followed both ways" {
  values = List.filled_by(1000, index => u32((index + 2) % 1000))
  expect_both_ways(loaded(values), values)
}

test "one repeat in a long shuffle is refused" (seed: u32) {
  var rng = random.new(seed)
  var values = List.filled_by(1000, index => u32(index))
  lost = each(256, rng.below(1000))
  values[lost] = values[(lost + rng.between(1, 999)) % 1000]
  rng.shuffle(edit values)
  expect loaded(values) fails :not_one_to_one
}
