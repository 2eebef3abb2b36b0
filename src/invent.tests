fn invented(size: u32, seed: Int) -> Text {
  var text = ""
  write_table(size, seed, row => text.add(row))
  text
}

test "a made-up family is valid, and has just the size that was asked for" (size: u8, seed: Int) {
  expect records.Records.parse(invented(size, seed)).labels.size == size
}

test "the seed decides the family" {
  expect invented(50, 1) == invented(50, 1) and invented(50, 1) != invented(50, 2)
}
