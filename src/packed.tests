fn saved(numbers: [u32]) -> List<u8> {
  var bytes = List<u8>()
  Packed.of(numbers).write(edit bytes)
  bytes
}

fn loaded(bytes: [u8], size: u32) -> List<u32> {
  var input = cursor.new(bytes)
  packed = Packed.read(edit input, size)
  List.filled_by(size, index => packed.get(u32(index)))
}

test "the layout, worked by hand" {
  expect saved([5, 0, 7]) == [3, 0b11_000_101, 0b1]
  expect saved([0, 0, 0]) == [0] and loaded([0], 3) == [0, 0, 0]
  expect saved([]) == [0]
}

test "numbers come back as they went in" (numbers: List<u32>) {
  expect loaded(saved(numbers), u32(numbers.size)) == numbers
}

test "neighbors don't spill into each other, at any width" {
  width = each(0..=32)
  largest = u32((1 << width) - 1)
  numbers = List.filled_by(25, index => if index % 3 == 1 { u32(0) } else { largest })
  expect saved(numbers)[0] == width and loaded(saved(numbers), 25) == numbers
}

test "an impossible width or a missing byte is refused" {
  expect loaded([33, 0, 0, 0, 0, 0], 1) fails :bad_width
  expect loaded([3, 0], 3) fails :truncated
  expect loaded([], 0) fails :truncated
}
