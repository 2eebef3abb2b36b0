fn saved(numbers: [u32]) -> List<u8> {
  var bytes = List<u8>()
  write(numbers, edit bytes)
  bytes
}

test "the layout, worked by hand" {
  expect saved([200, 201, 200, 9]) == [1, 0b0110, 2, 0b01_10, 8, 200, 9]

  // A run costs only its flags, and numbers that are never near cost no flags.
  expect saved([200, 200, 200, 200]) == [1, 0b1110, 0, 8, 200]
  expect saved([200, 9]) == [0, 0, 8, 200, 9]
}

type Move = jump(u32) | nudge(i8) | stay

test "numbers come back as they went in" (moves: List<Move>) {
  var numbers = List<u32>(), number = u32(0)
  for move in moves {
    match move {
      :jump(to) => number = to
      :nudge(difference) => number = number +% u32.wrap(difference)
      :stay => {}
    }

    numbers.push(number)
  }

  bytes = saved(numbers)
  var input = cursor.new(bytes)
  expect read(edit input, u32(numbers.size)) == numbers and input.is_at_end()
}
