// How a number's digits and its value go together.
part of numbering

proof fn zeros_add_nothing(digits: [u8], zeros: Int) {
  require 0 <= zeros <= digits.size, every at in 0..zeros { digits[at] == '0' }
  decreases digits.size
  claim value_of_digits(digits, 10) == value_of_digits(digits[zeros..], 10)

  if digits.size > 0 {
    zeros_add_nothing(digits[..digits.size - 1], min(zeros, digits.size - 1))
  }
}

proof fn shorter_is_less(one: [u8], other: [u8]) {
  require are_digits(one), are_digits(other), one.size < other.size, other[0] != '0'
  decreases other.size
  claim value_of_digits(one, 10) < value_of_digits(other, 10)

  if other.size > 1 {
    shorter_is_less(one[..max(one.size - 1, 0)], other[..other.size - 1])
  }
}

proof fn as_long_sort_by_value(one: [u8], other: [u8]) {
  require are_digits(one), are_digits(other), one.size == other.size
  decreases one.size
  claim one.less(other) == (value_of_digits(one, 10) < value_of_digits(other, 10))
  claim (one == other) == (value_of_digits(one, 10) == value_of_digits(other, 10))

  if one.size > 0 {
    last = one.size - 1
    as_long_sort_by_value(one[..last], other[..last])
    if one[..last] != other[..last] { less_before(one, other, last) }
  }
}

proof fn ranks_sort_by_value(one: [u8], other: [u8]) {
  require is_plain(one), is_plain(other)
  claim (one.size < other.size or (one.size == other.size and one.less(other)))
    == (value_of_digits(one, 10) < value_of_digits(other, 10))

  // Either one is shorter, or they're as long.
  if one.size < other.size { shorter_is_less(one, other) }
  if other.size < one.size { shorter_is_less(other, one) }
  if one.size == other.size { as_long_sort_by_value(one, other) }
}

// Adding one turns the nines at the end into zeros, and carries into the digits before them.
proof fn nines_carry(before: [u8], after: [u8], nines: Int) {
  require 0 <= nines <= before.size, nines <= after.size
  require every at in before.size - nines..before.size { before[at] == '9' }
  require every at in after.size - nines..after.size { after[at] == '0' }
  require value_of_digits(after[..after.size - nines], 10)
    == value_of_digits(before[..before.size - nines], 10) + 1
  decreases nines
  claim value_of_digits(after, 10) == value_of_digits(before, 10) + 1

  if nines > 0 {
    nines_carry(before[..before.size - 1], after[..after.size - 1], nines - 1)
  }
}
