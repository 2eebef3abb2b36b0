// Ids that are numbers. They can be of any length, so they're compared and counted on as digits.
part proofs/numbering

spec fn are_digits(id: [u8]) -> Bool {
  every byte in id { '0' <= byte <= '9' }
}

// An id that isn't a number counts as 0.
pub spec fn value(id: [u8]) -> Int {
  if are_digits(id) { value_of_digits(id, 10) } else { 0 }
}

spec fn highest_value(ids: [Str]) -> Int {
  claim result >= 0 and every id in ids { value(id) <= result }

  last = ids.last() else return 0
  max(highest_value(ids[..ids.size - 1]), value(last))
}

// Whether it's a number with no leading zeros. Here zero has no digits.
pub spec fn is_plain(id: [u8]) -> Bool { are_digits(id) and (id.size == 0 or id[0] != '0') }

pub fn is_number(id: [u8]) -> Bool { not id.is_empty() and id.all(byte => byte.is_digit()) }

// A key that sorts numbers by their value.
pub fn rank(number: Str) -> (Size, Str) {
  claim result.0 == result.1.size
  claim if are_digits(number) { is_plain(result.1) and value(result.1) == value(number) }

  digits = number.trim_start_chars("0")
  proof zeros_add_nothing(number, number.size - digits.size)
  (digits.size, digits)
}

// Returns the numbers that follow the highest of these ids, or that start at 1 if none is a number.
pub fn after(ids: [Str], count: Size) -> List<Text> {
  claim result.size == count and every place, number in result {
    is_plain(number) and value(number) == highest_value(ids) + 1 + place
  }

  // None is taken, and none is given twice.
  claim every number in result {
    every id in ids { id != number }
  }

  claim result.all_distinct(number => number)

  var highest: Str = ""
  for done, id in ids {
    invariant is_plain(highest) and value(highest) == highest_value(ids[..done])

    if not is_number(id) { continue }
    (size, digits) = rank(id)
    proof ranks_sort_by_value(highest, digits)
    if (size, digits) > (highest.size, highest) { highest = digits }
  }

  var numbers = List<Text>(), last: Text = highest
  for done in 0..count {
    invariant is_plain(last) and value(last) == highest_value(ids) + done

    last = plus_one(last)
    numbers.push(last)
  }

  numbers
}

fn plus_one(digits: Str) -> Text {
  proved require is_plain(digits)
  claim is_plain(result) and value(result) == value(digits) + 1

  kept = digits.trim_end_chars("9")
  nines = digits.size - kept.size
  var next: Text = kept[..max(kept.size - 1, 0)]
  next.push((kept.bytes.last() else '0') + 1)
  next.add("0".repeat(nines))
  proof nines_carry(digits, next, nines)
  next
}
