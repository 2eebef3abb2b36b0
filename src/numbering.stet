// Ids that are numbers. They can be of any length, so they're compared and counted on as digits.

pub fn is_number(id: [u8]) -> Bool { not id.is_empty() and id.all(byte => byte.is_digit()) }

// A key that sorts numbers by their value.
pub fn rank(number: Str) -> (Size, Str) {
  digits = number.trim_start_chars("0")
  (digits.size, digits)
}

// Returns the numbers that follow the highest of these ids, or that start at 1 if none is a number.
pub fn after(ids: [Str], count: Size) -> List<Text> {
  var highest: Str = ""
  for id in ids {
    if is_number(id) and rank(id) > rank(highest) { highest = id }
  }

  var numbers = List<Text>(), last: Text = rank(highest).1
  for _ in 0..count {
    last = plus_one(last)
    numbers.push(last)
  }

  numbers
}

// Zero has no digits.
fn plus_one(digits: Str) -> Text {
  kept = digits.trim_end_chars("9")
  var next: Text = kept
  last = next.pop() else '0'
  next.push(u8(Int(last) + 1))
  next + "0".repeat(digits.size - kept.size)
}
