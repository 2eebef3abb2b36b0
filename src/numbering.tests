import big

fn next_two(ids: Str) -> Text { after(ids.words().list(), 2).join(" ") }

test next_two {
  ""                      => "1 2"
  "0 000"                 => "1 2"
  "12 007 9"              => "13 14"
  "0098 100"              => "101 102"
  "8 08"                  => "9 10"
  "1999"                  => "2000 2001"
  "9223372036854775807"   => "9223372036854775808 9223372036854775809"
  "099999999999999999999" => "100000000000000000000 100000000000000000001"

  // Only the digits 0 to 9 make a number.
  "BR40 40a +40 -40 4.0"  => "1 2"
  "3 ٤٠ ４０ 4_0 4e1"     => "4 5"
}

table Piece | text: Str {
  zero      | "0"
  one       | "1"
  eight     | "8"
  nine      | "9"
  nines     | "99999999999999999999"
  letter    | "x"
}

test "the numbers are the ones that big integers give" (spellings: List<[Piece?; 4]>, count: u8) {
  ids = spellings.map(pieces => pieces.filter_map(piece => piece?.text).join(""))
  var highest = big.Integer.from_int(0)
  for number in ids.filter_map(id => big.Integer.parse_decimal(id)) {
    if number.compare(highest) > 0 { highest = number }
  }

  expect after(ids.map(id => id[..]), count)
    == List.filled_by(count, place => highest.add_int(place + 1).decimal())
}
