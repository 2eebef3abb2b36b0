fn term_for(first: Size, second: Size, role: Side?) -> Text { Kinship.of(first, second).term(role) }

test term_for {
  0, 0, none    => "self"
  0, 1, :father => "father"
  0, 2, :mother => "grandmother"
  0, 4, :father => "great-great-grandfather"
  0, 5, :mother => "third great-grandmother"
  1, 0, none    => "child"
  2, 0, :father => "grandson"
  3, 0, :mother => "great-granddaughter"
  1, 1, none    => "sibling"
  1, 1, :father => "brother"
  1, 2, :mother => "aunt"
  1, 3, none    => "great-aunt or great-uncle"
  2, 1, :father => "nephew"
  4, 1, :mother => "great-great-niece"
  2, 2, :father => "first cousin"
  2, 3, none    => "first cousin once removed"
  5, 3, none    => "second cousin twice removed"
  11, 14, none  => "tenth cousin 3 times removed"
}

test ordinal {
  11  => "11th"
  21  => "21st"
  22  => "22nd"
  24  => "24th"
  103 => "103rd"
  113 => "113th"
}

test "two unknown mothers are neither the same woman nor different ones" {
  expect Blood.of(Parents { father: 0 }, Parents { father: 0 }) == :unknown
  expect Blood.of(Parents { father: 0 }, Parents { father: 0, mother: 1 }) == :unknown
  expect Blood.of(Parents { father: 0, mother: 2 }, Parents { father: 0, mother: 1 }) == :half
}
