// Each word of `rows` is a person, their father and their mother, a letter each, with - for
// unknown. Anyone who's only named as a parent is a founder.
fn explained(rows: Str, first: Str, second: Str) -> Text {
  var lines = Map<Text, Text>()
  for row in rows.words() {
    lines[row[..1]] = "{row[..1]},,{row[1..2]},{row[2..]}\n".replace("-", "")
    for id in [row[1..2], row[2..]] {
      if id != "-" and not lines.has(id) { lines[id] = "{id},,,\n" }
    }
  }

  family = Family.of(records.Records.parse("id,name,father,mother\n" + lines.values().join("")))
  relation_between(family, family.identify(first), family.identify(second))
}

fn verdict(rows: Str) -> Text {
  explained(rows, "a", "b").lines()[0].trim_prefix("[a] is related to [b] as ")
}

test verdict {
  "a-- b--"                     => "[a] and [b] have no shared ancestor on record."
  "aF- bG-"                     => "[a] and [b] have no shared ancestor on record."
  "cab"                         => "[a] and [b] have no shared ancestor on record."
  "aFM bFM"                     => "sibling."
  "aFM bGM"                     => "half sibling."
  "aF- bF-"                     => "sibling (full or half: a parent is unknown)."
  "aFM b-M c-a"                 => "sister (full or half: a parent is unknown)."
  "aFM cFN bc- da-"             => "half uncle."
  "apq brs pFM rFM qGN sGN"     => "double first cousin."
  "apq brs pFM sFM qGN rHN"     => "first cousin, and as half first cousin."

  // The cousin also descends from a's half sister, by one link more and then by just as many.
  "apM bqr pGN qGN r-s s-t tHM" => "first cousin."
  "apM bqr pGN qGN r-t tHM"     => "first cousin, and as half great-aunt or great-uncle."

  // A direct line can tie with a side line.
  "aFM bFd da-"                 => "grandfather, and as half brother."
}

test "a direct line is one chain, from whichever end it's asked" {
  chain = "  [b]\n    -> mother  [m]\n    -> father  [a]\n"
  expect explained("b-m ma-", "a", "b").ends_with("As grandfather, through [a]:\n{chain}")
  expect explained("b-m ma-", "b", "a").ends_with("As grandchild, through [a]:\n{chain}")
}

test "a second chain of the same length is shown where it differs" {
  expect explained("bc- cpq pa- qa-", "a", "b") == """
    [a] is related to [b] as great-grandfather.

    Nearest shared ancestor:
      [a]

    As great-grandfather, through [a]:
      [b]
        -> father  [c]
        -> father  [p]
        -> father  [a]
      or, just as near, from [c]
        -> mother  [q]
        -> father  [a]

    """
}

expect summary(["a", "b", "a", "b", "a", "b", "b"]) == "triple a, and as b by 4 lines"
