test cut_id {
  "I0042"          => ("I00", 42)
  "1200"           => ("", 1200)
  "000"            => ("000", 0)
  "maya"           => ("maya", 0)
  "مايا7"          => ("مايا", 7)
  "99999999999999" => ("99999", 999_999_999)
  "1000000000"     => ("1000000000", 0)
}

test cut_name {
  ""                     => Pieces { first: "", middle: "", last: "" }
  "Maya"                 => Pieces { first: "Maya", middle: "", last: "" }
  "مايا خوري"            => Pieces { first: "مايا", middle: " ", last: "خوري" }
  "Maya Elias Abi Nader" => Pieces { first: "Maya", middle: " Elias Abi ", last: "Nader" }
}

fn expect_round_trip(plain: [Label]) {
  var bytes = List<u8>()
  Labels.of(plain).write(edit bytes)
  var input = cursor.new(bytes)
  labels = Labels.read(edit input, u32(plain.size))
  expect input.is_at_end()
  for person, label in plain {
    expect Label { id: labels.id(u32(person)), name: labels.name(u32(person)) } == label
  }
}

test "any ids and names come back exactly" (plain: List<Label>) { expect_round_trip(plain) }

table Scrap | text: Str {
  zero      | "0"
  digits    | "9071"
  space     | " "
  letter    | "é"
}

test "so do those that are mostly digits and spaces" (spellings: List<List<Scrap>>) {
  texts = spellings.map(scraps => scraps.map(scrap => scrap.text).join(""))
  expect_round_trip(texts.map(text => Label { id: text, name: text }))
}

fn only_text(bytes: [u8]) -> Text {
  var input = cursor.new(bytes)
  Column.read(edit input, 1).get(0)
}

test "a column with a bad code, bad UTF-8 or too few entries is refused" {
  expect only_text([1, 1, 'a', 0, 0, 0]) == "a"
  expect only_text([1, 1, 'a', 0, 0, 1, 1]) fails :bad_label
  expect only_text([1, 1, 0xff, 0, 0, 0]) fails :bad_label
  expect only_text([0xff, 0xff, 0xff, 0xff, 0x7f, 0]) fails :truncated
}

test "a label is shown on one line, with its id" {
  expect Label { id: "7", name: "Maya" }.text() == "Maya [7]"
  expect Label { id: "7", name: "" }.text() == "[7]"
  expect Label { id: "7\n", name: "\u{1b}c" }.text() == "\u{fffd}c [7\u{fffd}]"
}

test "a placeholder has ? or unknown, in any case, as its id or its whole name" {
  for cell in ["?", "unknown", "Unknown", "UNKNOWN", "unKNOwn"] {
    expect Label { id: cell, name: "Maya" }.is_placeholder()
    expect Label { id: "7", name: cell }.is_placeholder()
  }

  for cell in [
    "", "0", "??", "N/A", "Unknown Khoury", "Maya ?", "unknown1", "Un-known", "Únknown",
  ] {
    expect not Label { id: cell, name: cell }.is_placeholder()
  }
}

test "an id has to match exactly, and a name apart from case, accents and spacing" {
  labels = Labels.of([
    Label { id: "7", name: "João Abi Nader" },
    Label { id: "07", name: "Joao Nader" },
    Label { id: "x", name: "" },
  ])

  expect labels.with_id("7") == [0] and labels.with_id("07") == [1] and labels.with_id("x") == [2]
  expect labels.with_id("x0").is_empty() and labels.with_id("X").is_empty()
  expect labels.with_name(" joão  NADER") == [1]
  expect labels.with_name("Nader Joao").is_empty() and labels.with_name("").is_empty()
  expect labels.with_words("nad joao") == [0, 1] and labels.with_words("abi") == [0]
}
