import random

test cut_id {
  "I0042"          => ("I00", 42)
  "1200"           => ("", 1200)
  "000"            => ("000", 0)
  "maya"           => ("maya", 0)
  "مايا7"          => ("مايا", 7)
  "99999999999999" => ("99999", 999_999_999)
  "1000000000"     => ("1000000000", 0)
}

test cut_name {
  ""                     => Pieces { first: "", middle: "", last: "" }
  "Maya"                 => Pieces { first: "Maya", middle: "", last: "" }
  "مايا خوري"            => Pieces { first: "مايا", middle: " ", last: "خوري" }
  "Maya Elias Abi Nader" => Pieces { first: "Maya", middle: " Elias Abi ", last: "Nader" }
}

fn expect_round_trip(plain: [Label]) {
  var bytes = List<u8>()
  Labels.of(plain).write(edit bytes)
  var input = cursor.new(bytes)
  labels = Labels.read(edit input, u32(plain.size))
  expect input.is_at_end()
  for person, label in plain {
    expect Label { id: labels.id(u32(person)), name: labels.name(u32(person)) } == label
  }
}

test "any ids and names come back exactly" (plain: List<Label>) { expect_round_trip(plain) }

table Scrap | text: Str {
  zero      | "0"
  digits    | "9071"
  space     | " "
  letter    | "é"
}

test "so do those that are mostly digits and spaces" (spellings: List<List<Scrap>>) {
  texts = spellings.map(scraps => scraps.map(scrap => scrap.text).join(""))
  expect_round_trip(texts.map(text => Label { id: text, name: text }))
}

fn only_text(bytes: [u8]) -> Text {
  var input = cursor.new(bytes)
  Column.read(edit input, 1).get(0)
}

test "a column with a bad code, bad UTF-8 or too few entries is refused" {
  expect only_text([1, 1, 'a', 0, 0, 0]) == "a"
  expect only_text([1, 1, 'a', 0, 0, 1, 1]) fails :bad_label
  expect only_text([1, 1, 0xff, 0, 0, 0]) fails :bad_label
  expect only_text([0xff, 0xff, 0xff, 0xff, 0x7f, 0]) fails :truncated
}

test "a label is shown on one line, with its id" {
  expect Label { id: "7", name: "Maya" }.text() == "Maya [7]"
  expect Label { id: "7", name: "" }.text() == "[7]"
  expect Label { id: "7\n", name: "\u{1b}c" }.text() == "\u{fffd}c [7\u{fffd}]"
}

test "a name loses just the twelve direction marks, and an id loses nothing" {
  marks = "\u{61c}\u{200e}\u{200f}\u{202a}\u{202b}\u{202c}\u{202d}\u{202e}\u{2066}\u{2067}\u{2068}\u{2069}"
  for code in u32(0)..0x10000 {
    char = Char.of(code) else continue
    in_id = if char.is_unsafe_to_print() { "\u{fffd}" } else { "{char}" }
    in_name = if marks.contains("{char}") { "" } else { in_id }
    expect Label { id: "{char}", name: "a{char}b" }.text() == "a{in_name}b [{in_id}]"
  }
}

test "a placeholder has ? or unknown, in any case, as its id or its whole name" {
  for cell in ["?", "unknown", "Unknown", "UNKNOWN", "unKNOwn"] {
    expect Label { id: cell, name: "Maya" }.is_placeholder()
    expect Label { id: "7", name: cell }.is_placeholder()
    expect Label { id: "7", name: "\u{200f} {cell}\u{200f}" }.is_placeholder()
  }

  for cell in [
    "", "0", "??", "N/A", "Unknown Khoury", "Maya ?", "unknown1", "Un-known", "Únknown",
  ] {
    expect not Label { id: cell, name: cell }.is_placeholder()
  }
}

test "an id has to match exactly, and a name apart from case, accents and spacing" {
  labels = Labels.of([
    Label { id: "7", name: "João Abi Nader" },
    Label { id: "07", name: "Joao Nader" },
    Label { id: "x", name: "" },
  ])

  expect labels.with_id("7") == [0] and labels.with_id("07") == [1] and labels.with_id("x") == [2]
  expect labels.with_id("x0").is_empty() and labels.with_id("X").is_empty()
  expect labels.with_name(" joão  NADER") == [1]
  expect labels.with_name("Nader Joao").is_empty() and labels.with_name("").is_empty()
  expect labels.with_words("nad joao") == [0, 1] and labels.with_words("abi") == [0]
}

// ## Lookups, compared with a model that sees only the letters of each word

type Name = List<List<Letter>>

// There are few letters, so that names are often alike.
table Letter | plain: Str | variant: Str {
  a          | "a"        | "Á"
  b          | "b"        | "B"
  ain        | "ع"        | "عَ"
}

const fillers: List<Text> = ["-", "–", "'", "‘", "’", "ʻ", "ʼ", "′", "´", "`", "ʿ", "ʾ"]
const gaps: List<Text> = [" ", " ", "  ", " - ", "\u{a0}", "\u{2009}"]

fn pick<T: Copy>(choices: [T], edit rng: random.Rng) -> T { choices[rng.below(choices.size)] }

fn any_filler(edit rng: random.Rng) -> Text {
  if rng.chance(0.5) { "" } else { pick(fillers, edit rng) }
}

fn any_name(max_words: Size, max_letters: Size, edit rng: random.Rng) -> Name {
  List.filled_by(rng.below(max_words + 1), _ => {
    List.filled_by(1 + rng.below(max_letters), _ => pick(Letter.all, edit rng))
  })
}

fn any_spelling(name: Name, edit rng: random.Rng) -> Text {
  var text = any_filler(edit rng)
  for index, word in name {
    if index > 0 { text.add(pick(gaps, edit rng)) }
    for letter in word {
      text.add(if rng.chance(0.3) { letter.variant } else { letter.plain })
      text.add(any_filler(edit rng))
    }
  }

  text
}

fn letters_of(words: [List<Letter>]) -> Text {
  words.flatten().map(letter => letter.plain).join("")
}

fn is_found_in(name: Name, word: List<Letter>) -> Bool {
  wanted = letters_of([word])
  for at in 0..name.size {
    if letters_of([name[at]]).contains(wanted) or letters_of(name[at..]).starts_with(wanted) {
      return true
    }
  }

  false
}

test "a lookup finds just the right people, however the names and the query are spelled" (
  seed: u32,
) {
  var rng = random.new(seed)
  names = List.filled_by(40, _ => any_name(4, 3, edit rng))
  labels = Labels.of(names.map(name => Label { id: "x", name: any_spelling(name, edit rng) }))
  everyone = List.filled_by(names.size, person => u32(person))
  for _ in 0..20 {
    query = any_name(2, 5, edit rng)
    typed = any_spelling(query, edit rng)
    expect labels.with_name(typed) == everyone.filter(person => {
      not query.is_empty() and letters_of(names[person]) == letters_of(query)
    })

    expect labels.with_words(typed) == everyone.filter(person => {
      is_whole = letters_of(names[person]) == letters_of(query)
      not query.is_empty() and (is_whole or query.all(word => is_found_in(names[person], word)))
    })
  }
}

test "whoever has a name is among those who have its words, wherever its spaces fall" (seed: u32) {
  var rng = random.new(seed)
  names = List.filled_by(40, _ => any_spelling(any_name(3, 2, edit rng), edit rng))
  labels = Labels.of(names.map(name => Label { id: "x", name }))
  for name in names {
    expect Set.of(labels.with_words(name)).has_all(Set.of(labels.with_name(name)))
  }
}
