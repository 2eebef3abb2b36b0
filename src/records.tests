import csv
import random
import ./samples

fn refusal(rows: Str) -> Text {
  _ = Records.parse(samples.heading + rows) catch e { return "{e}" }
  "accepted"
}

test "rows and columns can come in any order, as a spreadsheet writes them" {
  text = "\u{feff}Name;Born;Mother;ID; Father\r\n\"Maya; Jr\";1990; n ;m;\u{a0}\r\n;;;;\r\nنادية;;;n;\r\n"
  records = Records.parse(text)
  expect records.labels == [Label { id: "m", name: "Maya; Jr" }, Label { id: "n", name: "نادية" }]
  expect records.pedigree.parents == [Parents { mother: 1 }, Parents {}]
  expect other_columns(text) == [:named("born")]
}

test "notes that have commas and line breaks don't hide a table's semicolons" {
  notes = "Born Zahle, 1901\nSailed to Santos, 1920\nDied Recife, 1970"
  expect Records.parse("id;name;father;mother;notes\n1;Elias;;;\"{notes}\"\n").labels
    == [Label { id: "1", name: "Elias" }]
}

test "a repeated heading is refused only if that column is kept" {
  text = "id,name,father,mother,Born,Place,Died,Place\n1,Elias,,,1901,Zahle,1970,Recife\n"
  expect Records.parse(text).labels == [Label { id: "1", name: "Elias" }]
  expect Records.parse("id,name,father,mother,Father\n") fails csv.ParseError {
    line: 1,
    kind: :duplicate_column,
  }
}

test "spaces are dropped around a heading, around quotes and on a line of their own" {
  text = each(
    "id,name\u{a0},father,mother\n1,\"Khoury, Elias\",,\n",
    "id, name, father, mother\n1, \"Khoury, Elias\" , , \n",
    "id,name,father,mother\n1,\"Khoury, Elias\",,\n \n",
  )

  expect Records.parse(text).labels == [Label { id: "1", name: "Khoury, Elias" }]
}

table Separator | text: Str {
  comma         | ","
  semicolon     | ";"
  tab           | "\t"
  bar           | "|"
}

// Returns the table as someone might write it, with blank lines, and with spaces and quotes around
// some cells that need none.
fn written(rows: [List<Text>], separator: Separator, edit rng: random.Rng) -> Text {
  var text = ""
  for row in rows {
    cells = row.map(cell => {
      needs_quotes = [separator.text, "\"", "\n"].any(mark => cell.contains(mark))
      padded = cell + "\u{a0}".repeat(rng.below(2))
      quoted = `"` + padded.replace(`"`, `""`) + `"`
      spaces = " ".repeat(rng.below(3))
      spaces + (if needs_quotes or rng.chance(0.2) { quoted } else { padded }) + spaces
    })

    if rng.chance(0.3) { text.add(" {separator.text.repeat(rng.below(9))}\n") }
    text.add(cells.join(separator.text) + "\n")
  }

  text
}

const scraps: List<Text> = ["a", "\"", "a,b\n", "a;b\n", "a\tb\n", "a|b\n"]

fn any_note(edit rng: random.Rng) -> Text {
  List.filled_by(rng.below(3), _ => scraps[rng.below(scraps.size)].repeat(rng.below(5))).join("")
}

test "the records are the same, however the table is written and whatever else it has" (
  separator: Separator,
  seed: u32,
) {
  var rng = random.new(seed)
  var rows: List<List<Text>> = [columns, ["n", "Nadia", "", ""], ["m", "Maya, Jr", "", "n"]]
  for _ in 0..rng.below(4) {
    place = rng.below(rows[0].size + 1)
    for edit row in rows { row.insert(place, any_note(edit rng)) }
  }

  records = Records.parse(written(rows, separator, edit rng))
  expect records.labels == [Label { id: "n", name: "Nadia" }, Label { id: "m", name: "Maya, Jr" }]
  expect records.pedigree.parents == [Parents {}, Parents { mother: 0 }]
}

test refusal {
  ""                   => "accepted"
  ",Maya,,"            => "line 2: the id is empty"
  "a,Maya,,\na,Rima,," => "line 3: Maya [a] already has this id"
  "a,,b,b\nb,,,"       => "[b] is recorded as both a father and a mother"
  "a,,a,"              => "[a] would be their own ancestor: [a], child of [a]"
  "a,,b,\nb,,,a"       => "[a] would be their own ancestor: [a], child of [b], child of [a]"
}

test "a word for an unknown parent doesn't become a person" {
  expect refusal("a,,?,\nb,,?,")
    == `line 2: no row has the id "?". Leave the cell empty for an unknown father`
}

test "a table is refused just if a placeholder is someone's father or mother" (seed: u32) {
  var rng = random.new(seed)
  parents = samples.tangled(seed, 6)
  var labels = List.filled_by(6, id => Label { id: "{id}", name: ["", "Maya"][rng.below(2)] })
  chosen = u32(rng.below(6))
  word = ["?", "unknown", "UnKnown"][rng.below(3)]
  if rng.chance(0.5) { labels[chosen].id = word } else { labels[chosen].name = word }

  var rows = ""
  for person, label in labels {
    cells = Side.all.map(side => parents[person].on(side).map(parent => labels[parent].id) else "")
    rows.add("{label.id}, {label.name} ,{cells.join(",")}\n")
  }

  is_parent = parents.any(links => links.has(chosen))
  expect refusal(rows)
    .starts_with(if is_parent { "{labels[chosen]} is a placeholder" } else { "accepted" })
}

test "a missing column or cell isn't taken for an unknown parent" {
  expect Records.parse("id,name,father\n") fails sheet.MissingColumn { name: "mother" }
  expect Records.parse("") fails sheet.MissingColumn { name: "id" }
  expect refusal("a,Maya,") == "a row has a different number of cells than the header, on line 2"
  expect refusal("a,Maya,,,") == refusal("a,Maya,")
}
