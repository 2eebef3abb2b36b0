import random
import ./explain
import ./samples { heading }

const small = "{heading}I01,Elias Abi Nader,,\nI02,\"Maya, Jr\",I01,n\nn,نادية,,\n"

fn small_file() -> List<u8> { Family.of(Records.parse(small)).encode() }

// Gives a changed file the right checksum, as a forger or a faulty program would.
fn resealed(take bytes: List<u8>) -> List<u8> {
  bytes.truncate(bytes.size - 4)
  bytes.put_le32(crc.crc32(0, bytes))
  bytes
}

test "the layout, worked by hand" {
  bytes = Family.of(Records.parse("{heading}1,Al B,,\n2,Jo B,,1\n")).encode()
  padding = [u8(255); 7]
  expect bytes[..bytes.size - 4] == concat([
    ['K', 'I', 'N', 1, 2, 0, 0, 0],
    [0b1111_0101] + padding,  // The fathers are ()().
    [0b1111_0011] + padding,  // The mothers are (()).
    [1, 0b10],                // the permutation
    [1, 0, 0, 0, 0],          // the stems of the ids
    [0, 0, 2, 0b10_01],       // their numbers
    [2, 2, 'A', 'l', 2, 'J', 'o', 0, 0, 1, 0b10],
    [1, 1, ' ', 0, 0, 0],
    [1, 1, 'B', 0, 0, 0],
  ])
}

test "a table comes back from its file" {
  table = each(small, heading)
  expect Family.decode(Family.of(Records.parse(table)).encode()).to_csv() == table
}

const awkward: List<Text> = [
  "", "0", "07", ",", ";", "|", "\t", "\"", "\n", "\r\n", " ", "=", "é", "ن",
] + ["-", "'", "’", "\u{200f}", "\u{1b}"]  // A lookup or an answer leaves these out.

// The brackets keep any spaces inside the cell, where they aren't dropped.
fn awkward_text(edit rng: random.Rng) -> Text {
  "<{List.filled_by(rng.below(4), _ => awkward[rng.below(awkward.size)]).join("")}>"
}

test "a tangled family comes back from its file, whatever its ids and names hold" (seed: u32) {
  var rng = random.new(seed)
  plain = samples.tangled(seed, rng.below(300))
  ids = List.filled_by(plain.size, person => "{awkward_text(edit rng)}{person}")
  var rows = List<List<Text>>(), table: Text = heading
  for person, parents in plain {
    father = parents.father.map(known => ids[known]) else ""
    mother = parents.mother.map(known => ids[known]) else ""
    cells: List<Text> = [ids[person], awkward_text(edit rng), father, mother]
    table.add(cells.map(cell => `"` + cell.replace(`"`, `""`) + `"`).join(",") + "\n")
    rows.push(cells)
  }

  unpacked = Family.decode(Family.of(Records.parse(table)).encode()).to_csv()
  var reader = csv.named_reader(unpacked, ','), found = List<List<Text>>()
  while reader.next() {
    found.push(List.filled_by(4, column => "{reader.row[column]}"))
  }

  expect found.sorted() == rows.sorted()
}

test "an id wins over a name" {
  family = Family.of(Records.parse("{heading}x,Maya,,\nMaya,Rima,,\n"))
  expect family.name([family.identify("Maya")]) == "Rima [Maya]"
  expect family.name([family.identify("maya")]) == "Maya [x]"
}

test "an id is exact, and a name that several people spell in their own ways is refused" {
  family =
    Family.of(Records.parse("{heading}1,Abdel Karim,,\n2,Abdelkarim,,\nAbdel-Karim,Rima,,\n"))

  expect family.name([family.identify("Abdel-Karim")]) == "Rima [Abdel-Karim]"
  expect family.identify("Abdelkarim") fails Unidentified { matches: 2, shown, .. }
    and shown == ["Abdel Karim [1]", "Abdelkarim [2]"]
}

test "a file that has any bit flipped, or is cut short anywhere, is refused" {
  good = small_file()
  for bit in 0..8 * good.size {
    var bytes = copy good
    bytes[bit / 8] ^= u8(1) << (bit % 8)
    expect Family.decode(bytes) fails _
  }

  for size in 0..good.size { expect Family.decode(good[..size]) fails _ }
  expect Family.decode(resealed(good + [0])) fails :other_format
}

test "no byte causes a panic, even behind a good checksum" {
  good = small_file()
  for at in 0..good.size - 4 {
    for byte in 0..256 {
      var bytes = copy good
      bytes[at] = u8(byte)
      family = Family.decode(resealed(bytes)) catch _ { continue }
      for person in u32(0)..family.links.size() {
        _ = explain.relation_between(family, person, 1) catch _ { continue }
      }

      table = family.to_csv() catch _ { continue }
      expect table.starts_with(heading)
    }
  }
}

test "a forged file whose two forests make a loop is refused" {
  var bytes = Family.of(Records.parse("{heading}a,,,\nb,,a,\n")).encode()
  bytes[16] = 0b1111_0011  // The mothers become (()),
  bytes[25] = 0b01         // with b as the root.
  family = Family.decode(resealed(bytes))
  expect family.to_csv() fails :own_ancestor(_)
  expect explain.relation_between(family, 0, 1) fails :own_ancestor(_)
}

test "the refusal of a forged loop names its people, from whichever one it's asked" {
  var bytes = Family.of(Records.parse("{heading}x,,,\na,,x,\nb,,a,\n")).encode()
  bytes[16] = 0b1100_1101  // The mothers become ()(()),
  bytes[25] = 0b01_10_00   // with b as the mother of a.
  family = Family.decode(resealed(bytes))
  (a, b) = (family.labels.get(1), family.labels.get(2))
  expect explain.relation_between(family, 0, 1) fails :own_ancestor(chain) and chain == [a, b, a]
  expect explain.relation_between(family, 2, 0) fails :own_ancestor(chain) and chain == [b, a, b]
}

test "a forged file that has one person as both parents is refused" {
  var bytes = Family.of(Records.parse("{heading}a,,,\nb,,a,\n")).encode()
  bytes[16] = 0b1111_0011  // The mothers become (()), as the fathers are.
  family = Family.decode(resealed(bytes))
  expect family.to_csv() fails :father_and_mother(Label { id: "a", .. })
  expect explain.relation_between(family, 0, 1) fails :father_and_mother(Label { id: "a", .. })
}
