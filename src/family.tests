import ./explain

const small = "id,name,father,mother\nI01,Elias Abi Nader,,\nI02,\"Maya, Jr\",I01,n\nn,نادية,,\n"

fn small_file() -> List<u8> { Family.of(Records.parse(small)).encode() }

// Gives a changed file the right checksum, as a forger or a faulty program would.
fn resealed(take bytes: List<u8>) -> List<u8> {
  bytes.truncate(bytes.size - 4)
  bytes.put_le32(crc.crc32(0, bytes))
  bytes
}

test "the layout, worked by hand" {
  bytes = Family.of(Records.parse("id,name,father,mother\n1,Al B,,\n2,Jo B,,1\n")).encode()
  padding = [u8(255); 7]
  expect bytes[..bytes.size - 4] == concat([
    ['K', 'I', 'N', 1, 2, 0, 0, 0],
    [0b1111_0101] + padding,  // The fathers are ()().
    [0b1111_0011] + padding,  // The mothers are (()).
    [1, 0b10],                // the permutation
    [1, 0, 0, 0, 0],          // the stems of the ids
    [0, 0, 2, 0b10_01],       // their numbers
    [2, 2, 'A', 'l', 2, 'J', 'o', 0, 0, 1, 0b10],
    [1, 1, ' ', 0, 0, 0],
    [1, 1, 'B', 0, 0, 0],
  ])
}

test "a table comes back from its file" {
  table = each(small, "id,name,father,mother\n")
  expect Family.decode(Family.of(Records.parse(table)).encode()).to_csv() == table
}

test "a file that has any bit flipped, or is cut short anywhere, is refused" {
  good = small_file()
  for bit in 0..8 * good.size {
    var bytes = copy good
    bytes[bit / 8] ^= u8(1) << (bit % 8)
    expect Family.decode(bytes) fails _
  }

  for size in 0..good.size { expect Family.decode(good[..size]) fails _ }
  expect Family.decode(resealed(good + [0])) fails :other_format
}

test "no byte causes a panic, even behind a good checksum" {
  good = small_file()
  for at in 0..good.size - 4 {
    for byte in 0..256 {
      var bytes = copy good
      bytes[at] = u8(byte)
      family = Family.decode(resealed(bytes)) catch _ { continue }
      for person in u32(0)..family.links.size() {
        _ = explain.relation_between(family, person, 1) catch _ { continue }
      }

      table = family.to_csv() catch _ { continue }
      expect table.starts_with("id,name,father,mother\n")
    }
  }
}

test "a forged file whose two forests make a loop is refused" {
  var bytes = Family.of(Records.parse("id,name,father,mother\na,,,\nb,,a,\n")).encode()
  bytes[16] = 0b1111_0011  // The mothers become (()),
  bytes[25] = 0b01         // with b as the root.
  family = Family.decode(resealed(bytes))
  expect family.to_csv() fails :own_ancestor(_)
  expect explain.relation_between(family, 0, 1) fails :own_ancestor(_)
}
