import ./samples { matched }

const ours = "1,Elias,,\n2,Nadia,1,\n"
const theirs = "1,José,,\n2,Ana,1,\n3,João,1,2\n"

test "a listed person gets just the listed id, and the rest get the prefix" {
  matching = matched(ours, theirs, prefix: "BR", ids: "3,9\n1,1\n")
  expect matching.ids == ["1", "2", "BR2", "9"]
  expect matching.in_their_order() == [0, 2, 3] and matching.rows == [0, none, 1, 2]
  expect matching.name(:ours, 0) == "Elias" and matching.name(:theirs, 0) == "José"
  expect matching.is_listed(0) and not matching.is_listed(1) and not matching.is_listed(2)
}

test "children stay with their renamed parents, even if ids are swapped" {
  matching = matched(ours, theirs, ids: "1,2\n2,1\n")
  expect matching.ids == ["1", "2", "3"]
  expect matching.parent(:theirs, 2, :father) == 1 and matching.parent(:theirs, 2, :mother) == 0
  expect matching.parent(:ours, 2, :father) is none
}

test "a parent with no row gets no prefix" {
  matching = matched(ours, "1,Maya,,2\n", prefix: "BR")
  expect matching.ids == ["1", "2", "BR1"] and matching.in_their_order() == [2]
  expect matching.parent(:theirs, 2, :mother) == 1
}

// Returns the new ids of their rows.
fn ids_given(their_rows: Str, prefix: Str, ids: Str) -> Text {
  matching = matched(ours, their_rows, prefix, ids)
  matching.in_their_order().map(person => matching.ids[person]).join(" ")
}

test ids_given {
  ",Maya,,\n,Maya,,", "", ""       => "3 4"
  ",Maya,,\n7,,,\n,Rima,,", "", "" => "8 7 9"

  // It's the new ids of their other rows that count.
  ",Maya,,\n7,,,", "BR", ""        => "3 BR7"
  ",Maya,,\n7,,,", "1", ""         => "18 17"
  ",Maya,,\n7,,,", "", "7,x"       => "3 x"
  ",Maya,,\nx,,,", "BR", "x,3"     => "4 3"

  // The prefix alone is nobody's id.
  ",Maya,,", "99", ""              => "3"
}

test "nothing can name a row by the number that it's about to get" {
  expect matched(ours, ",Maya,,\n", ids: "3,9\n") fails Problem.not_theirs("3")
  expect matched(ours, ",Maya,,\n,Rima,,3\n") fails branch.Problem.no_such_parent(3, "3")
}

test "the ids are read as any table is" {
  expect parse_listed("\u{feff}Ours; Note ;THEIRS\r\n 5 ;x; \"3\"\r\n;;\r\n")
    == Map.of_pairs([("3", "5")])
  expect parse_listed("theirs,mine\n") fails sheet.MissingColumn { name: "ours" }
}

fn refusal(prefix: Str, ids: Str) -> Text {
  _ = matched(ours, "4,Ana,1,\n5,João,,4\n", prefix, ids) catch e { return "{e}" }
  "accepted"
}

test refusal {
  "", "4,5\n5,4" => "accepted"
  "", "4,"       => "line 2: a cell is empty"
  "", " ,4"      => "line 2: a cell is empty"
  "", "4,7\n4,7" => `line 3: their id "4" is already listed`
  "", "6,7"      => `--ids lists "6", but none of their people has that id`
  "", "1,7"      => `--ids lists "1", but none of their people has that id`
  "", "4,2\n5,2" => `their Ana [4] and João [5] would both get the id "2"`
  "BR", "4,BR5"  => `their Ana [4] and João [5] would both get the id "BR5"`
  "BR ", ""      => "accepted"
  "\u{a0}", ""   => "--prefix can't begin with a space, since an id can't"
}

fn free_id(our_rows: Str, their_rows: Str, prefix: Str, ids: Str) -> Text {
  matched(our_rows, their_rows, prefix, ids).next_free_id()
}

test free_id {
  "x,,,", "y,,,", "", ""                    => "1"
  "007,,,", "3,,,", "", ""                  => "8"
  "1,,,", "99999999999999999999,,,", "", "" => "100000000000000000000"

  // Their new ids count, and not their old ones.
  "1,,,", "40,,,", "BR", ""                 => "2"
  "1,,,", "40,,,", "1", ""                  => "141"
  "1,,,", "40,,,", "", "40,7"               => "8"

  // A row with no id doesn't count.
  "1,,,", ",Omar,,\n4,,,\n,Rima,,", "", ""  => "5"
}
