import ./pedigree { Parents }
import ./samples { heading, packed }

fn beside_ours(rows: Str) -> Branch {
  Branch.parse(heading + rows, Branch.unpack(packed("1,Elias,,\n2,Nadia,1,\n3,Unknown,1,\n")))
}

fn ids_with_rows(branch: Branch) -> List<Text> {
  branch.people.keys().filter(id => branch.has_row(id))
}

test "a packed branch lists its people as unpack does" {
  branch = Branch.unpack(packed("c,Maya,a,b\nb,Nadia,,\na,Elias,,\n"))
  expect branch.records.labels.map(label => label.text()) == ["Nadia [b]", "Elias [a]", "Maya [c]"]
  expect branch.records.pedigree.parents[2] == Parents { father: 1, mother: 0 }
  expect branch.people == Map.of_pairs([("b", 0), ("a", 1), ("c", 2)])
}

test "a parent with no row is one of ours, but a row comes first" {
  branch = beside_ours("8,Maya,1,2\n9,Rima,,2\n1,Pedro,,\n")
  expect branch.records.labels.map(label => label.text())
    == ["Maya [8]", "Rima [9]", "Pedro [1]", "Nadia [2]"]
  expect branch.records.pedigree.parents
    == [Parents { father: 2, mother: 3 }, Parents { mother: 3 }, Parents {}, Parents {}]
  expect ids_with_rows(branch) == ["8", "9", "1"]
}

test "a parent with no row is checked like any other" {
  expect beside_ours("8,Maya,01,\n") fails Problem.no_such_parent(2, "01")
  expect beside_ours("8,Maya,3,\n") fails records.Problem.placeholder_parent(_)
  expect beside_ours("8,Maya,1,1\n") fails records.Problem.father_and_mother(_)
}

test "a row with no id isn't an unknown parent" {
  branch = beside_ours(",Maya,1,\n8,Omar,,\n,Rima,8,\n")
  expect branch.records.pedigree.parents
    == [Parents { father: 3 }, Parents {}, Parents { father: 1 }, Parents {}]
  expect branch.row_count == 3 and ids_with_rows(branch) == ["8"]
}

test "a row with no id needs a name" {
  name = each("", "\u{a0}", "\u{200f} \u{200f}")
  expect beside_ours(",Maya,1,\n,{name},1,\n") fails Problem.missing_id_and_name(3)
}

test "a forged file with an empty or a repeated id is refused" {
  labels = [Label { id: "1", name: "Elias" }, Label { id: each("", "1"), name: "Maya" }]
  forged = Family.of(Records.of(labels, [Parents {}, Parents {}])).encode()
  expect Branch.unpack(forged) fails Damage.bad_id
}
