import ./samples { matched }

fn reported(matching: Matching, prefer: Source?) -> List<Text> {
  of_merge(matching, Merged.of(matching, prefer)).lines().map(line => "{line}")
}

test "people have their new ids, and our name for them if we have one" {
  matching = matched(
    "1,Elias,,\n2,,1,3\n3,Nadia,,\n4,,,\n",
    "c,Maya,f,m\nf,José,,\nm,,,\ne,Elie,,\n",
    prefix: "BR",
    ids: "c,2\ne,1\nm,4\n",
  )

  expect reported(matching, :theirs) == [
    "Maya [2], father: ours Elias [1], theirs José [BRf]; kept theirs",
    "Maya [2], mother: ours Nadia [3], theirs [4]; kept theirs",
    "Elias [1], name: ours Elias, theirs Elie; kept theirs",
    "Added: 1. In both: 3. Blanks filled: 1.",
  ]
}

test "a name has no direction marks, and can't add a line or drive the terminal" {
  matching = matched("1,\u{200f}نور\u{200f},,\n", "1,\"a\nb\u{1b}c\",,\n", ids: "1,1\n")
  expect reported(matching, none)[0]
    == "نور [1], name: ours نور, theirs a\u{fffd}b\u{fffd}c; kept ours"
}

test "only our blanks count, and a parent with no row isn't in both" {
  matching = matched("1,,,\n2,Elias,,\n3,Nadia,,\n4,Rima,2,3\n", "1,Maya,2,3\n4,,,\n5,Omar,2,3\n")
  expect reported(matching, none) == ["Added: 1. In both: 2. Blanks filled: 3."]
}
