import ./samples { matched }

fn reported(matching: Matching, prefer: Source?) -> List<Text> {
  of_merge(matching, Merged.of(matching, prefer)).lines().map(line => "{line}")
}

test "people have their new ids, and our name for them if we have one" {
  matching = matched(
    "1,Elias,,\n2,,1,3\n3,Nadia,,\n4,,,\n",
    "c,Maya,f,m\nf,José,,\nm,,,\ne,Elie,,\n",
    prefix: "BR",
    ids: "c,2\ne,1\nm,4\n",
  )

  expect reported(matching, :theirs) == [
    "Maya [2], father: ours Elias [1], theirs José [BRf]; kept theirs",
    "Maya [2], mother: ours Nadia [3], theirs [4]; kept theirs",
    "Elias [1], name: ours Elias, theirs Elie; kept theirs",
    "Filled: Maya [2], name: Maya",
    "Added: 1. In both: 3. Blanks filled: 1.",
  ]
}

test "a name has no direction marks, and can't add a line or drive the terminal" {
  matching = matched("1,\u{200f}نور\u{200f},,\n", "1,\"a\nb\u{1b}c\",,\n", ids: "1,1\n")
  expect reported(matching, none)[0]
    == "نور [1], name: ours نور, theirs a\u{fffd}b\u{fffd}c; kept ours"

  blank = matched("1,\u{200f},,\n", "1,\"\u{200f}a\nb\",,\n")
  expect reported(blank, none)[0] == "Filled: a\u{fffd}b [1], name: a\u{fffd}b"
}

test "only our blanks count, and a parent with no row isn't in both" {
  matching = matched("1,,,\n2,Elias,,\n3,Nadia,,\n4,Rima,2,3\n", "1,Maya,2,3\n4,,,\n5,Omar,2,3\n")
  expect reported(matching, none) == [
    "Filled: Maya [1], name: Maya",
    "Filled: Maya [1], father: Elias [2]",
    "Filled: Maya [1], mother: Nadia [3]",
    "Added: 1. In both: 2. Blanks filled: 3.",
  ]
}

// Returns the warnings that adding these rows gives.
fn warnings(their_rows: Str) -> Text {
  ours = "f,Elias,,\nm,Nadia,,\n2,Abdel Karim,f,m\n1,Abdelkarim,f,m\n3,Maya,,m\n4,,f,m\n5,Rima,f,\n"
  lines = reported(matched(ours, their_rows), :theirs)
  lines.filter_map(line => line.strip_prefix("Perhaps recorded twice: ")).join("; ")
}

test warnings {
  "9,MAYA,,m\n8,Abdel-Karim,f,m" => "Maya [3] and MAYA [9]; Abdel Karim [2] and Abdel-Karim [8]"
  "8,Maya,,m\n9,Maya,,m"         => "Maya [3] and Maya [8]; Maya [3] and Maya [9]"

  // A known parent isn't the same as an unknown one, and blanks alone make nobody alike.
  "9,Maya,f,m"                   => ""
  "9,Elias,,"                    => ""
  "9,,f,m"                       => ""

  // It takes one of ours, and one who is added.
  "8,Omar,f,m\n9,Omar,f,m"       => ""
  "1,Abdelkarim,f,m"             => ""

  // They're compared once the blanks have been filled.
  "9,Omar,f,m\n4,Omar,,"         => "Omar [4] and Omar [9]"
  "9,Rima,f,m\n5,,,m"            => "Rima [5] and Rima [9]"
  "9,Rima,f,\n5,,,m"             => ""
}
