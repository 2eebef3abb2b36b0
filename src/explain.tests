import ./kinship { Kinship }
import ./pedigree { Parents, Side }
import ./samples

// Each word of `rows` is a person, their father and their mother, a letter each, with - for
// unknown. Anyone who's only named as a parent is a founder.
fn explained(rows: Str, first: Str, second: Str) -> Text {
  var lines = Map<Text, Text>()
  for row in rows.words() {
    lines[row[..1]] = "{row[..1]},,{row[1..2]},{row[2..]}\n".replace("-", "")
    for id in [row[1..2], row[2..]] {
      if id != "-" and not lines.has(id) { lines[id] = "{id},,,\n" }
    }
  }

  family = Family.of(records.Records.parse(samples.heading + lines.values().join("")))
  relation_between(family, family.identify(first), family.identify(second))
}

fn verdict(rows: Str) -> Text {
  explained(rows, "a", "b").lines()[0].trim_prefix("[a] is related to [b] as ")
}

test verdict {
  "a-- b--"                     => "[a] and [b] have no shared ancestor on record."
  "aF- bG-"                     => "[a] and [b] have no shared ancestor on record."
  "cab"                         => "[a] and [b] have no shared ancestor on record."
  "aFM bFM"                     => "sibling."
  "aFM bGM"                     => "half sibling."
  "aF- bF-"                     => "sibling (full or half: a parent is unknown)."
  "aFM b-M c-a"                 => "sister (full or half: a parent is unknown)."
  "aFM cFN bc- da-"             => "half uncle."
  "apq brs pFM rFM qGN sGN"     => "double first cousin."
  "apq brs pFM sFM qGN rHN"     => "first cousin, and as half first cousin."

  // The cousin also descends from a's half sister, by one link more and then by just as many.
  "apM bqr pGN qGN r-s s-t tHM" => "first cousin."
  "apM bqr pGN qGN r-t tHM"     => "first cousin, and as half great-aunt or great-uncle."

  // A direct line can tie with a side line.
  "aFM bFd da-"                 => "grandfather, and as half brother."
}

test "a direct line is one chain, from whichever end it's asked" {
  chain = "  [b]\n    -> mother  [m]\n    -> father  [a]\n"
  expect explained("b-m ma-", "a", "b").ends_with("As grandfather, through [a]:\n{chain}")
  expect explained("b-m ma-", "b", "a").ends_with("As grandchild, through [a]:\n{chain}")
}

test "a second chain of the same length is shown where it differs" {
  expect explained("bc- cpq pa- qa-", "a", "b") == """
    [a] is related to [b] as great-grandfather.

    Nearest shared ancestor:
      [a]

    As great-grandfather, through [a]:
      [b]
        -> father  [c]
        -> father  [p]
        -> father  [a]
      or, just as near, from [c]
        -> mother  [q]
        -> father  [a]

    """
}

test "a descent that's less near comes last, with its detours, from whichever end it's asked" {
  rows = "aF- bFc cpq pa- qa-"
  chains = """
      [b]
        -> mother  [c]
        -> father  [p]
        -> father  [a]
      or, just as near, from [c]
        -> mother  [q]
        -> father  [a]

    """

  also = "[F]\n\nAlso, though less near, as"
  expect explained(rows, "a", "b").ends_with("{also} great-grandfather:\n{chains}")
  expect explained(rows, "b", "a").ends_with("{also} great-grandchild:\n{chains}")
}

expect summary(["a", "b", "a", "b", "a", "b", "b"]) == "triple a, and as b by 4 lines"

// ## The printed answer, read back and compared with a list of every chain

type Meeting = (List<Person>, List<Person>)

fn ids_in(line: Str) -> List<Person> {
  line.split('[').filter_map(piece => u32(try piece.cut(']').0.to_int()))
}

// The two siblings that a meeting goes through, or none if it's a direct line.
fn siblings_in(meeting: Meeting) -> (Person, Person)? {
  (one, other) = meeting
  (try one.get(one.size - 2), try other.get(other.size - 2))
}

fn expected_term(parents: [Parents], meeting: Meeting) -> Text {
  role = Side.all.first_where(side => parents.any(links => links.on(side) == meeting.0[0]))
  term = Kinship.of(meeting.0.size - 1, meeting.1.size - 1).term(role)
  (one, other) = siblings_in(meeting) else return term
  if parents[one].known().size + parents[other].known().size < 4 {
    return "{term} (full or half: a parent is unknown)"
  }

  if parents[one] == parents[other] { term } else { "half {term}" }
}

// What a line's heading says, and the links of its chains and their detours.
type Section { term: Text, ancestors: List<Person>, links: List<(Person, Person)> }

fn expected_section(parents: [Parents], meetings: [Meeting]) -> Section {
  var ancestors = List<Person>(), links = List<(Person, Person)>()
  for (one, other) in meetings {
    ancestors.push_unique(one[one.size - 1])
    for chain in [one, other] {
      for at in 1..chain.size { links.push_unique((chain[at - 1], chain[at])) }
    }
  }

  Section {
    term: expected_term(parents, meetings[0]),
    ancestors: ancestors.sorted(),
    links: links.sorted(),
  }
}

fn read_section(parents: [Parents], text: Str) -> Section {
  lines = text.lines()
  var links = List<(Person, Person)>()
  for at in 1..lines.size {
    rest = lines[at].strip_prefix("    -> ") else continue
    child = ids_in(lines[at - 1])[0]
    named = ids_in(rest)
    sides = Side.all.filter(side => named.any(parent => parents[child].on(side) == parent))
    expect rest.starts_with(if sides is [side] { side.name } else { "parents" })
    for parent in named { links.push((child, parent)) }
  }

  term = lines[0].trim_prefix("As ").cut_text(", through ").0
  Section { term, ancestors: ids_in(lines[0]).sorted(), links: links.sorted() }
}

// The shortest chains from one of the two up to the other.
fn descents(parents: [Parents], first: Person, second: Person) -> List<Meeting> {
  var found = List<Meeting>()
  for chain in samples.all_chains(parents, first) {
    if chain.last() == second { found.push((chain, [second])) }
  }

  for chain in samples.all_chains(parents, second) {
    if chain.last() == first { found.push(([first], chain)) }
  }

  fewest = found.map(((one, other)) => one.size + other.size).min()
  found.filter(((one, other)) => one.size + other.size == fewest)
}

fn expect_explained(family: Family, parents: [Parents], first: Person, second: Person) {
  text = relation_between(family, family.identify("{first}"), family.identify("{second}"))
  meetings = samples.closest_meetings(parents, first, second)
  if meetings.is_empty() {
    expect text == "[{first}] and [{second}] have no shared ancestor on record.\n"
    return
  }

  parts = text.split_text("\n\n").list()
  tops = Set.of(meetings.map(((one, _)) => one[one.size - 1]))
  expect ids_in(parts[1]).sorted() == tops.keys().sorted()

  // If one descends from the other, that's either one of the closest meetings or the last part.
  var end = parts.size
  direct = descents(parents, first, second)
  if direct.any(descent => not meetings.has(descent)) {
    end -= 1
    descent = expected_section(parents, direct)
    expect parts[end].starts_with("Also, though less near, as {descent.term}:\n")
    expect read_section(parents, parts[end]).links == descent.links
  }

  sections = parts[2..end].map(part => read_section(parents, part))
  expected = meetings.group_by(siblings_in).map((_, group) => expected_section(parents, group))
  expect sections.size == expected.size and expected.all(section => sections.has(section))
  expect parts[0]
    == "[{first}] is related to [{second}] as {summary(sections.map(section => section.term))}."
}

test "what's printed for every pair in a tangled family is just their closest chains and any descent" (
  seed: u32,
) {
  parents = samples.tangled(seed, 12)
  var table: Text = samples.heading
  for id, links in parents {
    cells = Side.all.map(side => links.on(side).map(parent => "{parent}") else "")
    table.add("{id},,{cells.join(",")}\n")
  }

  family = Family.decode(Family.of(records.Records.parse(table)).encode())
  for first in u32(0)..12 {
    for second in u32(0)..12 {
      if first != second { expect_explained(family, parents, first, second) }
    }
  }
}
