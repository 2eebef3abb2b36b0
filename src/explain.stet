// Puts a relation into words.
import ./ancestry { Ancestry }
import ./family { Family }
import ./pedigree { Person }
import ./records
import ./relation { Line }

pub fn relation_between(family: Family, first: Person, second: Person) -> Text {
  one = checked_ancestry(family, first)
  other = checked_ancestry(family, second)
  both = family.name([first, second])
  if first == second { return "{both} are the same person.\n" }

  lines = relation.lines(one, other)
  if lines.is_empty() { return "{both} have no shared ancestor on record.\n" }

  role = family.links.role(first)
  terms = lines.map(line => with_blood(line.kinship.term(role), line))
  var text = "{family.name([first])} is related to {family.name([second])} as {summary(terms)}.\n"

  nearest = relation.nearest(one, other)
  text.add(
    if nearest.size == 1 { "\nNearest shared ancestor:\n" } else { "\nNearest shared ancestors:\n" }
  )
  for ancestor in nearest { text.add("  {family.name([ancestor])}\n") }

  for index, line in lines {
    text.add("\nAs {terms[index]}, through {family.name(line.ancestors)}:\n")
    add_line(edit text, family, one, other, line)
  }

  if relation.farther_descent(one, other) is some(line) {
    text.add("\nAlso, though less near, as {line.kinship.term(role)}:\n")
    add_line(edit text, family, one, other, line)
  }

  text
}

// Our own files have no loops, but this one may have been written by something else.
fn checked_ancestry(family: Family, person: Person) -> Ancestry {
  claim if succeeds {
    result.person == person and result.family == family.links.everyone()
  }

  claim if succeeds { result.has_distinct_parents() }

  ancestry = Ancestry.of(family.links, person)
  people = ancestry.ancestors.keys()
  _ = records.checked(ancestry.renumbered(), place => family.labels.get(people[place]))
  ancestry
}

fn with_blood(term: Str, line: Line) -> Text {
  match line.fork?.blood {
    none | some(:full) => term
    some(:half) => "half {term}"
    some(:unknown) => "{term} (full or half: a parent is unknown)"
  }
}

// Returns a phrase such as "double first cousin, and as half great-aunt".
fn summary(terms: [Text]) -> Text {
  var counts = Map<Text, Int>()
  for term in terms { counts.increment(term) }
  counts.map((term, count) => repeated(term, count)).join(", and as ")
}

fn repeated(term: Str, count: Int) -> Text {
  match count {
    1 => term
    2 => "double {term}"
    3 => "triple {term}"
    else => "{term} by {count} lines"
  }
}

fn add_line(edit text: Text, family: Family, one: Ancestry, other: Ancestry, line: Line) {
  if line.fork is some(fork) {
    add_chains(edit text, family, one, fork.first, line.ancestors)
    add_chains(edit text, family, other, fork.second, line.ancestors)
  } else if line.ancestors == [one.person] {
    add_chains(edit text, family, other, one.person)
  } else {
    add_chains(edit text, family, one, other.person)
  }
}

// Adds a chain from the ancestry's person up to `top`, and on to `shared`, which are those parents
// of `top` that the other person descends from too. Any detours follow it.
fn add_chains(
  edit text: Text,
  family: Family,
  ancestry: Ancestry,
  top: Person,
  shared: [Person] = [],
) {
  for index, chain in ancestry.chains_to(top) {
    lead = if index == 0 { "" } else { "or, just as near, from " }
    text.add("  {lead}{family.name([chain[0]])}\n")
    for at in 1..chain.size { text.add(step(family, chain[at - 1], [chain[at]])) }
    if index == 0 and not shared.is_empty() { text.add(step(family, top, shared)) }
  }
}

fn step(family: Family, child: Person, parents: [Person]) -> Text {
  recorded = family.links.parents(child)
  word = match parents {
    [father] if recorded.father == father => "father "
    [mother] if recorded.mother == mother => "mother "
    [father, mother] if recorded.father == father and recorded.mother == mother => "parents"
    else => panic("a chain has a step that nobody recorded")
  }

  "    -> {word} {family.name(parents)}\n"
}
