// Families for the other tests.
import random
import ./branch { Branch }
import ./family { Family }
import ./links { Links }
import ./matching { Matching, Renaming }
import ./pedigree { Parents, Pedigree, Person }
import ./records { Records }

// Returns a family in no particular order, with some unknown parents and many marriages between
// relatives, even of different generations.
pub fn tangled(seed: u32, size: Size) -> List<Parents> {
  var rng = random.new(seed)
  var by_age = List.filled_by(size, person => u32(person))
  rng.shuffle(edit by_age)

  reach = rng.between(2, 2 + size / 4)
  unknown = rng.float() * 0.5
  var parents = List.filled(size, Parents {}), men = List<Person>(), women = List<Person>()
  for child in by_age {
    if not rng.chance(unknown) { parents[child].father = rng.choice(men.last_items(reach)) }
    if not rng.chance(unknown) { parents[child].mother = rng.choice(women.last_items(reach)) }
    if rng.chance(0.5) { men.push(child) } else { women.push(child) }
  }

  parents
}

// The plain model of a search: every chain of parents that starts with this person.
pub fn all_chains(parents: [Parents], person: Person) -> List<List<Person>> {
  var chains: List<List<Person>> = [[person]]
  for known in [parents[person].father, parents[person].mother] {
    parent = known else continue
    for rest in all_chains(parents, parent) { chains.push([person] + rest) }
  }

  chains
}

// The model: of all pairs of chains that end at the same person, those with the fewest links.
pub fn closest_meetings(
  parents: [Parents],
  first: Person,
  second: Person,
) -> List<(List<Person>, List<Person>)> {
  var meetings = List<(List<Person>, List<Person>)>()
  others = all_chains(parents, second)
  for one in all_chains(parents, first) {
    for other in others {
      if one.last() == other.last() { meetings.push((one, other)) }
    }
  }

  fewest = meetings.map(((one, other)) => one.size + other.size).min()
  meetings.filter(((one, other)) => one.size + other.size == fewest)
}

// Returns a family's links, and its plain parents under the numbers that the links gave them.
pub fn linked(plain: [Parents]) -> (Links, List<Parents>) {
  (links, people) = Links.of(Pedigree.of(plain))
  var renumbered = List.filled(plain.size, Parents {})
  for child, parents in plain {
    renumbered[people[child]] = Parents {
      father: parents.father.map(father => people[father]),
      mother: parents.mother.map(mother => people[mother]),
    }
  }

  (links, renumbered)
}

pub const heading = "id,name,father,mother\n"

pub fn packed(rows: Str) -> List<u8> { Family.of(Records.parse(heading + rows)).encode() }

// Matches two tables, which are given without their headings, as are the rows of --ids.
pub fn matched(our_rows: Str, their_rows: Str, prefix: Str = "", ids: Str = "") -> Matching {
  ours = Branch.unpack(packed(our_rows))
  theirs = Branch.parse(heading + their_rows, ours)
  listed = matching.parse_listed("theirs,ours\n{ids}")
  Matching.of(ours, theirs, Renaming { prefix, listed })
}
