// The file that's passed between phones. Its numbers are little-endian.
//
//   3 bytes   "KIN"
//   1 byte    the format's version
//   4 bytes   the number of people
//   links     the fathers' parentheses, the mothers' parentheses and the permutation (links.stet)
//   labels    the ids and names (labels.stet)
//   4 bytes   the CRC-32 of all that comes before
import crc
import csv
import cursor
import parallel
import ./damage { Damage }
import ./labels { Label, Labels }
import ./links { Links }
import ./pedigree { Person, is_renumbering }
import ./permutation
import ./records { Records }
import ./showing
import ./spelling

const magic = "KIN"
const version = 1

// How a family file begins. A table's first heading could begin with the magic alone.
pub const signature: List<u8> = magic.bytes + [u8(version)]

pub type Family { pub readonly links: Links, pub readonly labels: Labels }
  claim @labels.size() == @links.size()

// Whether the family has just these people, with the same ids, names and parents, in some order.
pub spec fn Family.holds(self, source: Records) -> Bool {
  any people: List<Person> {
    is_renumbering(source.pedigree.parents, @links.everyone(), people)
      and every row, label in source.labels { @labels.spell(people[row], label) }
  }
}

// A file that was packed is never refused, and gives back exactly what was put in.
pub proof fn file_reads_back(source: Records) {
  claim if Family.of(source) returns sent and sent.encode() returns bytes {
    if Family.decode(bytes) fails _ { false }
  }

  claim if Family.of(source) returns sent and sent.encode() returns bytes {
    if Family.decode(bytes) returns family { family.holds(source) }
  }
}

pub fn Family.of(source: Records) -> Family {
  claim result.holds(source)

  (links, people) = Links.of(source.pedigree)
  var rows = List.filled(people.size, u32(0))
  for row, person in people {
    invariant every done in 0..row { rows[people[done]] == done }

    rows[person] = u32(row)
  }

  Family { links, labels: Labels.of(rows.map(row => source.labels[row])) }
}

spec fn Family.contents(self) -> [u8] {
  magic.bytes + [u8(version)] + @links.size().le_bytes() + @links.saved() + @labels.saved()
}

spec fn is_sealed(bytes: [u8]) -> Bool {
  bytes.size >= 4 and bytes.load_le32(bytes.size - 4) == crc.crc32_of(0, bytes[..bytes.size - 4])
}

pub fn Family.encode(self) -> List<u8> {
  claim is_sealed(result) and result[..result.size - 4] == @contents()

  var output = copy magic.bytes
  output.push(version)
  output.put_le32(@links.size())
  @links.write(edit output)
  @labels.write(edit output)
  output.put_le32(crc.crc32(0, output))
  output
}

// This checks each part by itself. A loop that runs through both forests is left for whatever
// follows the links to find, by `records.checked`.
pub fn Family.decode(bytes: [u8]) -> Family fails Damage {
  claim if succeeds { is_sealed(bytes) }
  claim every sent: Family {
    if is_sealed(bytes) and bytes[..bytes.size - 4] == sent.contents() {
      succeeds and result.links.everyone() == sent.links.everyone() and result.labels == sent.labels
    }
  }

  claim terminates

  // The counts behind the permutation's shortcuts are only tested.
  claim never panics except [permutation.Shortcuts.of, permutation.Shortcuts.slot]

  if not bytes.starts_with(magic) { fail :other_format }
  if bytes.size < magic.size + 5 { fail :truncated }
  if bytes[magic.size] != version { fail :other_version }
  end = bytes.size - 4
  if bytes.load_le32(end) != crc.crc32(0, bytes[..end]) { fail :bad_checksum }

  var input = cursor.new(bytes[magic.size + 1..end])
  size = input.le32() catch _ { fail :truncated }
  links = Links.read(edit input, size)
  labels = Labels.read(edit input, size)
  if not input.is_at_end() { fail :other_format }
  Family { links, labels }
}

// Lists people in the order of `to_csv`. It refuses a placeholder as a parent, even in an old file.
pub fn Family.records(self) -> Records {
  claim if succeeds {
    result.pedigree.parents == @links.everyone()
      and every person, label in result.labels { @labels.spell(u32(person), label) }
  }

  people = List.filled_by(@links.size(), person => u32(person))
  Records.of(
    parallel.map(people, person => @labels.get(person)),
    parallel.map(people, person => @links.parents(person)),
  )
}

// Returns the table that `Records.parse` reads.
pub fn Family.to_csv(self) -> Text {
  everyone = List.filled_by(@links.size(), person => @links.parents(u32(person)))
  pedigree = records.checked(everyone, person => @labels.get(person))

  var table = csv.Writer.for_programs(',', line_ending: :lf)
  table.write_row(records.columns)
  for person, parents in pedigree.parents {
    table.write_cell(@labels.id(u32(person)))
    table.write_cell(@labels.name(u32(person)))
    table.write_cell(parents.father.map(father => @labels.id(father)) else "")
    table.write_cell(parents.mother.map(mother => @labels.id(mother)) else "")
    table.end_row()
  }

  table.take_text()
}

// Names a person along with their parents, which tells namesakes apart.
pub fn Family.introduce(self, person: Person) -> Text {
  parents = @links.parents(person).known()
  if parents.is_empty() { @name([person]) } else { "{@name([person])}, child of {@name(parents)}" }
}

pub fn Family.name(self, people: [Person]) -> Text {
  people.map(person => @labels.get(person).text()).join(" and ")
}

const max_namesakes_shown = 10

// `shown` introduces the first few of the people who have the name.
pub type Unidentified { query: Text, matches: Size, shown: List<Text> }

Unidentified is Shown {
  fn text(self) -> Text {
    query = showing.quoted(@query)
    if @matches == 0 { return "nobody has the id or the name {query}" }

    var text = "{@matches} people are called {query}, so give one of their ids:"
    for person in @shown { text.add("\n  {person}") }
    if @matches > @shown.size { text.add("\nThe find command lists them all.") }
    text
  }
}

// Returns the person who has this id, or else the only one who has this name.
pub fn Family.identify(self, query: Str) -> Person {
  var people = @labels.with_id(query)
  if people.is_empty() { people = @labels.with_name(query) }
  if people is [person] { return person }

  shown = people.first_items(max_namesakes_shown).map(person => @introduce(person))

  // The query is shown as a name, unless that would hide what keeps it from being an id.
  name = spelling.without_direction_marks(query)
  is_meant_as_id = people.is_empty() and not @labels.with_id(name).is_empty()
  fail Unidentified {
    query: if is_meant_as_id { query } else { name },
    matches: people.size,
    shown,
  }
}
