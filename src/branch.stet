// What one side of a merge has recorded. Each side has to pass `pack`'s checks by itself.
import printf
import ./damage { Damage }
import ./family { Family }
import ./labels { Label }
import ./pedigree { Person }
import ./records { Records }

// Those who have a row come first in the records. Anyone after them is a parent whom a table names
// only by their id in the other branch.
pub type Branch {
  pub readonly records: Records,
  pub readonly row_count: Size,
  pub readonly people: Map<Text, Person>,  // the rows that have an id
}
  claim @people.size <= @row_count <= @records.labels.size
  claim if @people.size == @row_count { is_index(@people, @records.labels) }

// Whether the map has the ids of the first people, in their order.
pub spec fn is_index(people: Map<Text, Person>, labels: [Label]) -> Bool {
  people.size <= labels.size and every place, entry in people.entry_list() {
    entry.key == labels[place].id and entry.value == place
  }
}

pub fn Branch.unpack(bytes: [u8]) -> Branch {
  claim if succeeds { result.people.size == result.records.labels.size }

  everyone = Family.decode(bytes).records()
  people = by_id(everyone.labels)
  if people.size < everyone.labels.size { fail Damage.bad_id }  // Only a forged file can do this.
  Branch { row_count: people.size, people, records: everyone }
}

pub type NoSuchParent { line: Size, id: Text }

NoSuchParent is Shown {
  fn text(self) -> Text {
    "line {@line}: neither this table nor OURS has the id \"{printf.replace_control_chars(@id)}\""
  }
}

// A parent with no row is the person of ours who has exactly that id. A row's id may be empty.
pub fn Branch.parse(text: Str, ours: Branch) -> Branch {
  (everyone, row_count) = records.parse_with_outsiders(
    text,
    needs_ids: false,
    outsider: id => ours.label(id),
  ) catch records.Problem.no_such_parent(line, _, id) {
    fail NoSuchParent { line, id }
  }

  Branch { people: by_id(everyone.labels[..row_count]), row_count, records: everyone }
}

fn Branch.label(self, id: Str) -> Label? { @records.labels[try @people.get(id)] }

fn by_id(labels: [Label]) -> Map<Text, Person> {
  claim result.size <= labels.size
  claim if result.size == labels.size { is_index(result, labels) }

  var people = Map<Text, Person>()
  for person, label in labels {
    if not label.id.is_empty() { people[label.id] = u32(person) }
  }

  people
}
