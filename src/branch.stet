// What one side of a merge has recorded. Each side has to pass `pack`'s checks by itself.
import printf
import ./damage { Damage }
import ./family { Family }
import ./labels { Label }
import ./pedigree { Person }
import ./records { Records }

// `people` has those who have a row, who come first in the records. Anyone after them is a parent
// whom a table names only by their id in the other branch.
pub type Branch { pub readonly records: Records, pub readonly people: Map<Text, Person> }
  claim is_index(@people, @records.labels)

// Whether the map has the ids of the first people, in their order.
pub spec fn is_index(people: Map<Text, Person>, labels: [Label]) -> Bool {
  people.size <= labels.size and every place, entry in people.entry_list() {
    entry.key == labels[place].id and entry.value == place
  }
}

pub fn Branch.unpack(bytes: [u8]) -> Branch {
  claim if succeeds { result.people.size == result.records.labels.size }

  everyone = Family.decode(bytes).records()
  Branch { people: by_id(everyone.labels), records: everyone }
}

pub type NoSuchParent { line: Size, id: Text }

NoSuchParent is Shown {
  fn text(self) -> Text {
    "line {@line}: neither this table nor OURS has the id \"{printf.replace_control_chars(@id)}\""
  }
}

// A parent with no row is the person of ours who has exactly that id.
pub fn Branch.parse(text: Str, ours: Branch) -> Branch {
  (everyone, rows) = records.parse_with_outsiders(
    text,
    id => ours.label(id),
  ) catch records.Problem.no_such_parent(line, _, id) {
    fail NoSuchParent { line, id }
  }

  Branch { people: by_id(everyone.labels[..rows]), records: everyone }
}

fn Branch.label(self, id: Str) -> Label? { @records.labels[try @people.get(id)] }

// Only a forged file can fail this.
fn by_id(labels: [Label]) -> Map<Text, Person> fails Damage {
  claim if succeeds { result.size == labels.size and is_index(result, labels) }

  var people = Map<Text, Person>()
  for person, label in labels {
    if label.id.is_empty() or people.has(label.id) { fail :bad_id }
    people[label.id] = u32(person)
  }

  people
}
