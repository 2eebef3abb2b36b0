// What one side of a merge has recorded. Each side has to pass `pack`'s checks by itself.
import ./damage { Damage }
import ./family { Family }
import ./labels { Label }
import ./pedigree { Parents, Person }
import ./records { Records, Roster, is_index }
import ./sheet { Sheet }
import ./showing
import ./spelling

// Those who have a row come first in the records. Anyone after them is a parent whom a table names
// only by their id in the other branch.
pub type Branch {
  pub readonly records: Records,
  pub readonly row_count: Size,
  pub readonly people: Map<Text, Person>,  // everyone who has an id
}
  claim @row_count <= @records.labels.size and @people.size <= @records.labels.size
  claim if @people.size == @records.labels.size { is_index(@people, @records.labels) }

pub fn Branch.unpack(bytes: [u8]) -> Branch {
  claim if succeeds {
    result.people.size == result.row_count and result.row_count == result.records.labels.size
  }

  everyone = Family.decode(bytes).records()
  people = by_id(everyone.labels)
  if people.size < everyone.labels.size { fail Damage.bad_id }  // Only a forged file can do this.
  Branch { row_count: people.size, people, records: everyone }
}

pub type Problem = missing_id_and_name(line: Size) | no_such_parent(line: Size, id: Text)

Problem is Shown {
  fn text(self) -> Text {
    match self {
      :missing_id_and_name(line) => "line {line}: a row with no id needs a name"
      :no_such_parent(line, id) =>
        "line {line}: neither this table nor OURS has the id {showing.quoted(id)}"
    }
  }
}

// A parent with no row is the person of ours who has exactly that id. A row's id may be empty.
pub fn Branch.parse(text: Str, ours: Branch) -> Branch {
  sheet = Sheet.of(text, records.columns)
  var roster = Roster.new()
  records.each_row(sheet, row => {
    label = row.label()
    if label.lacks_id() and spelling.is_blank(label.name) {
      fail Problem.missing_id_and_name(row.line)
    }

    roster.add(label, row.line)
  })

  var parents = List<Parents>()
  records.each_row(sheet, row => {
    for id in [row.father, row.mother] {
      if roster.can_find_parent(id) { continue }
      label = ours.label(id) else fail Problem.no_such_parent(row.line, id)
      roster.add(label, row.line)
    }

    parents.push(roster.parents_of(row))
  })

  row_count = parents.size
  (labels, people) = roster.into_parts()
  parents.grow_to(labels.size, Parents {})
  Branch { records: Records.of(labels, parents), row_count, people }
}

pub fn Branch.has_row(self, id: Str) -> Bool {
  @people.get(id) is some(person) and person < @row_count
}

pub fn Branch.lacks_id(self, row: Int) -> Bool { @records.labels[row].lacks_id() }

fn Branch.label(self, id: Str) -> Label? { @records.labels[try @people.get(id)] }

fn by_id(labels: [Label]) -> Map<Text, Person> {
  claim result.size <= labels.size
  claim if result.size == labels.size { is_index(result, labels) }

  var people = Map<Text, Person>()
  for person, label in labels {
    if not label.lacks_id() { people[label.id] = u32(person) }
  }

  people
}
