// Reads the table that a family keeps by hand: CSV with the columns id, name, father and mother.
import ./labels { Label }
import ./pedigree { Parents, Pedigree, Person, Side }
import ./sheet { LeftOut, Sheet }
import ./showing

pub const columns: [Text; 4] = ["id", "name", "father", "mother"]

// `labels` is indexed by the pedigree's people.
pub type Records { pub readonly labels: List<Label>, pub readonly pedigree: Pedigree }
  where labels.size == pedigree.parents.size
  claim every parents in @pedigree.parents {
    not stands_in(parents.father, @labels) and not stands_in(parents.mother, @labels)
  }

// Whether this parent is a placeholder, who would make relatives of all who have them.
spec fn stands_in(parent: Person?, labels: [Label]) -> Bool {
  parent is some(known) and labels.get(known) is some(label) and label.is_placeholder()
}

pub type Problem =
  | missing_id(line: Size)
  | repeated_id(line: Size, first: Label)
  | no_such_parent(line: Size, side: Side, id: Text)
  | placeholder_parent(Label)
  | own_ancestor(List<Label>)
  | father_and_mother(Label)

Problem is Shown {
  fn text(self) -> Text {
    match self {
      :missing_id(line) => "line {line}: the id is empty"
      :repeated_id(line, first) => "line {line}: {first} already has this id"
      :no_such_parent(line, side, id) => {
        shown = showing.quoted(id)
        "line {line}: no row has the id {shown}. Leave the cell empty for an unknown {side.name}"
      }
      :placeholder_parent(label) =>
        "{label} is a placeholder, and can't be a parent. Leave the parent's cell empty or, "
          + "for one real person, use another id or name"
      :own_ancestor(chain) => {
        steps = chain.map(label => label.text()).join(", child of ")
        "{chain[0]} would be their own ancestor: {steps}"
      }
      :father_and_mother(label) => "{label} is recorded as both a father and a mother"
    }
  }
}

// Like `Pedigree.of`, but its failure names the people.
pub fn checked(take parents: List<Parents>, label: fn(Person) -> Label) -> Pedigree fails Problem {
  claim if succeeds { result.parents == old parents }

  // A refusal names the people of the flaw that was found, in its order.
  claim if fails problem {
    Pedigree.of(old parents) fails flaw and match flaw {
      :own_ancestor(chain) =>
        problem is :own_ancestor(named) and named == chain.map(person => label(person))
      :father_and_mother(person) => problem is :father_and_mother(named) and named == label(person)
    }
  }

  Pedigree.of(parents) catch flaw {
    match flaw {
      :own_ancestor(chain) => fail :own_ancestor(chain.map(person => label(person)))
      :father_and_mother(person) => fail :father_and_mother(label(person))
    }
  }
}

pub fn Records.of(take labels: List<Label>, take parents: List<Parents>) -> Records fails Problem {
  claim if succeeds {
    result.labels == old labels and result.pedigree.parents == old parents
  }

  // This comes first, since a placeholder is often both a father and a mother too.
  if placeholder_parent(parents, labels) is some(person) {
    fail Problem.placeholder_parent(labels[person])
  }

  Records { pedigree: checked(parents, person => labels[person]), labels }
}

fn placeholder_parent(parents: [Parents], labels: [Label]) -> Person? {
  claim if result is some(person) {
    stands_in(person, labels) and any links in parents { links.has(person) }
  }

  claim if result is none {
    every links in parents {
      not stands_in(links.father, labels) and not stands_in(links.mother, labels)
    }
  }

  is_placeholder = labels.map(label => label.is_placeholder())
  for links in parents {
    if links.father is some(father) and is_placeholder[father] { return father }
    if links.mother is some(mother) and is_placeholder[mother] { return mother }
  }

  none
}

pub fn Records.parse(text: Str) -> Records {
  sheet = Sheet.of(text, columns)
  var roster = Roster.new()
  each_row(sheet, row => {
    label = row.label()
    if label.lacks_id() { fail Problem.missing_id(row.line) }
    roster.add(label, row.line)
  })

  var parents = List<Parents>()
  each_row(sheet, row => parents.push(roster.parents_of(row)))
  Records.of(roster.labels, parents)
}

pub fn other_columns(text: Str) -> List<LeftOut> { Sheet.of(text, columns).left_out() }

pub data Row { line: Size, id: Str, name: Str, father: Str, mother: Str }

pub fn Row.label(self) -> Label { Label { id: @id, name: @name } }

pub fn each_row<E>(sheet: Sheet<4>, visit: fn(Row) fails E) {
  sheet.each_row((line, [id, name, father, mother]) => {
    visit(Row { line, id, name, father, mother })
  })
}

// The people of a table, and who has each id. A parent's row may come after their child's, so a
// table is read twice: once to add everyone, and once to look up their parents.
pub type Roster { pub readonly labels: List<Label>, pub readonly people: Map<Text, Person> }
  claim @people.size <= @labels.size
  claim if @people.size == @labels.size { is_index(@people, @labels) }

// Whether the map has the ids of the first people, in their order.
pub spec fn is_index(people: Map<Text, Person>, labels: [Label]) -> Bool {
  people.size <= labels.size and every place, entry in people.entry_list() {
    entry.key == labels[place].id and entry.value == place
  }
}

pub fn Roster.new() -> Roster { Roster { labels: [], people: Map() } }

pub fn Roster.add(edit self, take label: Label, line: Size) {
  if not label.lacks_id() {
    person = @people.get_or_insert(label.id, u32(@labels.size))
    if person < @labels.size { fail Problem.repeated_id(line, @labels[person]) }
  }

  @labels.push(label)
}

pub fn Roster.into_parts(take self) -> (List<Label>, Map<Text, Person>) { (@labels, @people) }

pub fn Roster.parents_of(self, row: Row) -> Parents {
  father = @find_parent(row.father, :father, row.line)
  Parents { father, mother: @find_parent(row.mother, :mother, row.line) }
}

// Whether `parents_of` accepts this in a parent's cell.
pub fn Roster.can_find_parent(self, id: Str) -> Bool { id.is_empty() or @people.has(id) }

fn Roster.find_parent(self, id: Str, side: Side, line: Size) -> Person? {
  // Only an empty cell is an unknown parent, and it's never a known one.
  claim if succeeds {
    result == if id.is_empty() { none } else { @people.get(id) }
  }

  claim fails == not (id.is_empty() or @people.has(id))

  if id.is_empty() { return none }
  parent = @people.get(id) else fail Problem.no_such_parent(line, side, id)
  parent
}
