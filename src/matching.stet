// Who is who in a merge. Once their people have been given new ids, one id is one person.
import printf
import ./branch { Branch }
import ./labels { Label }
import ./numbering
import ./pedigree { Person, Side }
import ./records { Records }
import ./sheet { Sheet }

pub type Source = ours | theirs

// `listed` is the --ids table, from their id to the new one.
pub data Renaming { prefix: Text = "", listed: Map<Text, Text> = Map() }

pub type Problem =
  | empty_cell(line: Size)
  | listed_twice(line: Size, id: Text)
  | not_theirs(id: Text)
  | spaced_prefix
  | same_id(first: Label, second: Label, id: Text)

Problem is Shown {
  fn text(self) -> Text {
    match self {
      :empty_cell(line) => "line {line}: a cell is empty"
      :listed_twice(line, id) => "line {line}: their id {quoted(id)} is already listed"
      :not_theirs(id) => "--ids lists {quoted(id)}, but none of their people has that id"
      :spaced_prefix => "--prefix can't begin with a space, since an id can't"
      :same_id(first, second, id) => "their {first} and {second} would both get the id {quoted(id)}"
    }
  }
}

fn quoted(id: Str) -> Text { "\"{printf.replace_control_chars(id)}\"" }

const columns: [Text; 2] = ["theirs", "ours"]

// Reads the --ids table.
pub fn parse_listed(text: Str) -> Map<Text, Text> {
  var listed = Map<Text, Text>()
  Sheet.of(text, columns).each_row((line, [theirs, ours]) => {
    if theirs.is_empty() or ours.is_empty() { fail Problem.empty_cell(line) }
    if listed.has(theirs) { fail Problem.listed_twice(line, theirs) }
    listed[theirs] = ours
  })

  listed
}

// Numbers the people of the merged family. Ours keep their numbers, and those who are added follow.
// Their people's own numbers are called rows here.
pub type Matching {
  pub readonly ours: Records,
  pub readonly theirs: Branch,
  pub readonly renaming: Renaming,
  pub readonly ids: List<Text>,       // by person
  pub readonly rows: List<Person?>,   // by person, if they have one
  pub readonly people: List<Person>,  // by row, and then for the parents who have none
}
  // One id is one person, and our ids never change.
  claim @ids.all_distinct(id => id)
  claim @ours.labels.size <= @ids.size
  claim every person, label in @ours.labels { @ids[person] == label.id }

  // Each of their people has their new id.
  claim @people.size == @theirs.records.labels.size
  claim every row, person in @people {
    person < @ids.size and is_new_id(@ids[person], row, @theirs, @renaming)
  }

  // Someone who is given a number is none of ours, and nobody else that their side names.
  claim every row in 0..@theirs.row_count {
    if @theirs.records.labels[row].id.is_empty() {
      @people[row] >= @ours.labels.size
        and every other, person in @people { other == row or person != @people[row] }
    }
  }

  // No two rows are one person, and nobody is made up.
  claim @rows.size == @ids.size
  claim every row in 0..@theirs.row_count { @rows[@people[row]] is some(own) and own == row }
  claim every person, place in @rows {
    if place is some(row) { row < @theirs.row_count and @people[row] == person }
  }

  claim every person in @ours.labels.size..@ids.size {
    any known in @people { known == person }
  }

spec fn is_new_id(id: Text, row: Int, theirs: Branch, renaming: Renaming) -> Bool {
  was = theirs.records.labels[row].id
  if row >= theirs.row_count { return id == was }
  if was.is_empty() { return numbering.is_plain(id) and id.size > 0 }
  if renaming.listed.get(was) is some(listed) { return id == listed }
  id.bytes == renaming.prefix.bytes + was.bytes
}

pub fn Matching.of(take ours: Branch, take theirs: Branch, take renaming: Renaming) -> Matching {
  proved require ours.people.size == ours.records.labels.size
  claim if succeeds {
    result.ours == old ours.records
      and identical(result.theirs, old theirs)
      and identical(result.renaming, old renaming)
  }

  if renaming.prefix.chars.first() is some(char) and char.is_space() { fail Problem.spaced_prefix }
  for id, _ in renaming.listed {
    if not theirs.has_row(id) { fail Problem.not_theirs(id) }
  }

  spec our_labels = ours.records.labels
  var numbers = ours.people, people = List<Person>()
  their_ids = new_ids(ours.records.labels, theirs, renaming)
  for row, id in their_ids {
    invariant numbers.size >= our_labels.size
    invariant every person, our in our_labels { numbers.entry_list()[person].key == our.id }

    invariant every place, entry in numbers.entry_list() { entry.value == place }
    invariant people.size == row and every done, person in people {
      person < numbers.size and numbers.entry_list()[person].key == their_ids[done]
    }

    invariant every person in our_labels.size..numbers.size {
      any known in people { known == person }
    }

    unused = u32(numbers.size)
    people.push(numbers.get_or_insert(id, unused))
  }

  ids = numbers.keys()
  var rows = List<Person?>.filled(ids.size, none)
  for row, person in people[..theirs.row_count] {
    if rows[person] is some(first) {
      fail Problem.same_id(theirs.records.labels[first], theirs.records.labels[row], ids[person])
    }

    rows[person] = u32(row)
  }

  Matching { ours: ours.records, theirs, renaming, ids, rows, people }
}

// Returns an id for each of their rows, and then for the parents who have none.
fn new_ids(ours: [Label], theirs: Branch, renaming: Renaming) -> List<Text> {
  claim result.size == theirs.records.labels.size
  claim every row, id in result { is_new_id(id, row, theirs, renaming) }
  claim every row in 0..theirs.row_count {
    if theirs.records.labels[row].id.is_empty() { is_unshared(row, result, ours) }
  }

  var ids = List.filled_by(theirs.records.labels.size, row => {
    id = theirs.records.labels[row].id
    if row >= theirs.row_count or id.is_empty() { id } else { renaming.new_id(id) }
  })

  count = theirs.records.labels.count(label => label.id.is_empty())
  if count == 0 { return ids }

  numbers = numbering.after(ours.map(label => label.id[..]) + ids.map(id => id[..]), count)
  var given = 0
  for row in 0..theirs.row_count {
    invariant ids.size == theirs.records.labels.size and given >= 0
    invariant every later in given..numbers.size {
      every id in ids { id != numbers[later] }
    }

    invariant every other, id in ids {
      if other < row
          or not theirs.records.labels[other].id.is_empty()
          or other >= theirs.row_count {
        is_new_id(id, other, theirs, renaming)
      }
    }

    invariant every done in 0..row {
      if theirs.records.labels[done].id.is_empty() { is_unshared(done, ids, ours) }
    }

    if theirs.records.labels[row].id.is_empty() {
      ids[row] = numbers[given]
      given += 1
    }
  }

  ids
}

spec fn is_unshared(row: Int, ids: [Text], ours: [Label]) -> Bool {
  (every label in ours { label.id != ids[row] })
    and every other, id in ids { other == row or id != ids[row] }
}

fn Renaming.new_id(self, id: Str) -> Text { @listed.get(id) else "{@prefix}{id}" }

// The people who have a row of theirs, in the order of those rows.
pub fn Matching.in_their_order(self) -> [Person] { @people[..@theirs.row_count] }

// The people whose row has no id, in the order of those rows.
pub fn Matching.numbered(self) -> List<Person> {
  @in_their_order().filter(person => @their_id(person) == "")
}

// The number that a row with no id would get doesn't count, since it makes way for any that --ids
// lists.
pub fn Matching.next_free_id(self) -> Text {
  // Neither it nor any higher number is taken.
  claim numbering.is_plain(result) and numbering.value(result) > 0
  claim every label in @ours.labels { numbering.value(label.id) < numbering.value(result) }
  claim every row, person in @people {
    @theirs.records.labels[row].id.is_empty()
      or numbering.value(@ids[person]) < numbering.value(result)
  }

  taken: List<Str> = List.filled_by(@ids.size, person => {
    if @their_id(u32(person)) == "" { "" } else { @ids[person][..] }
  })

  numbering.after(taken, 1)[0]
}

fn Matching.their_id(self, person: Person) -> Str? { @theirs.records.labels[try @rows[person]].id }

pub fn Matching.is_ours(self, person: Person) -> Bool { person < @ours.labels.size }

pub fn Matching.is_listed(self, person: Person) -> Bool {
  @their_id(person) is some(id) and @renaming.listed.has(id)
}

// It's empty if that branch doesn't have the person.
pub fn Matching.name(self, source: Source, person: Person) -> Str {
  match source {
    :ours => if @is_ours(person) { @ours.labels[person].name } else { "" }
    :theirs => if @rows[person] is some(row) { @theirs.records.labels[row].name } else { "" }
  }
}

pub fn Matching.parent(self, source: Source, person: Person, side: Side) -> Person? {
  match source {
    :ours => (try @ours.pedigree.parents.get(person)).on(side)
    :theirs => @people[try @theirs.records.pedigree.parents[try @rows[person]].on(side)]
  }
}
