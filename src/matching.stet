// Who is who in a merge. Once their people have been given new ids, one id is one person.
import ./branch { Branch }
import ./labels { Label }
import ./numbering
import ./pedigree { Person, Side }
import ./records { Records }
import ./sheet { Sheet }
import ./showing { quoted }

pub type Source = ours | theirs

// `listed` is the --ids table, from their id to the new one.
pub data Renaming { prefix: Text = "", listed: Map<Text, Text> = Map() }

pub type Problem =
  | empty_cell(line: Size)
  | listed_twice(line: Size, id: Text)
  | not_theirs(id: Text)
  | spaced_prefix
  | same_id(first: Label, second: Label, id: Text)

Problem is Shown {
  fn text(self) -> Text {
    match self {
      :empty_cell(line) => "line {line}: a cell is empty"
      :listed_twice(line, id) => "line {line}: their id {quoted(id)} is already listed"
      :not_theirs(id) => "--ids lists {quoted(id)}, but none of their people has that id"
      :spaced_prefix => "--prefix can't begin with a space, since an id can't"
      :same_id(first, second, id) => "their {first} and {second} would both get the id {quoted(id)}"
    }
  }
}

const columns: [Text; 2] = ["theirs", "ours"]

// Reads the --ids table.
pub fn parse_listed(text: Str) -> Map<Text, Text> {
  var listed = Map<Text, Text>()
  Sheet.of(text, columns).each_row((line, [theirs, ours]) => {
    if theirs.is_empty() or ours.is_empty() { fail Problem.empty_cell(line) }
    if listed.has(theirs) { fail Problem.listed_twice(line, theirs) }
    listed[theirs] = ours
  })

  listed
}

// Numbers the people of the merged family. Ours keep their numbers, and those who are added follow.
// Their people's own numbers are called rows here.
pub type Matching {
  pub readonly ours: Records,
  pub readonly theirs: Branch,
  pub readonly renaming: Renaming,
  pub readonly ids: List<Text>,       // by person
  pub readonly rows: List<Person?>,   // by person, if they have one
  pub readonly people: List<Person>,  // by row, and then for the parents who have none
}
  // One id is one person, and our ids never change.
  claim @ids.all_distinct(id => id)
  claim @ours.labels.size <= @ids.size
  claim every person, label in @ours.labels { @ids[person] == label.id }

  // Each of their people has their new id.
  claim @people.size == @theirs.records.labels.size
  claim every row, person in @people {
    person < @ids.size and is_new_id(@ids[person], row, @theirs, @renaming)
  }

  // Someone who is given a number is none of ours, and nobody else that their side names.
  claim every row in 0..@theirs.row_count {
    if @theirs.lacks_id(row) {
      @people[row] >= @ours.labels.size
        and every other, person in @people { other == row or person != @people[row] }
    }
  }

  // No two rows are one person, and nobody is made up.
  claim @rows.size == @ids.size
  claim every row in 0..@theirs.row_count { @rows[@people[row]] is some(own) and own == row }
  claim every person, place in @rows {
    if place is some(row) { row < @theirs.row_count and @people[row] == person }
  }

  claim every person in @ours.labels.size..@ids.size {
    any known in @people { known == person }
  }

spec fn is_new_id(id: Text, row: Int, theirs: Branch, renaming: Renaming) -> Bool {
  was = theirs.records.labels[row].id
  if row >= theirs.row_count { return id == was }
  if was.is_empty() { return numbering.is_plain(id) and id.size > 0 }
  if renaming.listed.get(was) is some(listed) { return id == listed }
  id.bytes == renaming.prefix.bytes + was.bytes
}

pub fn Matching.of(take ours: Branch, take theirs: Branch, take renaming: Renaming) -> Matching {
  proved require ours.people.size == ours.records.labels.size
  claim if succeeds {
    result.ours == old ours.records
      and identical(result.theirs, old theirs)
      and identical(result.renaming, old renaming)
  }

  if renaming.prefix.chars.first() is some(char) and char.is_space() { fail Problem.spaced_prefix }
  for id, _ in renaming.listed {
    if not theirs.has_row(id) { fail Problem.not_theirs(id) }
  }

  spec our_labels = ours.records.labels
  var numbers = ours.people, people = List<Person>()
  their_ids = new_ids(ours.records.labels, theirs, renaming)
  for row, id in their_ids {
    invariant numbers.size >= our_labels.size
    invariant every person, our in our_labels { numbers.entry_list()[person].key == our.id }

    invariant every place, entry in numbers.entry_list() { entry.value == place }
    invariant people.size == row and every done, person in people {
      person < numbers.size and numbers.entry_list()[person].key == their_ids[done]
    }

    invariant every person in our_labels.size..numbers.size {
      any known in people { known == person }
    }

    unused = u32(numbers.size)
    people.push(numbers.get_or_insert(id, unused))
  }

  ids = numbers.keys()
  var rows = List<Person?>.filled(ids.size, none)
  for row, person in people[..theirs.row_count] {
    if rows[person] is some(first) {
      fail Problem.same_id(theirs.records.labels[first], theirs.records.labels[row], ids[person])
    }

    rows[person] = u32(row)
  }

  Matching { ours: ours.records, theirs, renaming, ids, rows, people }
}

// Returns an id for each of their rows, and then for the parents who have none.
fn new_ids(ours: [Label], theirs: Branch, renaming: Renaming) -> List<Text> {
  claim result.size == theirs.records.labels.size
  claim every row, id in result { is_new_id(id, row, theirs, renaming) }
  claim every row in 0..theirs.row_count {
    if theirs.lacks_id(row) { is_unshared(row, result, ours) }
  }

  renamed = renamed_ids(theirs, renaming)
  count = renamed.count(id => id is none)
  numbers = if count == 0 { [] } else { free_numbers(count, ours, renamed.map(id => (try id)[..])) }
  fill_gaps(renamed, numbers)
}

// Like `new_ids`, but a row with no id gets none.
fn renamed_ids(theirs: Branch, renaming: Renaming) -> List<Text?> {
  claim result.size == theirs.records.labels.size
  claim every row, renamed in result {
    (renamed is none) == (row < theirs.row_count and theirs.lacks_id(row))
      and if renamed is some(id) { is_new_id(id, row, theirs, renaming) }
  }

  List.filled_by(theirs.records.labels.size, row => {
    id = theirs.records.labels[row].id
    if row >= theirs.row_count { return id }
    if theirs.lacks_id(row) { none } else { renaming.new_id(id) }
  })
}

// Returns the numbers that follow all the ids that are taken on either side.
fn free_numbers(count: Size, ours: [Label], renamed: [Str?]) -> List<Text> {
  claim result.size == count and result.all_distinct(number => number)
  claim every number in result {
    numbering.is_plain(number)
      and numbering.value(number) > 0
      and (every label in ours { numbering.value(label.id) < numbering.value(number) })
      and every entry in renamed {
        if entry is some(id) { numbering.value(id) < numbering.value(number) }
      }
  }

  numbering.after(ours.map(label => label.id[..]) + renamed.filter_map(id => id), count)
}

// Puts the numbers, in order, where there's no id.
fn fill_gaps(take renamed: List<Text?>, numbers: [Text]) -> List<Text> {
  proved require numbers.all_distinct(number => number)
  claim result.size == (old renamed).size and are_filled(result, old renamed, numbers)

  var ids = List<Text>(), given = 0
  ids.reserve(renamed.size)
  for row, entry in take renamed {
    // Only the numbers before `given` have been used, so the next one is no other row's.
    invariant ids.size == row
      and 0 <= given <= numbers.size
      and are_filled(ids, old renamed, numbers[..given])

    match take entry {
      some(id) => ids.push(id)
      none => {
        ids.push(numbers[given])
        given += 1
      }
    }
  }

  ids
}

// Whether each of these rows has its renamed id, or else one of the numbers to itself.
spec fn are_filled(ids: [Text], renamed: [Text?], numbers: [Text]) -> Bool {
  every row, id in ids {
    if renamed[row] is some(own) {
      id == own
    } else {
      numbers.has(id) and every other in 0..row { renamed[other] is not none or ids[other] != id }
    }
  }
}

spec fn is_unshared(row: Int, ids: [Text], ours: [Label]) -> Bool {
  (every label in ours { label.id != ids[row] })
    and every other, id in ids { other == row or id != ids[row] }
}

fn Renaming.new_id(self, id: Str) -> Text { @listed.get(id) else "{@prefix}{id}" }

// The people who have a row of theirs, in the order of those rows.
pub fn Matching.in_their_order(self) -> [Person] { @people[..@theirs.row_count] }

// The people whose row has no id, in the order of those rows.
pub fn Matching.numbered(self) -> List<Person> {
  @in_their_order().filter(person => @rows[person] is some(row) and @theirs.lacks_id(row))
}

// The number that a row with no id would get doesn't count, since it makes way for any that --ids
// lists.
pub fn Matching.next_free_id(self) -> Text {
  // Neither it nor any higher number is taken.
  claim numbering.is_plain(result) and numbering.value(result) > 0
  claim every label in @ours.labels { numbering.value(label.id) < numbering.value(result) }
  claim every row, person in @people {
    @theirs.lacks_id(row) or numbering.value(@ids[person]) < numbering.value(result)
  }

  // Looking up what `renamed_ids` gave is quicker than calling it again.
  renamed: List<Str?> = List.filled_by(@people.size, row => {
    if @theirs.lacks_id(row) { none } else { @ids[@people[row]][..] }
  })

  free_numbers(1, @ours.labels, renamed)[0]
}

pub fn Matching.is_ours(self, person: Person) -> Bool { person < @ours.labels.size }

pub fn Matching.is_listed(self, person: Person) -> Bool {
  @rows[person] is some(row) and @renaming.listed.has(@theirs.records.labels[row].id)
}

// It's empty if that branch doesn't have the person.
pub fn Matching.name(self, source: Source, person: Person) -> Str {
  match source {
    :ours => if @is_ours(person) { @ours.labels[person].name } else { "" }
    :theirs => if @rows[person] is some(row) { @theirs.records.labels[row].name } else { "" }
  }
}

pub fn Matching.parent(self, source: Source, person: Person, side: Side) -> Person? {
  match source {
    :ours => (try @ours.pedigree.parents.get(person)).on(side)
    :theirs => @people[try @theirs.records.pedigree.parents[try @rows[person]].on(side)]
  }
}
