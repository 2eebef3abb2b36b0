// A slow, plain merge of rows of text, which follows the rules in README.md and NOTES.md. It shares
// no code with the real one.
import random

// `parents` has the father's id and the mother's, or "" for one who is unknown.
pub data Row { id: Text, name: Text, parents: List<Text> }

pub data Case {
  ours: List<Row>,
  theirs: List<Row>,
  prefix: Text,
  ids: Map<Text, Text>,
  prefer: Text,  // This is "" if there's no --prefer.
}

// `family` is none for a refusal. `free_id` is given only if a disagreement is unsettled.
pub data Outcome { report: List<Text> = [], family: List<Row>? = none, free_id: Int? = none }

pub fn table_of(rows: [Row]) -> Text {
  lines = rows.map(row => "{row.id},{row.name},{row.parents.join(",")}\n")
  "id,name,father,mother\n" + lines.join("")
}

pub fn rows_of(table: Str) -> List<Row> {
  table.lines()[1..].map(line => {
    cells = line.split(',').map(cell => "{cell}")
    Row { id: cells[0], name: cells[1], parents: copy cells[2..] }
  })
}

fn with_id(rows: [Row], id: Str) -> Row? { rows.first_where(row => row.id == id) }

fn agree(one: Str, other: Str) -> Bool {
  spelled = [one, other].map(
    name => name.lower_ascii().chars.filter(char => not " -'ʻ´`ʿʾ".contains("{char}"))
  )

  spelled[0] == spelled[1]
}

// Whether `pack` would accept the rows, if every parent had one.
fn is_sound(rows: [Row]) -> Bool {
  for row in rows {
    is_father = rows.any(child => child.parents[0] == row.id)
    is_mother = rows.any(child => child.parents[1] == row.id)
    if (is_father and is_mother) or ((is_father or is_mother) and row.name == "?") { return false }

    var ancestors = copy row.parents
    for _ in rows {
      ancestors = rows.filter(other => ancestors.has(other.id)).flat_map(other => other.parents)
      if ancestors.has(row.id) { return false }
    }
  }

  true
}

fn Case.new_id(self, id: Str) -> Text {
  if id == "" or with_id(@theirs, id) is none { return id }
  @ids.get(id) else @prefix + id
}

// Returns their rows under their new ids, or none if an input is refused.
fn Case.renamed(self) -> List<Row>? {
  if @theirs.any(row => row.id == "" and row.name == "") { return none }
  var alone = @theirs.map(row => Row { ..row, id: if row.id == "" { "none yet" } else { row.id } })
  for id in @theirs.flat_map(row => row.parents) {
    if id == "" or with_id(alone, id) is not none { continue }
    alone.push(Row { id, name: (try with_id(@ours, id)).name, parents: ["", ""] })
  }

  if not is_sound(alone) or @ids.keys().any(id => with_id(@theirs, id) is none) { return none }
  var rows = @theirs.map(row => {
    Row { id: @new_id(row.id), name: row.name, parents: row.parents.map(id => @new_id(id)) }
  })

  for place, row in @theirs {
    if row.id == "" { rows[place].id = "{highest_number(@ours + rows) + 1}" }
  }

  if Set.of(rows.map(row => row.id)).size < rows.size { none } else { rows }
}

fn highest_number(rows: [Row]) -> Int {
  rows.filter_map(row => row.id.parse_digits(10)).max() else 0
}

fn shown(id: Str, ours: [Row], theirs: [Row]) -> Text {
  name = (ours + theirs).first_where(row => row.id == id and row.name != "")?.name
  if name is some(known) { "{known} [{id}]" } else { "[{id}]" }
}

// Our rows have to be in the order that `unpack` gives, and so do theirs if they're packed.
pub fn Case.outcome(self) -> Outcome {
  blank = Row { id: "", name: "", parents: ["", ""] }
  case = Case { ..self, theirs: @theirs.filter(row => row != blank) }
  (case.already_merged() else case).first_outcome()
}

// If this merge turns some smaller family into ours, returns the case with the ids that it gave.
fn Case.already_merged(self) -> Case? {
  count = @theirs.count(row => row.id == "")
  if count == 0 { return none }
  for first in 1..=highest_number(@ours) {
    given = List.filled_by(count, place => "{first + place}")
    smaller = Case { ..self, ours: @ours.filter(row => not given.has(row.id)) }
    if smaller.ours.size + count != @ours.size { continue }
    if smaller.ours.any(row => row.parents.any(id => given.has(id))) { continue }
    family = smaller.first_outcome().family else continue
    if family.sorted_by(row => row.id) != @ours.sorted_by(row => row.id) { continue }

    var case = copy self
    for place, row in try smaller.renamed() {
      if @theirs[place].id != "" { continue }
      case.theirs[place].id = "row {place}"
      case.ids["row {place}"] = row.id
    }

    return case
  }

  none
}

fn Case.first_outcome(self) -> Outcome {
  theirs = @renamed() else return Outcome {}
  var family = copy @ours, report = List<Text>(), filled = List<Text>()
  for place, their in theirs {
    at = @ours.find_where(row => row.id == their.id) else {
      family.push(their)
      continue
    }

    our = @ours[at]
    who = shown(our.id, @ours, theirs)
    if our.name == "" and their.name != "" { filled.push("Filled: {who}, name: {their.name}") }
    if their.name != "" and (our.name == "" or @prefer == "theirs") { family[at].name = their.name }
    if our.name != "" and their.name != "" and not agree(our.name, their.name) {
      kept = if @prefer == "theirs" { "; kept theirs" } else { "; kept ours" }
      ending = if @ids.has(@theirs[place].id) { kept } else { "" }
      report.push("{who}, name: ours {our.name}, theirs {their.name}{ending}")
    }

    for side, word in ["father", "mother"] {
      (mine, other) = (our.parents[side], their.parents[side])
      if other == "" or other == mine { continue }
      if mine == "" or @prefer == "theirs" { family[at].parents[side] = other }
      if mine == "" {
        filled.push("Filled: {who}, {word}: {shown(other, @ours, theirs)}")
      } else {
        both = "ours {shown(mine, @ours, theirs)}, theirs {shown(other, @ours, theirs)}"
        report.push("{who}, {word}: {both}{if @prefer == "" { "" } else { "; kept {@prefer}" }}")
      }
    }
  }

  if report.any(line => not line.contains("; kept ")) {
    with_ids = @theirs.map(row => Row { ..row, id: @new_id(row.id) })
    return Outcome { report, free_id: highest_number(@ours + with_ids) + 1 }
  }

  if not is_sound(family) { return Outcome {} }

  report.extend(filled)
  for place, row in theirs {
    if @theirs[place].id == "" { report.push("New id: {row.name} [{row.id}]") }
  }

  added = family[@ours.size..]
  for row in added {
    if row.name == "" or row.parents.all(id => id == "") { continue }
    twin = family[..@ours.size].first_where(
      our => our.parents == row.parents and agree(our.name, row.name)
    ) else continue

    pair = "{shown(twin.id, @ours, theirs)} and {shown(row.id, @ours, theirs)}"
    report.push("Perhaps recorded twice: {pair}")
  }

  in_both = theirs.size - added.size
  report.push("Added: {added.size}. In both: {in_both}. Blanks filled: {filled.size}.")
  Outcome { report, family }
}

// ## Small cases, with so few ids and names that the two sides often meet

const names: List<Text> = ["", "", "Abu Ali", "Abu Ali", "ABU-ALI", "Maya"]

fn any_name(edit rng: random.Rng) -> Text {
  apostrophe = ["", "'", "ʻ", "´", "`", "ʿ", "ʾ"][rng.below(7)]
  names[rng.below(names.size)].replace("Ali", "{apostrophe}Ali")
}

// Fathers are even and mothers odd, and parents have lower ids, apart from `slips`.
fn any_rows(ids: [Int], parents: [Int], slips: F64, edit rng: random.Rng) -> List<Row> {
  ids.map(id => Row {
    id: "{id}",
    name: if rng.chance(slips) { "?" } else { any_name(edit rng) },
    parents: List.filled_by(2, side => {
      choices = parents.filter(parent => rng.chance(slips) or (parent < id and parent % 2 == side))
      if rng.chance(0.4) { "" } else { rng.choice(choices).map(parent => "{parent}") else "" }
    }),
  })
}

fn any_ids(edit rng: random.Rng) -> List<Int> {
  var ids = List.filled_by(8, id => id)
  rng.shuffle(edit ids)
  ids.first_items(rng.below(8))
}

// Puts up to three rows with no id among theirs. Often they're all that's left.
pub fn Case.add_births(edit self, edit rng: random.Rng) {
  if rng.chance(0.4) { (@theirs, @ids) = ([], Map()) }
  if rng.chance(0.2) { @prefix = ["0", "1"][rng.below(2)] }
  parents = (@ours + @theirs).filter_map(row => row.id.to_int())
  for _ in 0..=rng.below(3) {
    var row = Row { ..any_rows([99], parents, 0.02, edit rng)[0], id: "" }
    if row.name == "" and rng.chance(0.9) { row.name = "Nour" }
    @theirs.insert(rng.below(@theirs.size + 1), row)
  }
}

pub fn any_case(edit rng: random.Rng) -> Case {
  (our_ids, their_ids) = (any_ids(edit rng), any_ids(edit rng))
  their_parents = if rng.chance(0.5) { copy their_ids } else { their_ids + our_ids }
  var ids = Map<Text, Text>()
  for id in their_ids {
    if rng.chance(0.6) {
      ids["{id}"] = "{if rng.chance(0.8) { id } else { rng.below(12) }}"
    }
  }

  Case {
    ours: any_rows(our_ids, our_ids, 0.0, edit rng),
    theirs: any_rows(their_ids, their_parents, 0.02, edit rng),
    prefix: if rng.chance(0.5) { "" } else { "BR" },
    ids,
    prefer: ["", "ours", "theirs"][rng.below(3)],
  }
}
