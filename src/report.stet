// Puts a merge into words.
import parallel
import ./labels { Label }
import ./matching { Matching, Source }
import ./merge { Disagreement, Merged, Topic }
import ./pedigree { Parents, Person }
import ./records { Records }
import ./showing
import ./spelling

pub fn of_merge(matching: Matching, merged: Merged) -> Text {
  var text = of_disagreements(matching, merged.settled)
  for blank in merged.filled {
    theirs = account(:theirs, blank.person, blank.topic, matching)
    text.add("Filled: {subject(blank.person, blank.topic, matching)}: {theirs}\n")
  }

  for person in matching.numbered() { text.add("New id: {label(person, matching)}\n") }
  for (ours, added) in perhaps_twice(matching, merged.records) {
    text.add("Perhaps recorded twice: {label(ours, matching)} and {label(added, matching)}\n")
  }

  in_both = matching.in_their_order().count(person => matching.is_ours(person))
  text.add(counts(matching.in_their_order().size - in_both, in_both, merged.filled.size))
  text
}

// In a repeat, every row is in both.
pub fn of_repeat(matching: Matching, merged: Merged) -> Text {
  of_disagreements(matching, merged.settled) + counts(0, matching.in_their_order().size, 0)
}

fn counts(added: Int, in_both: Int, filled: Int) -> Text {
  "Added: {added}. In both: {in_both}. Blanks filled: {filled}.\n"
}

// A real namesake looks the same as a repeat, so the user has to hear of it.
pub fn of_added_before(matching: Matching, people: [Person]) -> Text {
  people.map(person => "Already added: {label(person, matching)}\n").join("")
    + "To add someone else with the same name and parents, give their row an id."
}

pub fn of_disagreements(matching: Matching, disagreements: [Disagreement]) -> Text {
  var text = ""
  for disagreement in disagreements {
    (person, topic) = (disagreement.person, disagreement.topic)
    ours = account(:ours, person, topic, matching)
    theirs = account(:theirs, person, topic, matching)
    text.add("{subject(person, topic, matching)}: ours {ours}, theirs {theirs}")
    if disagreement.kept is some(source) { text.add("; kept {source.name}") }
    text.push('\n')
  }

  text
}

fn subject(person: Person, topic: Topic, matching: Matching) -> Text {
  "{label(person, matching)}, {if topic is :parent(side) { side.name } else { "name" }}"
}

// What one branch has recorded of the matter.
fn account(source: Source, person: Person, topic: Topic, matching: Matching) -> Text {
  match topic {
    :name => showing.name(matching.name(source, person))
    :parent(side) => {
      parent = matching.parent(source, person, side)
        else panic("an unknown parent disagrees with nobody, and fills no blank")

      label(parent, matching).text()
    }
  }
}

// People go by our name for them, if we have one, even where theirs is kept.
fn label(person: Person, matching: Matching) -> Label {
  source: Source = if spelling.is_blank(matching.name(:ours, person)) { :theirs } else { :ours }
  Label { id: matching.ids[person], name: matching.name(source, person) }
}

// Pairs each added person with the first of ours who is just like them in the merged family.
fn perhaps_twice(matching: Matching, merged: Records) -> List<(Person, Person)> {
  likenesses = parallel.filled_by(merged.labels.size, person => likeness_of(u32(person), merged))
  var first_of_ours = Map<Likeness, Person>()
  for person in 0..matching.ours.labels.size {
    if likenesses[person] is some(likeness) {
      _ = first_of_ours.get_or_insert(likeness, u32(person))
    }
  }

  matching.in_their_order()
    .filter(person => not matching.is_ours(person))
    .filter_map(added => (try first_of_ours.get(try likenesses[added]), added))
}

data Likeness { spelled: Text, parents: Parents }

// Returns none if too little is known to go by.
fn likeness_of(person: Person, merged: Records) -> Likeness? {
  (name, parents) = (merged.labels[person].name[..], merged.pedigree.parents[person])
  if spelling.is_blank(name) or parents == Parents {} { return none }
  Likeness { spelled: spelling.unspaced(name), parents }
}
