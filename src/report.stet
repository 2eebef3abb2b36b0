// Puts a merge into words.
import printf
import ./labels { Label }
import ./matching { Matching, Source }
import ./merge { Disagreement, Merged }
import ./pedigree { Person, Side }
import ./spelling

pub fn of_merge(matching: Matching, merged: Merged) -> Text {
  var text = of_disagreements(matching, merged.settled)
  in_both = matching.in_their_order().filter(person => matching.is_ours(person))
  added = matching.in_their_order().size - in_both.size
  filled = in_both.sum(person => blanks_filled(person, matching))
  text.add("Added: {added}. In both: {in_both.size}. Blanks filled: {filled}.\n")
  text
}

pub fn of_disagreements(matching: Matching, disagreements: [Disagreement]) -> Text {
  var text = ""
  for disagreement in disagreements {
    topic = if disagreement.topic is :parent(side) { side.name } else { "name" }
    ours = account(:ours, disagreement, matching)
    theirs = account(:theirs, disagreement, matching)
    text.add("{label(disagreement.person, matching)}, {topic}: ours {ours}, theirs {theirs}")
    if disagreement.kept is some(source) { text.add("; kept {source.name}") }
    text.push('\n')
  }

  text
}

// What one branch has recorded of the matter.
fn account(source: Source, disagreement: Disagreement, matching: Matching) -> Text {
  match disagreement.topic {
    :name => {
      name = matching.name(source, disagreement.person)
      printf.replace_control_chars(spelling.without_direction_marks(name))
    }
    :parent(side) => {
      parent = matching.parent(source, disagreement.person, side)
        else panic("an unknown parent disagrees with nobody")

      label(parent, matching).text()
    }
  }
}

// People go by our name for them, if we have one, even where theirs is kept.
fn label(person: Person, matching: Matching) -> Label {
  source: Source = if spelling.is_blank(matching.name(:ours, person)) { :theirs } else { :ours }
  Label { id: matching.ids[person], name: matching.name(source, person) }
}

fn blanks_filled(person: Person, matching: Matching) -> Int {
  is_name_filled = spelling.is_blank(matching.name(:ours, person))
    and not spelling.is_blank(matching.name(:theirs, person))

  Int(is_name_filled) + Side.all.count(side => {
    matching.parent(:ours, person, side) is none
      and matching.parent(:theirs, person, side) is not none
  })
}
