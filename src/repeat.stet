// Merging the same THEIRS again has to change nobody, but a row with no id would be added again.
// The file has no history, so a repeat is known by OURS being just what that merge would have made.
import ./labels { Label }
import ./matching { Matching }
import ./numbering
import ./pedigree { Person }
import ./records { Records }

// If the merge is a repeat, returns the people of ours whom the rows with no id added before, in
// the order of those rows. `merged` has each of them a second time.
pub fn added_before(matching: Matching, merged: Records) -> List<Person>? {
  // Leaving ours as it is loses no name and no parent.
  claim if result is some(people) { only_adds_copies(people, matching.ours, merged) }

  count = matching.numbered().size
  if count == 0 or not only_adds(count, matching.ours, merged) { return none }

  earlier = try last_numbered(count, matching.ours.labels)
  for place, person in earlier {
    if not are_alike(person, u32(matching.ours.labels.size + place), merged) { return none }
  }

  if is_any_mentioned(Set.of(earlier), matching) { none } else { earlier }
}

// Whether `merged` is ours unchanged, and then one more with each of these people's name and
// parents.
spec fn only_adds_copies(people: [Person], ours: Records, merged: Records) -> Bool {
  size = ours.labels.size
  merged.labels.size == size + people.size
    and merged.labels[..size] == ours.labels
    and merged.pedigree.parents[..size] == ours.pedigree.parents
    and every place, person in people {
      person < size
        and merged.labels[size + place].name == ours.labels[person].name
        and merged.pedigree.parents[size + place] == ours.pedigree.parents[person]
    }
}

fn only_adds(count: Size, ours: Records, merged: Records) -> Bool {
  size = ours.labels.size
  merged.labels.size == size + count
    and merged.labels[..size] == ours.labels
    and merged.pedigree.parents[..size] == ours.pedigree.parents
}

// Returns those who have the highest numbers, if they're the ones that would be given out next in
// a family without them.
fn last_numbered(count: Size, labels: [Label]) -> List<Person>? {
  claim if result is some(people) {
    people.size == count and every person in people { person < labels.size }
  }

  by_number = List
    .filled_by(labels.size, person => u32(person))
    .filter(person => numbering.is_number(labels[person].id))
    .sorted_by(person => numbering.rank(labels[person].id))

  first = try Size.of(by_number.size - count)
  (others, highest) = (by_number[..first], by_number[first..])
  numbers = numbering.after(others.map(person => labels[person].id[..]), count)
  if highest.map(person => labels[person].id) == numbers { highest } else { none }
}

fn are_alike(one: Person, other: Person, records: Records) -> Bool {
  records.labels[one].name == records.labels[other].name
    and records.pedigree.parents[one] == records.pedigree.parents[other]
}

// Neither side can have named someone who had no id until that merge.
fn is_any_mentioned(people: Set<Person>, matching: Matching) -> Bool {
  matching.people.any(person => people.has(person))
    or matching.ours.pedigree.parents.any(links => links.known().any(parent => people.has(parent)))
}
