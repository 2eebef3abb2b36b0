// Joins two branches' records, once it's known who is who.
import ./labels { Label }
import ./matching { Matching, Source }
import ./pedigree { Parents, Person, Side }
import ./records { Records }
import ./spelling

pub type Topic = name | parent(Side)

// `kept` is none if nothing settles it.
pub data Disagreement { person: Person, topic: Topic, kept: Source? }

// Something that we hadn't recorded of one of our people, and they had.
pub data Blank { person: Person, topic: Topic }

// At least one of them is unsettled.
pub data Unsettled { disagreements: List<Disagreement>, free_id: Text }

Unsettled is Shown {
  fn text(self) -> Text {
    unsettled = @disagreements.filter(disagreement => disagreement.kept is none)
    var text = "the two sides disagree, so nothing was merged."
    if unsettled.any(disagreement => disagreement.topic is :name) {
      text.add("\nTo settle a name, list that person in --ids: with our id if it's one person, ")
      text.add("or with a new id if it's two.")
    }

    if unsettled.any(disagreement => disagreement.topic is :parent(_)) {
      text.add("\nTo settle the parents, give --prefer ours or --prefer theirs.")
    }

    text.add("\nBut they may be two people with one id. To part them, list theirs in --ids ")
    text.add("with a free id.\nNext free id: {@free_id}")
    text
  }
}

// People are numbered as in the matching.
pub type Merged {
  pub readonly records: Records,
  pub readonly settled: List<Disagreement>,
  pub readonly filled: List<Blank>,
}

pub fn Merged.of(matching: Matching, prefer: Source?) -> Merged {
  // Nobody is lost.
  claim if succeeds { result.records.labels.map(label => label.id) == matching.ids }

  // A parent that either branch recorded is kept, or else it's listed that the other's was.
  claim if succeeds {
    every person, parents in matching.ours.pedigree.parents {
      every side: Side {
        if parents.on(side) is some(parent) { result.keeps_or_tells(person, side, parent, :theirs) }
      }
    }
  }

  claim if succeeds {
    every row in 0..matching.theirs.row_count {
      every side: Side {
        if matching.theirs.records.pedigree.parents[row].on(side) is some(parent) {
          result.keeps_or_tells(matching.people[row], side, matching.people[parent], :ours)
        }
      }
    }
  }

  // No parent is made up.
  claim if succeeds {
    every person, parents in result.records.pedigree.parents {
      every side: Side {
        if parents.on(side) is some(parent) { is_recorded(person, side, parent, matching) }
      }
    }
  }

  // Each blank of ours that's filled is listed.
  claim if succeeds {
    every person, label in matching.ours.labels {
      if spelling.is_blank(label.name) and result.records.labels[person].name != label.name {
        result.filled.has(Blank { person: u32(person), topic: :name })
      }
    }
  }

  claim if succeeds {
    every person, parents in matching.ours.pedigree.parents {
      every side: Side {
        if parents.on(side) is none
            and result.records.pedigree.parents[person].on(side) is not none {
          result.filled.has(Blank { person: u32(person), topic: :parent(side) })
        }
      }
    }
  }

  disagreements =
    matching.in_their_order().flat_map(person => disagreements_over(person, matching, prefer))

  prove every row in 0..matching.theirs.row_count {
    covers(disagreements, matching.people[row], matching, prefer)
  }

  if disagreements.any(disagreement => disagreement.kept is none) {
    fail Unsettled { disagreements, free_id: matching.next_free_id() }
  }

  preferred = prefer else :ours
  labels = List.filled_by(matching.ids.size, person => Label {
    id: matching.ids[person],
    name: kept_name(u32(person), matching, preferred),
  })

  parents = List.filled_by(matching.ids.size, person => Parents {
    father: kept_parent(u32(person), :father, matching, preferred),
    mother: kept_parent(u32(person), :mother, matching, preferred),
  })

  Merged {
    records: Records.of(labels, parents),
    settled: disagreements,
    filled: filled_blanks(matching),
  }
}

spec fn Merged.keeps_or_tells(
  self,
  person: Int,
  side: Side,
  parent: Person,
  other: Source,
) -> Bool {
  @records.pedigree.parents.get(person) is some(parents)
    and (parents.on(side) == parent or any told in @settled {
      told.person == person and told.topic == :parent(side) and told.kept == other
    })
}

spec fn is_recorded(person: Int, side: Side, parent: Person, matching: Matching) -> Bool {
  if matching.ours.pedigree.parents.get(person) is some(ours) and ours.on(side) == parent {
    return true
  }

  any row in 0..matching.theirs.row_count {
    matching.people[row] == person
      and matching.theirs.records.pedigree.parents[row].on(side) is some(theirs)
      and matching.people[theirs] == parent
  }
}

// Whether the list has a line for each of the person's parents that the branches disagree over.
spec fn covers(list: [Disagreement], person: Person, matching: Matching, prefer: Source?) -> Bool {
  every side: Side {
    if matching.parent(:ours, person, side) is some(ours)
        and matching.parent(:theirs, person, side) is some(theirs) {
      ours == theirs or list.has(Disagreement { person, topic: :parent(side), kept: prefer })
    }
  }
}

fn disagreements_over(person: Person, matching: Matching, prefer: Source?) -> List<Disagreement> {
  claim covers(result, person, matching, prefer)

  var found = List<Disagreement>()
  if names_clash(matching.name(:ours, person), matching.name(:theirs, person)) {
    // It may be two babies with one id, so --prefer isn't enough.
    kept: Source? = if matching.is_listed(person) { prefer else :ours } else { none }
    found.push(Disagreement { person, topic: :name, kept })
  }

  for side in Side.all {
    ours = matching.parent(:ours, person, side) else continue
    theirs = matching.parent(:theirs, person, side) else continue
    if ours != theirs {
      found.push(Disagreement { person, topic: :parent(side), kept: prefer })
    }
  }

  found
}

fn names_clash(ours: Str, theirs: Str) -> Bool {
  if ours == theirs or spelling.is_blank(ours) or spelling.is_blank(theirs) { return false }
  spelling.unspaced(ours) != spelling.unspaced(theirs)
}

// Whether the list has each blank of this person of ours that they can fill.
spec fn has_blanks(list: [Blank], person: Person, matching: Matching) -> Bool {
  (not spelling.is_blank(matching.name(:ours, person))
      or spelling.is_blank(matching.name(:theirs, person))
      or list.has(Blank { person, topic: :name }))
    and every side: Side {
      matching.parent(:ours, person, side) is not none
        or matching.parent(:theirs, person, side) is none
        or list.has(Blank { person, topic: :parent(side) })
    }
}

fn filled_blanks(matching: Matching) -> List<Blank> {
  claim every person: Person {
    if matching.is_ours(person) { has_blanks(result, person, matching) }
  }

  matching.in_their_order().flat_map(person => blanks_of(person, matching))
}

fn blanks_of(person: Person, matching: Matching) -> List<Blank> {
  claim if matching.is_ours(person) { has_blanks(result, person, matching) }

  if not matching.is_ours(person) { return [] }

  var found = List<Blank>()
  if spelling.is_blank(matching.name(:ours, person))
      and not spelling.is_blank(matching.name(:theirs, person)) {
    found.push(Blank { person, topic: :name })
  }

  for side in Side.all {
    if matching.parent(:ours, person, side) is none
        and matching.parent(:theirs, person, side) is not none {
      found.push(Blank { person, topic: :parent(side) })
    }
  }

  found
}

fn kept_name(person: Person, matching: Matching, preferred: Source) -> Str {
  (ours, theirs) = (matching.name(:ours, person), matching.name(:theirs, person))
  if not matching.is_ours(person) { return theirs }
  if spelling.is_blank(theirs) { return ours }
  if spelling.is_blank(ours) or preferred is :theirs { theirs } else { ours }
}

fn kept_parent(person: Person, side: Side, matching: Matching, preferred: Source) -> Person? {
  (ours, theirs) = (matching.parent(:ours, person, side), matching.parent(:theirs, person, side))
  match preferred {
    :ours => ours else theirs
    :theirs => theirs else ours
  }
}
