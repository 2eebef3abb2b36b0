// Where two people's ancestries meet.
import ./ancestry { Ancestry }
import ./kinship { Blood, Kinship }
import ./pedigree { Parents, Person, is_chain }

part proofs/relation

// One way in which two people are related.
pub data Line {
  kinship: Kinship,
  ancestors: List<Person>,  // one, or a father and a mother
  fork: Fork?,              // none if the ancestor is one of the two people
}

// The two children of the shared ancestors, from whom the first and the second person descend.
pub data Fork { first: Person, second: Person, blood: Blood }

// Returns the shared ancestors who are the fewest links from the two people, counting both chains.
pub fn nearest(first: Ancestry, second: Ancestry) -> List<Person> {
  // Each is an ancestor of both, and no other is nearer.
  claim every found in result {
    separation(first, second, found) is some(links) and is_least(first, second, links)
  }

  // None that's equally near is left out.
  claim every person: Person {
    if separation(first, second, person) is some(links) and is_least(first, second, links) {
      result.has(person)
    }
  }

  claim every person: Person {
    if separation(first, second, person) is not none { result.size > 0 }
  }

  candidates = first.ancestors.keys()
  least = candidates.filter_map(person => links_through(first, second, person)).min() else return []
  candidates.filter(person => links_through(first, second, person) == least)
}

// Two chains of parents, one from each person, and the ancestor at the top of both.
pub spec data Meeting { one: List<Person>, other: List<Person>, top: Person }

spec fn Meeting.joins(self, first: Ancestry, second: Ancestry) -> Bool {
  is_chain(first.family, @one, first.person, @top)
    and is_chain(second.family, @other, second.person, @top)
}

// Whether no chains in the whole family join the two in fewer links, whatever a search may find.
spec fn Meeting.is_closest(self, first: Ancestry, second: Ancestry) -> Bool {
  @joins(first, second) and every rival: Meeting {
    if rival.joins(first, second) { @one.size + @other.size <= rival.one.size + rival.other.size }
  }
}

// The ancestors that are shown are just those at the top of the closest meetings.
pub proof fn nearest_are_the_closest(first: Ancestry, second: Ancestry, person: Person) {
  claim if nearest(first, second) returns shown {
    shown.has(person)
      == any meeting: Meeting { meeting.top == person and meeting.is_closest(first, second) }
  }

  if is_nearest(first, second, person) {
    closest_is_nearest(first, second, meeting_at(first, second, person))
  }

  prove every meeting: Meeting {
    if meeting.is_closest(first, second) { is_nearest(first, second, meeting.top) }
  } by {
    closest_is_nearest(first, second, meeting)
  }
}

// Two people are told that they share no ancestor only if no chains of known parents join them.
pub proof fn relatives_are_never_strangers(first: Ancestry, second: Ancestry, meeting: Meeting) {
  require meeting.joins(first, second)
  claim if nearest(first, second) returns shown { shown.size > 0 }

  is_no_closer_than_found(first, second, meeting)
}

fn links_through(first: Ancestry, second: Ancestry, person: Person) -> Int? {
  (try first.ancestors.get(person)).distance + (try second.ancestors.get(person)).distance
}

spec fn separation(first: Ancestry, second: Ancestry, person: Person) -> Int? {
  if first.ancestors.get(person) is some(one) and second.ancestors.get(person) is some(other) {
    one.distance + other.distance
  } else {
    none
  }
}

spec fn is_least(first: Ancestry, second: Ancestry, links: Int) -> Bool {
  every person, _ in first.ancestors {
    if separation(first, second, person) is some(other) { links <= other }
  }
}

spec fn is_nearest(first: Ancestry, second: Ancestry, person: Person) -> Bool {
  separation(first, second, person) is some(links) and is_least(first, second, links)
}

// Returns every line through the nearest shared ancestors, with the direct and full ones first.
pub fn lines(first: Ancestry, second: Ancestry) -> List<Line> {
  var found = List<Line>()
  for ancestor in nearest(first, second) {
    kinship = Kinship.of(first.get(ancestor).distance, second.get(ancestor).distance)
    if ancestor == first.person or ancestor == second.person {
      found.push(Line { kinship, ancestors: [ancestor], fork: none })
    }

    for one in first.get(ancestor).children {
      for other in second.get(ancestor).children {
        ancestors = shared_parents(first.get(one).parents, second.get(other).parents)
        if ancestors[0] != ancestor { continue }  // A couple's line is added for the father.

        blood = Blood.of(first.get(one).parents, second.get(other).parents)
        found.push(Line { kinship, ancestors, fork: Fork { first: one, second: other, blood } })
      }
    }
  }

  found.sorted_by(line => line.fork is some(fork) and fork.blood != :full)
}

fn shared_parents(one: Parents, other: Parents) -> List<Person> {
  one.known().filter(parent => other.has(parent))
}
