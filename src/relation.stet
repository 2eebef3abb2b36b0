// Where two people's ancestries meet.
import ./ancestry { Ancestry }
import ./kinship { Blood, Kinship }
import ./pedigree { Parents, Person }

// One way in which two people are related.
pub data Line {
  kinship: Kinship,
  ancestors: List<Person>,  // one, or a father and a mother
  fork: Fork?,              // none if the ancestor is one of the two people
}

// The two children of the shared ancestors, from whom the first and the second person descend.
pub data Fork { first: Person, second: Person, blood: Blood }

// Returns the shared ancestors who are the fewest links from the two people, counting both chains.
pub fn nearest(first: Ancestry, second: Ancestry) -> List<Person> {
  // Each is an ancestor of both, and no other is nearer.
  claim every found in result {
    separation(first, second, found) is some(links) and is_least(first, second, links)
  }

  // None that's equally near is left out.
  claim every person: Person {
    if separation(first, second, person) is some(links) and is_least(first, second, links) {
      result.has(person)
    }
  }

  candidates = first.ancestors.keys()
  least = candidates.filter_map(person => links_through(first, second, person)).min() else return []
  candidates.filter(person => links_through(first, second, person) == least)
}

fn links_through(first: Ancestry, second: Ancestry, person: Person) -> Int? {
  (try first.ancestors.get(person)).distance + (try second.ancestors.get(person)).distance
}

spec fn separation(first: Ancestry, second: Ancestry, person: Person) -> Int? {
  if first.ancestors.get(person) is some(one) and second.ancestors.get(person) is some(other) {
    one.distance + other.distance
  } else {
    none
  }
}

spec fn is_least(first: Ancestry, second: Ancestry, links: Int) -> Bool {
  every person, _ in first.ancestors {
    if separation(first, second, person) is some(other) { links <= other }
  }
}

// Returns every line through the nearest shared ancestors, with the direct and full ones first.
pub fn lines(first: Ancestry, second: Ancestry) -> List<Line> {
  var found = List<Line>()
  for ancestor in nearest(first, second) {
    kinship = Kinship.of(first.get(ancestor).distance, second.get(ancestor).distance)
    if ancestor == first.person or ancestor == second.person {
      found.push(Line { kinship, ancestors: [ancestor], fork: none })
    }

    for one in first.get(ancestor).children {
      for other in second.get(ancestor).children {
        ancestors = shared_parents(first.get(one).parents, second.get(other).parents)
        if ancestors[0] != ancestor { continue }  // A couple's line is added for the father.

        blood = Blood.of(first.get(one).parents, second.get(other).parents)
        found.push(Line { kinship, ancestors, fork: Fork { first: one, second: other, blood } })
      }
    }
  }

  found.sorted_by(line => line.fork is some(fork) and fork.blood != :full)
}

fn shared_parents(one: Parents, other: Parents) -> List<Person> {
  one.known().filter(parent => other.has(parent))
}
