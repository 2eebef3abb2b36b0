// Where two people's ancestries meet.
import ./ancestry { Ancestry }
import ./kinship { Blood, Kinship, means }
import ./pedigree { Parents, Person, is_chain, is_parent }

part meetings, proofs/relation

// One way in which two people are related.
pub data Line {
  kinship: Kinship,
  ancestors: List<Person>,  // one, or a father and a mother
  fork: Fork?,              // none if the ancestor is one of the two people
}

// The two children of the shared ancestors, from whom the first and the second person descend.
pub data Fork { first: Person, second: Person, blood: Blood }

// Returns the shared ancestors who are the fewest links from the two people, counting both chains.
pub fn nearest(first: Ancestry, second: Ancestry) -> List<Person> {
  // Each is an ancestor of both, and no other is nearer.
  claim every found in result {
    separation(first, second, found) is some(links) and is_least(first, second, links)
  }

  // None that's equally near is left out.
  claim every person: Person {
    if separation(first, second, person) is some(links) and is_least(first, second, links) {
      result.has(person)
    }
  }

  claim every person: Person {
    if separation(first, second, person) is not none { result.size > 0 }
  }

  claim result.all_distinct(person => person)

  candidates = first.ancestors.keys()
  least = candidates.filter_map(person => links_through(first, second, person)).min() else return []
  candidates.filter(person => links_through(first, second, person) == least)
}

fn links_through(first: Ancestry, second: Ancestry, person: Person) -> Int? {
  (try first.ancestors.get(person)).distance + (try second.ancestors.get(person)).distance
}

spec fn separation(first: Ancestry, second: Ancestry, person: Person) -> Int? {
  if first.ancestors.get(person) is some(one) and second.ancestors.get(person) is some(other) {
    one.distance + other.distance
  } else {
    none
  }
}

spec fn is_least(first: Ancestry, second: Ancestry, links: Int) -> Bool {
  every person, _ in first.ancestors {
    if separation(first, second, person) is some(other) { links <= other }
  }
}

spec fn is_nearest(first: Ancestry, second: Ancestry, person: Person) -> Bool {
  separation(first, second, person) is some(links) and is_least(first, second, links)
}

// Returns every line through the nearest shared ancestors, with the direct and full ones first.
pub fn lines(first: Ancestry, second: Ancestry) -> List<Line> {
  proved require are_comparable(first, second)
  claim every line in result { line.is_true(first, second) }
  claim every person: Person {
    if is_nearest(first, second, person) { explain_all(result, first, second, person) }
  }

  // None is repeated, which would make plain cousins "double" ones.
  claim result.all_distinct(line => line.key())

  var found = List<Line>()
  ancestors = nearest(first, second)
  for done, ancestor in ancestors {
    invariant every line in found {
      line.is_true(first, second) and ancestors[..done].has(line.head(first, second))
    }

    invariant every person in ancestors[..done] { has_lines_of(found, first, second, person) }
    invariant found.all_distinct(line => line.key())

    found.append(lines_of(first, second, ancestor))
  }

  spec unsorted = found
  sorted = found.sorted_by(line => line.fork is some(fork) and fork.blood != :full)
  prove every person in ancestors { has_lines_of(sorted, first, second, person) } by {
    lines_are_kept(unsorted, sorted, first, second, person)
  }

  prove every person: Person {
    if is_nearest(first, second, person) { explain_all(sorted, first, second, person) }
  } by {
    mothers_are_explained(sorted, first, second, person)
  }

  sorted
}

// Returns the direct line from one of the two to the other, if there is one and `lines` leaves it
// out.
pub fn farther_descent(first: Ancestry, second: Ancestry) -> Line? {
  claim if result is some(line) {
    line.ancestors is [top]
      and line.fork is none
      and (top == first.person or top == second.person)
      and is_named(line.kinship, first, second, top)
      and not is_nearest(first, second, top)
  }

  top = if second.ancestors.has(first.person) { first.person } else { second.person }
  if not first.ancestors.has(top) or nearest(first, second).has(top) { return none }
  kinship = Kinship.of(first.get(top).distance, second.get(top).distance)
  Line { kinship, ancestors: [top], fork: none }
}

// Returns the lines that this ancestor heads. A couple's line is headed by the father.
fn lines_of(first: Ancestry, second: Ancestry, ancestor: Person) -> List<Line> {
  proved require are_comparable(first, second) and is_nearest(first, second, ancestor)
  claim are_lines_of(result, first, second, ancestor)
    and has_lines_of(result, first, second, ancestor)

  kinship = Kinship.of(first.get(ancestor).distance, second.get(ancestor).distance)
  if ancestor == first.person or ancestor == second.person {
    return [Line { kinship, ancestors: [ancestor], fork: none }]
  }

  var found = List<Line>()
  ones = first.get(ancestor).children
  others = second.get(ancestor).children
  prove ones.all_distinct(one => one) and others.all_distinct(other => other)
  for row, one in ones {
    invariant are_lines_of(found, first, second, ancestor)
    invariant has_pairs_before(found, first, second, ancestor, ones, others, row, 0)

    for column, other in others {
      invariant are_lines_of(found, first, second, ancestor)
      invariant has_pairs_before(found, first, second, ancestor, ones, others, row, column)

      spec earlier = found
      line = side_line(first, second, one, other, kinship, proof_only(ancestor))
      if line.ancestors[0] == ancestor { found.push(line) }
      proof pair_is_added(earlier, found, first, second, ancestor, ones, others, row, column)
    }
  }

  found
}

// Returns the line through two children of a nearest ancestor.
fn side_line(
  first: Ancestry,
  second: Ancestry,
  one: Person,
  other: Person,
  kinship: Kinship,
  ancestor: ProofOnly<Person>,
) -> Line {
  proved require first.family == second.family and is_top(first, second, one, other, ancestor)
  proved require is_named(kinship, first, second, ancestor)
  claim result.is_true(first, second) and result.forks_at(one, other)
  claim result.ancestors[0] == result.head(first, second)

  ancestors = shared_parents(first.get(one).parents, second.get(other).parents)
  blood = Blood.of(first.get(one).parents, second.get(other).parents)
  prove every spouse in ancestors {
    is_top(first, second, one, other, spouse) and is_named(kinship, first, second, spouse)
  } by {
    spouse_is_as_near(first, second, one, other, ancestor, spouse)
  }

  proof spouse_is_as_near(first, second, one, other, ancestor, ancestor)
  Line { kinship, ancestors, fork: Fork { first: one, second: other, blood } }
}

fn shared_parents(one: Parents, other: Parents) -> List<Person> {
  claim every person: Person {
    result.has(person) == (one.has(person) and other.has(person))
  }

  claim if result.size > 0 {
    result[0]
      == if one.father is some(father) and other.has(father) { one.father } else { one.mother }
  }

  one.known().filter(parent => other.has(parent))
}

// Both searches are of one family, and passed the check for a forged file.
spec fn are_comparable(first: Ancestry, second: Ancestry) -> Bool {
  first.family == second.family and first.has_distinct_parents() and second.has_distinct_parents()
}

// Whether all that the line says is so.
spec fn Line.is_true(self, first: Ancestry, second: Ancestry) -> Bool {
  @ancestors.size > 0
    and (every ancestor in @ancestors {
      is_nearest(first, second, ancestor) and is_named(@kinship, first, second, ancestor)
    })
    and if @fork is some(fork) {
      fork.is_below(@ancestors, first, second)
    } else {
      @ancestors == [first.person] or @ancestors == [second.person]
    }
}

// Whether these are two siblings on shortest chains, whose shared parents are just the ancestors.
spec fn Fork.is_below(self, ancestors: [Person], first: Ancestry, second: Ancestry) -> Bool {
  @first != @second
    and first.family.get(@first) is some(one)
    and second.family.get(@second) is some(other)
    and @blood == Blood.of(one, other)
    and (every ancestor in ancestors { is_top(first, second, @first, @second, ancestor) })
    and every person: Person {
      ancestors.has(person)
        == (is_parent(first.family, @first, person) and is_parent(second.family, @second, person))
    }
}

spec fn is_named(kinship: Kinship, first: Ancestry, second: Ancestry, ancestor: Person) -> Bool {
  first.distance(ancestor) is some(up)
    and second.distance(ancestor) is some(down)
    and means(kinship, up, down)
}

// Whether this is a nearest ancestor, whom shortest chains reach through `one` and `other`.
spec fn is_top(
  first: Ancestry,
  second: Ancestry,
  one: Person,
  other: Person,
  ancestor: Person,
) -> Bool {
  is_nearest(first, second, ancestor)
    and first.has_link(one, ancestor)
    and second.has_link(other, ancestor)
}

// Whether there's a line for each way in which this ancestor joins the two people.
spec fn explain_all(found: [Line], first: Ancestry, second: Ancestry, ancestor: Person) -> Bool {
  if ancestor == first.person or ancestor == second.person {
    return any line in found { line.fork is none and line.ancestors == [ancestor] }
  }

  every one: Person {
    every other: Person {
      if is_top(first, second, one, other, ancestor) {
        any line in found { line.forks_at(one, other) and line.ancestors.has(ancestor) }
      }
    }
  }
}

spec fn Line.forks_at(self, one: Person, other: Person) -> Bool {
  @fork is some(fork) and fork.first == one and fork.second == other
}

// A line is told from the others by its pair of siblings, or by its ancestor if it's direct.
spec fn Line.key(self) -> (Person?, Person?) {
  if @fork is some(fork) {
    (some(fork.first), some(fork.second))
  } else {
    (@ancestors.first(), none)
  }
}
