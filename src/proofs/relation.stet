// Why what's nearest in the two searches is what's nearest in the family.
part of relation

spec fn meeting_at(first: Ancestry, second: Ancestry, top: Person) -> Meeting {
  require first.ancestors.has(top), second.ancestors.has(top)
  claim result.top == top
    and first.is_shortest(result.one, top)
    and second.is_shortest(result.other, top)

  Meeting { one: first.shortest_chain(top), other: second.shortest_chain(top), top }
}

proof fn is_no_closer_than_found(first: Ancestry, second: Ancestry, meeting: Meeting) {
  require meeting.joins(first, second)
  claim first.distance(meeting.top) is some(links) and links < meeting.one.size
  claim second.distance(meeting.top) is some(links) and links < meeting.other.size

  ancestry.no_ancestor_is_missed(first, meeting.one, meeting.top)
  ancestry.no_ancestor_is_missed(second, meeting.other, meeting.top)
}

proof fn closest_is_nearest(first: Ancestry, second: Ancestry, meeting: Meeting) {
  require meeting.joins(first, second)

  spec top = meeting.top
  claim meeting.is_closest(first, second)
    == (is_nearest(first, second, top)
      and first.is_shortest(meeting.one, top)
      and second.is_shortest(meeting.other, top))

  is_no_closer_than_found(first, second, meeting)
  size = meeting.one.size + meeting.other.size
  if meeting.is_closest(first, second) {
    prove every person: Person {
      if separation(first, second, person) is some(links) { size <= links + 2 }
    } by {
      prove meeting_at(first, second, person).joins(first, second)
    }
  } else {
    prove every rival: Meeting {
      if rival.joins(first, second) and is_least(first, second, size - 2) {
        size <= rival.one.size + rival.other.size
      }
    } by {
      is_no_closer_than_found(first, second, rival)
    }
  }
}

// ## The lines

// The father of two siblings, or their mother if that's all that they share.
spec fn head_of(first: Ancestry, second: Ancestry, one: Person, other: Person) -> Person {
  parents = first.family.get(one) else return 0
  if parents.father is some(father) and is_parent(second.family, other, father) {
    father
  } else {
    parents.mother else 0
  }
}

spec fn Line.head(self, first: Ancestry, second: Ancestry) -> Person {
  if @fork is some(fork) {
    head_of(first, second, fork.first, fork.second)
  } else {
    @ancestors.first() else 0
  }
}

spec fn has_fork(found: [Line], one: Person, other: Person) -> Bool {
  any line in found { line.forks_at(one, other) }
}

spec fn are_lines_of(found: [Line], first: Ancestry, second: Ancestry, head: Person) -> Bool {
  found.all_distinct(line => line.key()) and every line in found {
    line.is_true(first, second) and line.head(first, second) == head
  }
}

spec fn has_lines_of(found: [Line], first: Ancestry, second: Ancestry, head: Person) -> Bool {
  if head == first.person or head == second.person {
    return any line in found { line.fork is none and line.ancestors == [head] }
  }

  every one: Person {
    every other: Person {
      if first.has_link(one, head)
          and second.has_link(other, head)
          and head_of(first, second, one, other) == head {
        has_fork(found, one, other)
      }
    }
  }
}

// The pairs of children are tried a row at a time.
spec fn has_pairs_before(
  found: [Line],
  first: Ancestry,
  second: Ancestry,
  head: Person,
  ones: [Person],
  others: [Person],
  row: Int,
  column: Int,
) -> Bool {
  every one_at, one in ones {
    every other_at, other in others {
      was_tried = one_at < row or (one_at == row and other_at < column)
      has_fork(found, one, other) == (was_tried and head_of(first, second, one, other) == head)
    }
  }
}

proof fn pair_is_added(
  before: [Line],
  after: [Line],
  first: Ancestry,
  second: Ancestry,
  head: Person,
  ones: [Person],
  others: [Person],
  row: Int,
  column: Int,
) {
  require 0 <= row < ones.size, 0 <= column < others.size
  require ones.all_distinct(one => one), others.all_distinct(other => other)
  require has_pairs_before(before, first, second, head, ones, others, row, column)
  require before.all_distinct(line => line.key())
  require if head_of(first, second, ones[row], others[column]) == head {
    after.last() is some(line)
      and after == before + [line]
      and line.forks_at(ones[row], others[column])
  } else {
    after == before
  }

  claim has_pairs_before(after, first, second, head, ones, others, row, column + 1)
  claim after.all_distinct(line => line.key())
}

proof fn lines_are_kept(
  before: [Line],
  after: [Line],
  first: Ancestry,
  second: Ancestry,
  head: Person,
) {
  require every line in before { after.has(line) }
  claim if has_lines_of(before, first, second, head) { has_lines_of(after, first, second, head) }
}

// If two siblings share another parent, that one is no farther, and can't be nearer.
proof fn spouse_is_as_near(
  first: Ancestry,
  second: Ancestry,
  one: Person,
  other: Person,
  ancestor: Person,
  spouse: Person,
) {
  require is_top(first, second, one, other, ancestor)
  require is_parent(first.family, one, spouse), is_parent(second.family, other, spouse)
  claim is_top(first, second, one, other, spouse) and one != other
  claim first.distance(spouse) == first.distance(ancestor)
    and second.distance(spouse) == second.distance(ancestor)

  prove first.ancestors.has(one) and second.ancestors.has(other)
}

// A mother who heads no line for two of her children is on their father's.
proof fn mothers_are_explained(found: [Line], first: Ancestry, second: Ancestry, ancestor: Person) {
  require is_nearest(first, second, ancestor), every line in found { line.is_true(first, second) }
  require every head: Person {
    if is_nearest(first, second, head) { has_lines_of(found, first, second, head) }
  }

  claim explain_all(found, first, second, ancestor)

  prove has_lines_of(found, first, second, ancestor)
  prove every one: Person {
    every other: Person {
      if is_top(first, second, one, other, ancestor) { has_fork(found, one, other) }
    }
  } by {
    head = head_of(first, second, one, other)
    spouse_is_as_near(first, second, one, other, ancestor, head)
  }
}
