// Why what's nearest in the two searches is what's nearest in the family.
part of relation

spec fn meeting_at(first: Ancestry, second: Ancestry, top: Person) -> Meeting {
  require first.ancestors.has(top), second.ancestors.has(top)
  claim result.top == top
    and first.is_shortest(result.one, top)
    and second.is_shortest(result.other, top)

  Meeting { one: first.shortest_chain(top), other: second.shortest_chain(top), top }
}

proof fn is_no_closer_than_found(first: Ancestry, second: Ancestry, meeting: Meeting) {
  require meeting.joins(first, second)
  claim first.distance(meeting.top) is some(links) and links < meeting.one.size
  claim second.distance(meeting.top) is some(links) and links < meeting.other.size

  ancestry.no_ancestor_is_missed(first, meeting.one, meeting.top)
  ancestry.no_ancestor_is_missed(second, meeting.other, meeting.top)
}

proof fn closest_is_nearest(first: Ancestry, second: Ancestry, meeting: Meeting) {
  require meeting.joins(first, second)

  spec top = meeting.top
  claim meeting.is_closest(first, second)
    == (is_nearest(first, second, top)
      and first.is_shortest(meeting.one, top)
      and second.is_shortest(meeting.other, top))

  is_no_closer_than_found(first, second, meeting)
  size = meeting.one.size + meeting.other.size
  if meeting.is_closest(first, second) {
    prove every person: Person {
      if separation(first, second, person) is some(links) { size <= links + 2 }
    } by {
      prove meeting_at(first, second, person).joins(first, second)
    }
  } else {
    prove every rival: Meeting {
      if rival.joins(first, second) and is_least(first, second, size - 2) {
        size <= rival.one.size + rival.other.size
      }
    } by {
      is_no_closer_than_found(first, second, rival)
    }
  }
}
