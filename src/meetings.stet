// What's proved of an answer, in terms of every chain of parents in the family.
part of relation

// Two chains of parents, one from each person, and the ancestor at the top of both.
pub spec data Meeting { one: List<Person>, other: List<Person>, top: Person }

spec fn Meeting.joins(self, first: Ancestry, second: Ancestry) -> Bool {
  is_chain(first.family, @one, first.person, @top)
    and is_chain(second.family, @other, second.person, @top)
}

// Whether no chains in the whole family join the two in fewer links, whatever a search may find.
spec fn Meeting.is_closest(self, first: Ancestry, second: Ancestry) -> Bool {
  @joins(first, second) and every rival: Meeting {
    if rival.joins(first, second) { @one.size + @other.size <= rival.one.size + rival.other.size }
  }
}

// The ancestors that are shown are just those at the top of the closest meetings.
pub proof fn nearest_are_the_closest(first: Ancestry, second: Ancestry, person: Person) {
  claim if nearest(first, second) returns shown {
    shown.has(person)
      == any meeting: Meeting { meeting.top == person and meeting.is_closest(first, second) }
  }

  if is_nearest(first, second, person) {
    closest_is_nearest(first, second, meeting_at(first, second, person))
  }

  prove every meeting: Meeting {
    if meeting.is_closest(first, second) { is_nearest(first, second, meeting.top) }
  }
}

// Two people are told that they share no ancestor only if no chains of known parents join them.
pub proof fn relatives_are_never_strangers(first: Ancestry, second: Ancestry, meeting: Meeting) {
  require meeting.joins(first, second)
  claim if nearest(first, second) returns shown { shown.size > 0 }

  is_no_closer_than_found(first, second, meeting)
}

// The cousinship that's told is the one that the line's two chains show. Each chain is shown with
// one more link, from a sibling to the shared ancestors, unless the line is direct.
pub proof fn kinship_is_what_the_chains_show(first: Ancestry, second: Ancestry, line: Line) {
  require line.is_true(first, second)
  claim if line.fork is some(fork)
      and first.chains_to(fork.first) returns ones
      and second.chains_to(fork.second) returns others {
    means(line.kinship, ones[0].size, others[0].size) and every top in line.ancestors {
      Meeting { one: ones[0] + [top], other: others[0] + [top], top }.is_closest(first, second)
    }
  }

  claim if line.ancestors == [first.person] and second.chains_to(first.person) returns chains {
    means(line.kinship, 0, chains[0].size - 1)
  }

  claim if line.ancestors == [second.person] and first.chains_to(second.person) returns chains {
    means(line.kinship, chains[0].size - 1, 0)
  }

  prove is_nearest(first, second, line.ancestors[0])
  prove every meeting: Meeting {
    if is_nearest(first, second, meeting.top)
        and first.is_shortest(meeting.one, meeting.top)
        and second.is_shortest(meeting.other, meeting.top) {
      meeting.is_closest(first, second)
    }
  } by {
    closest_is_nearest(first, second, meeting)
  }
}

// However two people are most closely joined, a line goes that way.
pub proof fn no_close_line_is_left_out(first: Ancestry, second: Ancestry, meeting: Meeting) {
  require are_comparable(first, second), meeting.is_closest(first, second)
  claim if lines(first, second) returns shown {
    any line in shown {
      line.ancestors.has(meeting.top)
        and if meeting.one.size > 1 and meeting.other.size > 1 {
          line.forks_at(meeting.one[meeting.one.size - 2], meeting.other[meeting.other.size - 2])
        }
    }
  }

  closest_is_nearest(first, second, meeting)
  ancestry.no_ancestor_is_missed(first, meeting.one, meeting.top)
  ancestry.no_ancestor_is_missed(second, meeting.other, meeting.top)
  if meeting.one.size > 1 and meeting.other.size > 1 {
    prove is_top(
      first,
      second,
      meeting.one[meeting.one.size - 2],
      meeting.other[meeting.other.size - 2],
      meeting.top,
    )
  }
}

// If either of the two descends from the other, there's a direct line, however near it is.
pub proof fn no_descent_is_hidden(first: Ancestry, second: Ancestry, chain: [Person]) {
  require are_comparable(first, second)
  require is_chain(first.family, chain, first.person, second.person)
    or is_chain(second.family, chain, second.person, first.person)

  claim if lines(first, second) returns shown and farther_descent(first, second) returns also {
    also is not none or any line in shown { line.fork is none }
  }

  if is_chain(first.family, chain, first.person, second.person) {
    ancestry.no_ancestor_is_missed(first, chain, second.person)
  } else {
    ancestry.no_ancestor_is_missed(second, chain, first.person)
  }
}
