import ./samples

fn lines_between(plain: [Parents], first: Person, second: Person) -> List<Line> {
  (links, _) = samples.linked(plain)
  lines(Ancestry.of(links, first), Ancestry.of(links, second))
}

test "two people whose parents are all unknown aren't related" {
  expect lines_between([Parents {}, Parents {}], 0, 1).is_empty()
}

// A shared ancestor, and the child of theirs on each person's side unless it's a direct line.
type Top { ancestor: Person, first: Person?, second: Person?, kinship: Kinship }

test "every pair in a tangled family has just the lines that the model finds" (seed: u32) {
  (links, parents) = samples.linked(samples.tangled(seed, 12))
  ancestries = List.filled_by(parents.size, person => Ancestry.of(links, u32(person)))
  for first in ancestries {
    for second in ancestries {
      var expected = List<Top>()
      for (one, other) in samples.closest_meetings(parents, first.person, second.person) {
        is_direct = one.size == 1 or other.size == 1
        expected.push_unique(Top {
          ancestor: one[one.size - 1],
          first: if is_direct { none } else { one[one.size - 2] },
          second: if is_direct { none } else { other[other.size - 2] },
          kinship: Kinship.of(one.size - 1, other.size - 1),
        })
      }

      found = lines(first, second).flat_map(line => line.ancestors.map(ancestor => {
        Top { ancestor, first: line.fork?.first, second: line.fork?.second, kinship: line.kinship }
      }))

      expect found.size == expected.size and expected.all(top => found.has(top))
    }
  }
}
