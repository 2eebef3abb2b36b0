test "a loop is named without the people who only descend from it" {
  expect Pedigree.of([Parents { father: 0 }]) fails :own_ancestor([0, 0])
  expect Pedigree.of([Parents { mother: 0 }]) fails :own_ancestor([0, 0])

  // Neither forest has a loop by itself.
  mixed: List<Parents> = [Parents { father: 1 }, Parents { mother: 2 }, Parents { father: 1 }]
  expect Pedigree.of(mixed) fails :own_ancestor([1, 2, 1])
}

test "nobody is both a father and a mother" {
  expect Pedigree.of([Parents {}, Parents { father: 0, mother: 0 }]) fails :father_and_mother(0)
  expect Pedigree.of([
    Parents {},
    Parents { mother: 0 },
    Parents { father: 0 },
  ]) fails :father_and_mother(0)
}

test "a long chain doesn't overflow the stack" {
  var parents = List.filled_by(100_000, child => Parents { mother: u32(child + 1) })
  parents.push(Parents {})
  expect Pedigree.of(parents).generations[0] == 100_001
}

fn can_climb(parents: [Parents], from: Person?, steps: Int) -> Bool {
  links = parents[from else return false]
  steps == 0
    or can_climb(parents, links.father, steps - 1)
    or can_climb(parents, links.mother, steps - 1)
}

test "of all families of three, just those with a loop are refused for one" {
  choices: List<Person?> = [none, 0, 1, 2]
  for code in 0..4096 {
    parents = List.filled_by(3, child => Parents {
      father: choices[(code >> (4 * child)) % 4],
      mother: choices[(code >> (4 * child + 2)) % 4],
    })

    _ = number_generations(parents) catch :own_ancestor(chain) {
      expect chain.size >= 2 and chain.first() == chain.last()
      for step in 1..chain.size { expect parents[chain[step - 1]].has(chain[step]) }
      continue
    }

    for person in u32(0)..3 { expect not can_climb(parents, person, 3) }
  }
}
