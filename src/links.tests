import ./samples

test "a couple and their child, worked by hand" {
  (links, people) =
    Links.of(Pedigree.of([Parents {}, Parents {}, Parents { father: 0, mother: 1 }]))
  expect people == [0, 2, 1]
  expect links.fathers.parentheses() == "(())()" and links.mothers.parentheses() == "()(())"
  expect links.parents(1) == Parents { father: 0, mother: 2 }
}

test "saved links give each person's parents, and no others" (seed: u32) {
  plain = samples.tangled(seed, each(0, 1, 20, 600))
  (built, people) = Links.of(Pedigree.of(plain))
  var bytes = List<u8>()
  built.write(edit bytes)
  var input = cursor.new(bytes)
  links = Links.read(edit input, built.size())
  expect input.is_at_end()

  var roles = List<Side?>.filled(plain.size, none)
  for child, parents in plain {
    for side in Side.all {
      expect links.parents(people[child]).on(side) == parents.on(side).map(parent => people[parent])
      if parents.on(side) is some(parent) { roles[parent] = side }
    }
  }

  expect people.map(person => links.role(person)) == roles
}
