// Everyone's parents, as a forest of fathers and a forest of mothers.
//
// Each person is a node of both. A person's number is their node in the forest of fathers, and a
// permutation leads from there to their node in the other. Someone whose parent is unknown is a
// root. There's no node above the roots, since it would make them all relatives.
import cursor { Cursor }
import ./damage { Damage }
import ./forest { Forest }
import ./pedigree { Parents, Pedigree, Person, Side, is_renumbering }
import ./permutation { Permutation }

pub type Links {
  pub readonly fathers: Forest,
  pub readonly mothers: Forest,
  pub readonly to_mothers: Permutation,
}
  claim @mothers.size == @fathers.size and @to_mothers.numbers().size == @fathers.size

// Everyone's parents, as a plain list. The claims about a search are made in terms of this.
pub spec fn Links.everyone(self) -> [Parents] {
  claim result.size == @fathers.size

  tied(@fathers.parents(), @mothers.parents(), @to_mothers.numbers())
}

spec fn tied(fathers: [u32?], mothers: [u32?], nodes: [u32]) -> [Parents] {
  claim result.size == fathers.size

  range_list(0, fathers.size)
    .map(person => Parents { father: fathers[person], mother: mother_in(mothers, nodes, person) })
}

spec fn mother_in(mothers: [u32?], nodes: [u32], person: Int) -> Person? {
  node = try try mothers.get(try nodes.get(person))
  u32.of(try nodes.find(node))
}

// Returns the links, and the new number of each person in the pedigree.
pub fn Links.of(pedigree: Pedigree) -> (Links, List<Person>) {
  claim is_renumbering(pedigree.parents, result.0.everyone(), result.1)

  (fathers, people) = Forest.of(pedigree.parents.map(parents => parents.father))

  var mother_of = List<Person?>.filled(people.size, none)
  for child, parents in pedigree.parents {
    invariant every mother in mother_of {
      if mother is some(known) { known < people.size }
    }

    invariant every done in 0..child {
      mother_of[people[done]] == pedigree.parents[done].mother.map(mother => people[mother])
    }

    mother_of[people[child]] = parents.mother.map(mother => people[mother])
  }

  (mothers, nodes) = Forest.of(mother_of)
  (Links { fathers, mothers, to_mothers: Permutation.of(nodes) }, people)
}

pub fn Links.size(self) -> u32 { @fathers.size }

pub fn Links.parents(self, person: Person) -> Parents {
  claim @everyone().get(person) == result

  Parents {
    father: @fathers.parent(person),
    mother: @mothers.parent(@to_mothers.get(person)).map(node => @to_mothers.index_of(node)),
  }
}

// Returns which kind of parent the person is, or none if they have no children.
pub fn Links.role(self, person: Person) -> Side? {
  if @fathers.has_children(person) { return :father }
  if @mothers.has_children(@to_mothers.get(person)) { return :mother }
  none
}

pub spec fn Links.saved(self) -> [u8] { @fathers.saved() + @mothers.saved() + @to_mothers.saved() }

pub fn Links.write(self, edit output: List<u8>) {
  claim output == old output + @saved()

  @fathers.write(edit output)
  @mothers.write(edit output)
  @to_mothers.write(edit output)
}

pub fn Links.read(edit input: Cursor, size: u32) -> Links fails Damage {
  claim if succeeds { result.size() == size }
  claim every sent: Links {
    if sent.size() == size and (old input.rest).starts_with(sent.saved()) {
      succeeds
        and result.everyone() == sent.everyone()
        and old input.rest == sent.saved() + input.rest
    }
  }

  fathers = Forest.read(edit input, size)
  mothers = Forest.read(edit input, size)
  Links { fathers, mothers, to_mothers: Permutation.read(edit input, size) }
}
