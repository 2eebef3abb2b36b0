// Everyone's parents, as a forest of fathers and a forest of mothers.
//
// Each person is a node of both. A person's number is their node in the forest of fathers, and a
// permutation leads from there to their node in the other. Someone whose parent is unknown is a
// root. There's no node above the roots, since it would make them all relatives.
import cursor { Cursor }
import ./damage { Damage }
import ./forest { Forest }
import ./pedigree { Parents, Pedigree, Person, Side }
import ./permutation { Permutation }

pub type Links {
  pub readonly fathers: Forest,
  pub readonly mothers: Forest,
  pub readonly to_mothers: Permutation,
}

// Returns the links, and the new number of each person in the pedigree.
pub fn Links.of(pedigree: Pedigree) -> (Links, List<Person>) {
  (fathers, people) = Forest.of(pedigree.parents.map(parents => parents.father))

  var mother_of = List<Person?>.filled(people.size, none)
  for child, parents in pedigree.parents {
    mother_of[people[child]] = parents.mother.map(mother => people[mother])
  }

  (mothers, nodes) = Forest.of(mother_of)
  (Links { fathers, mothers, to_mothers: Permutation.of(nodes) }, people)
}

pub fn Links.size(self) -> u32 { @fathers.size }

pub fn Links.parents(self, person: Person) -> Parents {
  Parents {
    father: @fathers.parent(person),
    mother: @mothers.parent(@to_mothers.get(person)).map(node => @to_mothers.index_of(node)),
  }
}

// Returns which kind of parent the person is, or none if they have no children.
pub fn Links.role(self, person: Person) -> Side? {
  if @fathers.has_children(person) { return :father }
  if @mothers.has_children(@to_mothers.get(person)) { return :mother }
  none
}

pub fn Links.write(self, edit output: List<u8>) {
  @fathers.write(edit output)
  @mothers.write(edit output)
  @to_mothers.write(edit output)
}

pub fn Links.read(edit input: Cursor, size: u32) -> Links fails Damage {
  fathers = Forest.read(edit input, size)
  mothers = Forest.read(edit input, size)
  Links { fathers, mothers, to_mothers: Permutation.read(edit input, size) }
}
