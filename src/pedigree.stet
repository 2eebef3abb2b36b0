// Who is whose parent, as a plain list, and the checks that such a list has to pass.
import ./permutation { is_one_to_one }

// People are numbered from 0.
pub type Person = u32

pub type Side = father | mother

// An unknown parent is none. No Person stands for one, so two people can't have one in common.
pub data Parents { father: Person? = none, mother: Person? = none }

pub fn Parents.on(self, side: Side) -> Person? {
  match side {
    :father => @father
    :mother => @mother
  }
}

// The father comes first.
pub fn Parents.known(self) -> List<Person> { Side.all.filter_map(side => @on(side)) }

pub fn Parents.has(self, person: Person) -> Bool { @father == person or @mother == person }

// Whether `parent` is recorded as the child's father or mother. An unknown parent is nobody.
pub spec fn is_parent(parents: [Parents], child: Person, parent: Person) -> Bool {
  child < parents.size and (parents[child].father == parent or parents[child].mother == parent)
}

// Whether the chain leads up from `bottom` to `top`, by a recorded parent at each step.
pub spec fn is_chain(parents: [Parents], chain: [Person], bottom: Person, top: Person) -> Bool {
  chain.size > 0
    and chain[0] == bottom
    and chain[chain.size - 1] == top
    and every step in 1..chain.size { is_parent(parents, chain[step - 1], chain[step]) }
}

// Whether `after` records the same family as `before`, with each person `p` now numbered
// `people[p]`. A parent who was unknown still is.
pub spec fn is_renumbering(before: [Parents], after: [Parents], people: [Person]) -> Bool {
  people.size == before.size
    and after.size == before.size
    and is_one_to_one(people)
    and every child, parents in before {
      is_renumbered(parents.father, after[people[child]].father, people)
        and is_renumbered(parents.mother, after[people[child]].mother, people)
    }
}

spec fn is_renumbered(before: Person?, after: Person?, people: [Person]) -> Bool {
  if before is some(known) { known < people.size and after == people[known] } else { after is none }
}

pub type Flaw =
  | own_ancestor(List<Person>)  // A chain of parents that ends with the person it starts with.
  | father_and_mother(Person)

spec fn has_flaw(parents: [Parents], flaw: Flaw) -> Bool {
  match flaw {
    :own_ancestor(chain) => chain.size >= 2 and is_chain(parents, chain, chain[0], chain[0])
    :father_and_mother(person) => is_father_and_mother(parents, person)
  }
}

spec fn is_father_and_mother(parents: [Parents], person: Person) -> Bool {
  (any links in parents { links.father == person })
    and any links in parents { links.mother == person }
}

// `parents` is indexed by Person. `generations` is the evidence that it has no loop.
pub type Pedigree { pub readonly parents: List<Parents>, generations: List<u32> }
  claim @generations.size == @parents.size
  claim every child, links in @parents { is_after(links, @generations[child], @generations) }
  claim every person: Person { not is_father_and_mother(@parents, person) }
  claim every links in @parents { links.father is none or links.father != links.mother }

// Every parent has to be in the list.
pub fn Pedigree.of(take parents: List<Parents>) -> Pedigree fails Flaw {
  claim if succeeds { result.parents == old parents }

  // Records are refused only for a flaw that they really have, so those that have none never are.
  claim if fails flaw { has_flaw(old parents, flaw) }

  generations = number_generations(parents)
  if father_and_mother(parents) is some(person) { fail :father_and_mother(person) }
  Pedigree { parents, generations }
}

fn father_and_mother(parents: [Parents]) -> Person? {
  claim if result is some(person) { is_father_and_mother(parents, person) }
  claim if result is none {
    every person: Person { not is_father_and_mother(parents, person) }
  }

  var is_father = List.filled(parents.size, false)
  for child, links in parents {
    invariant every person, is_marked in is_father {
      is_marked == any earlier in 0..child { parents[earlier].father == person }
    }

    if links.father is some(father) { is_father[father] = true }
  }

  parents.first_where(links => links.mother is some(mother) and is_father[mother])?.mother
}

// Puts each person one generation after the later of their parents, counting from 1. It keeps its
// own stack, since a chain of parents can be as long as the family is large.
fn number_generations(parents: [Parents]) -> List<u32> fails Flaw {
  claim if succeeds { result.size == parents.size }
  claim if succeeds {
    every child, links in parents { is_after(links, result[child], result) }
  }

  claim if fails flaw { has_flaw(parents, flaw) }

  var generations = List.filled(parents.size, u32(0))  // 0 is for someone who has no number yet.
  var was_entered = List.filled(parents.size, false)
  for start in 0..parents.size {
    invariant every person in 0..start { generations[person] > 0 }

    if generations[start] > 0 { continue }
    var path: List<Person> = [u32(start)]
    was_entered[start] = true
    while path.last() is some(child) {
      // A number is given just once, and only after both parents have theirs.
      invariant is_sound_so_far(parents, generations)
      invariant generations[start] > 0 or (path.size > 0 and path[0] == start)
      invariant every step in 1..path.size { is_parent(parents, path[step - 1], path[step]) }

      links = parents[child]
      pending = unnumbered(links.father, generations) else unnumbered(links.mother, generations)
      if pending is some(parent) {
        if was_entered[parent] { fail :own_ancestor(loop_through(parent, path)) }
        was_entered[parent] = true
        path.push(parent)
      } else {
        latest = max(number(links.father, generations), number(links.mother, generations))
        generations[child] = latest + 1
        path.pop()
      }
    }
  }

  generations
}

fn loop_through(person: Person, path: [Person]) -> List<Person> {
  start = path.find(person) else panic("whoever was entered and has no number is on the path")
  path[start..] + [person]
}

fn unnumbered(parent: Person?, generations: [u32]) -> Person? {
  if generations[try parent] == 0 { parent } else { none }
}

fn number(parent: Person?, generations: [u32]) -> u32 {
  if parent is some(known) { generations[known] } else { 0 }
}

// Whether a generation is later than that of each known parent.
spec fn is_after(links: Parents, generation: Int, generations: [u32]) -> Bool {
  (if links.father is some(father) {
    father < generations.size and 0 < generations[father] < generation
  })
    and (if links.mother is some(mother) {
      mother < generations.size and 0 < generations[mother] < generation
    })
}

spec fn is_sound_so_far(parents: [Parents], generations: [u32]) -> Bool {
  generations.size == parents.size and every child, links in parents {
    generations[child] == 0 or is_after(links, generations[child], generations)
  }
}

// No chain of fathers and mothers comes back to the person it starts with.
pub proof fn nobody_is_their_own_ancestor(pedigree: Pedigree, chain: [Person]) {
  require chain.size >= 2, is_chain(pedigree.parents, chain, chain[0], chain[chain.size - 1])

  claim pedigree.generations[chain[chain.size - 1]] < pedigree.generations[chain[0]]
  claim chain[chain.size - 1] != chain[0]

  if chain.size > 2 {
    nobody_is_their_own_ancestor(pedigree, chain[..chain.size - 1])
  }
}
