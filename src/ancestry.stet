// The search upward from one person, through both forests.
import ./links { Links }
import ./pedigree { Parents, Person, Side }

pub data Ancestor {
  distance: Size,  // the links in the shortest chain that leads here
  parents: Parents,
  children: List<Person> = [],  // only those that such a chain passes through
}

// A person and all of their ancestors, nearest first. The person counts as their own ancestor at
// distance 0, so that a direct line is found like any other.
pub type Ancestry { pub readonly person: Person, pub readonly ancestors: Map<Person, Ancestor> }

// This is a breadth-first search, which reads only the bits of the people that it reaches.
pub fn Ancestry.of(links: Links, person: Person) -> Ancestry {
  claim result.person == person and is_linked(person, result.ancestors)

  var ancestors = Map<Person, Ancestor>(), queue = Deque<Person>()
  ancestors[person] = Ancestor { distance: 0, parents: links.parents(person) }
  queue.push_back(person)
  while queue.pop_front() is some(child) {
    invariant is_linked(person, ancestors)

    for side in Side.all {
      invariant is_linked(person, ancestors)

      below = ancestors.get(child) else panic("whoever is queued was added first")
      parent = below.parents.on(side) else continue
      distance = below.distance + 1
      if edit ancestors.get(parent) is some(known) {
        if known.distance == distance { known.children.push(child) }
      } else {
        ancestors[parent] = Ancestor { distance, parents: links.parents(parent), children: [child] }
        queue.push_back(parent)
      }
    }
  }

  Ancestry { person, ancestors }
}

// Everyone but the person is there as the known parent of someone who's one link nearer.
spec fn is_linked(person: Person, ancestors: Map<Person, Ancestor>) -> Bool {
  every member, ancestor in ancestors {
    (member == person or ancestor.children.size > 0) and every child in ancestor.children {
      ancestors.get(child) is some(below)
        and below.distance + 1 == ancestor.distance
        and (below.parents.father == member or below.parents.mother == member)
    }
  }
}

pub fn Ancestry.get(self, member: Person) -> read Ancestor {
  @ancestors.get(member) else panic("only ancestors are looked up")
}

// Returns everyone's parents, with people numbered by their place in `ancestors`.
pub fn Ancestry.renumbered(self) -> List<Parents> {
  var places = Map<Person, u32>()
  for place, member in @ancestors.keys() { places[member] = u32(place) }

  @ancestors.map((_, ancestor) => Parents {
    father: ancestor.parents.father.map(father => place_of(father, places)),
    mother: ancestor.parents.mother.map(mother => place_of(mother, places)),
  })
}

fn place_of(parent: Person, places: Map<Person, u32>) -> u32 {
  places.get(parent) else panic("an ancestor's parent is an ancestor")
}

// Returns a shortest chain from the person up to `top`, and then any detours of the same length.
// A detour starts and ends at people who are in earlier chains. Together they have each link of
// every shortest chain once, where a list of whole chains could double with each generation.
pub fn Ancestry.chains_to(self, top: Person) -> List<List<Person>> {
  var chains = List<List<Person>>(), seen = Set<Person>()
  var starts: List<List<Person>> = [[top]]
  while starts.pop() is some(start) {
    var chain = start
    while chain.last() is some(lowest) and seen.add(lowest) and lowest != @person {
      children = @get(lowest).children
      chain.push(children[0])
      for other in reverse children[1..] { starts.push([lowest, other]) }
    }

    chain.reverse()
    chains.push(chain)
  }

  chains
}
