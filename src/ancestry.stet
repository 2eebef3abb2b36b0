// The search upward from one person, through both forests.
import ./links { Links }
import ./pedigree { Parents, Person, Side, is_chain }

part proofs/ancestry, proofs/chains

pub data Ancestor {
  distance: Size,  // the links in the shortest chain that leads here
  parents: Parents,
  children: List<Person> = [],  // only those that such a chain passes through
}

// A person and all of their ancestors, nearest first. The person counts as their own ancestor at
// distance 0, so that a direct line is found like any other.
pub type Ancestry {
  pub readonly person: Person,
  pub readonly ancestors: Map<Person, Ancestor>,
  pub readonly family: ProofOnly<List<Parents>>,  // everyone's parents, whether reached or not
}
  claim is_recorded(@family, @person, @ancestors) and is_linked(@person, @ancestors)
  claim every child, _ in @ancestors {
    is_followed(@ancestors, child, :father) and is_followed(@ancestors, child, :mother)
  }
  claim lists_children_once(@ancestors)

pub spec fn Ancestry.distance(self, member: Person) -> Int? { @ancestors.get(member)?.distance }

// Whether the search lists `child` among those through whom it reaches `parent` soonest.
pub spec fn Ancestry.has_link(self, child: Person, parent: Person) -> Bool {
  @ancestors.get(parent) is some(ancestor) and ancestor.children.has(child)
}

// Whether the chain leads from the person to `top`, in just as many links as the search found.
pub spec fn Ancestry.is_shortest(self, chain: [Person], top: Person) -> Bool {
  is_chain(@family, chain, @person, top) and @distance(top) == chain.size - 1
}

// Whether nobody here has one person as both of their parents.
pub spec fn Ancestry.has_distinct_parents(self) -> Bool {
  every _, ancestor in @ancestors {
    ancestor.parents.father is none or ancestor.parents.father != ancestor.parents.mother
  }
}

// Whoever a chain of parents leads to is found, and at no greater distance than that chain's.
pub proof fn no_ancestor_is_missed(ancestry: Ancestry, chain: [Person], top: Person) {
  require is_chain(ancestry.family, chain, ancestry.person, top)
  claim ancestry.distance(top) is some(distance) and distance <= chain.size - 1

  // If the chain is a shortest one, the search has kept each of its links.
  claim if ancestry.is_shortest(chain, top) {
    every step in 1..chain.size { ancestry.has_link(chain[step - 1], chain[step]) }
  }

  if chain.size > 1 {
    no_ancestor_is_missed(ancestry, chain[..chain.size - 1], chain[chain.size - 2])
  }
}

// Whoever is found is a real ancestor, since this chain of known parents leads to them.
pub spec fn Ancestry.shortest_chain(self, top: Person) -> [Person] {
  require @ancestors.has(top)
  decreases @ancestors[top].distance
  claim @is_shortest(result, top)

  if top == @person { [top] } else { @shortest_chain(@ancestors[top].children[0]) + [top] }
}

// This is a breadth-first search, which reads only the bits of the people that it reaches.
pub fn Ancestry.of(links: Links, person: Person) -> Ancestry {
  spec family = links.everyone()
  claim result.person == person and result.family == family

  var ancestors = Map<Person, Ancestor>(), queue = Deque<Person>()
  ancestors[person] = Ancestor { distance: 0, parents: links.parents(person) }
  queue.push_back(person)
  while queue.pop_front() is some(child) {
    invariant is_recorded(family, person, ancestors) and is_linked(person, ancestors)
    invariant lists_children_once(ancestors) and is_frontier(queue.items(), ancestors)
    invariant every member, _ in ancestors {
      queue.items().has(member) or is_done(ancestors, member)
    }

    for turn, side in Side.all {
      invariant is_recorded(family, person, ancestors) and is_linked(person, ancestors)
      invariant lists_children_once(ancestors) and is_frontier(queue.items(), ancestors)
      invariant is_visiting(child, turn, queue.items(), ancestors)

      spec (before, waiting) = (ancestors, queue.items())
      below = ancestors.get(child) else panic("whoever is queued was added first")
      parent = below.parents.on(side) else continue
      distance = below.distance + 1
      if edit ancestors.get(parent) is some(known) {
        if known.distance == distance { known.children.push(child) }
      } else {
        ancestors[parent] = Ancestor { distance, parents: links.parents(parent), children: [child] }
        queue.push_back(parent)
      }

      proof step_keeps_links(person, child, turn, parent, waiting, before, ancestors)
      proof step_keeps_queue(child, turn, parent, waiting, queue.items(), before, ancestors)
    }
  }

  Ancestry { person, ancestors, family: proof_only(family) }
}

// The person is at distance 0, and everyone who was reached has the parents that are on record.
spec fn is_recorded(family: [Parents], person: Person, ancestors: Map<Person, Ancestor>) -> Bool {
  ancestors.get(person)?.distance == 0
    and every member, ancestor in ancestors { family.get(member) == ancestor.parents }
}

// A known parent on this side is at most one link farther than the child, and lists them if so.
spec fn is_followed(ancestors: Map<Person, Ancestor>, child: Person, side: Side) -> Bool {
  if ancestors.get(child) is some(below) and below.parents.on(side) is some(parent) {
    ancestors.get(parent) is some(above)
      and (above.distance <= below.distance
        or (above.distance == below.distance + 1 and above.children.has(child)))
  }
}

// Only a forged file can give a child one person as both parents, and so have it listed twice.
spec fn lists_children_once(ancestors: Map<Person, Ancestor>) -> Bool {
  every _, ancestor in ancestors {
    every at, child in ancestor.children {
      every earlier in 0..at {
        if ancestor.children[earlier] == child {
          ancestors.get(child) is some(below) and below.parents.father == below.parents.mother
        }
      }
    }
  }
}

// Everyone but the person is there as the known parent of someone who's one link nearer.
spec fn is_linked(person: Person, ancestors: Map<Person, Ancestor>) -> Bool {
  every member, ancestor in ancestors {
    (member == person or ancestor.children.size > 0) and every child in ancestor.children {
      ancestors.get(child) is some(below)
        and below.distance + 1 == ancestor.distance
        and (below.parents.father == member or below.parents.mother == member)
    }
  }
}

pub fn Ancestry.get(self, member: Person) -> read Ancestor {
  @ancestors.get(member) else panic("only ancestors are looked up")
}

// Returns everyone's parents, with people numbered by their place in `ancestors`.
pub fn Ancestry.renumbered(self) -> List<Parents> {
  claim if every parents in result { parents.father is none or parents.father != parents.mother } {
    @has_distinct_parents()
  }

  var places = Map<Person, u32>()
  for place, member in @ancestors.keys() { places[member] = u32(place) }

  @ancestors.map((_, ancestor) => Parents {
    father: ancestor.parents.father.map(father => place_of(father, places)),
    mother: ancestor.parents.mother.map(mother => place_of(mother, places)),
  })
}

fn place_of(parent: Person, places: Map<Person, u32>) -> u32 {
  places.get(parent) else panic("an ancestor's parent is an ancestor")
}

// Returns a shortest chain from the person up to `top`, and then any detours of the same length.
// A detour starts and ends at people who are in earlier chains. Together they have each link of
// every shortest chain once, where a list of whole chains could double with each generation.
pub fn Ancestry.chains_to(self, top: Person) -> List<List<Person>> {
  require @ancestors.has(top)
  claim result.size > 0 and @is_shortest(result[0], top)
  claim every at in 1..result.size { @is_detour(result[at], result[..at]) }
  claim every chain: List<Person> {
    if @is_shortest(chain, top) {
      every step in 1..chain.size { shows(result, chain[step - 1], chain[step]) }
    }
  }

  var chains = List<List<Person>>(), seen = Set<Person>()
  var starts: List<List<Person>> = [[top]]
  while starts.pop() is some(start) {
    invariant @is_traced(top, chains, seen, starts)

    spec (branch, was_seen, earlier) = (start, seen, starts)
    var chain = start
    @descend(edit chain, edit seen, edit starts)
    proof descent_is_traced(self, top, chains, branch, chain, was_seen, seen, earlier, starts)
    chain.reverse()
    chains.push(chain)
  }

  prove every chain: List<Person> {
    if @is_shortest(chain, top) {
      every step in 1..chain.size { shows(chains, chain[step - 1], chain[step]) }
    }
  } by {
    chain_is_shown(self, chains, seen, chain, top)
  }

  chains
}

// Extends a chain downward to the person, or to someone who has been seen. Each other way down that
// it passes is added to `starts`.
fn Ancestry.descend(
  self,
  edit chain: List<Person>,
  edit seen: Set<Person>,
  edit starts: List<List<Person>>,
) {
  proved require @is_descent(chain)
  claim @has_descended(old chain, chain, old seen, seen, old starts, starts)
  claim every member in chain[old chain.size - 1..] { seen.has(member) }
  claim chain.last() is some(lowest) and (lowest == @person or (old seen).has(lowest))

  while chain.last() is some(lowest) and seen.add(lowest) and lowest != @person {
    invariant @has_descended(old chain, chain, old seen, seen, old starts, starts)
    invariant every at in old chain.size - 1..chain.size - 1 { seen.has(chain[at]) }
    invariant every member in seen {
      (old seen).has(member) or @is_above(member, chain[chain.size - 1])
    }

    spec (upper, earlier) = (chain, starts)
    children = @get(lowest).children
    chain.push(children[0])
    for at in reverse 1..children.size {
      invariant every start in earlier { starts.has(start) }
      invariant every later in at..children.size { starts.has([lowest, children[later]]) }
      invariant every start in starts {
        earlier.has(start) or (@is_branch(start) and start[0] == lowest)
      }

      starts.push([lowest, children[at]])
    }

    proof descent_grows(self, upper, children[0])
  }
}

// Whether the chain leaves the earlier ones and joins them again, by parents who are each one link
// farther from the person. So it's just as long as the part that it replaces.
spec fn Ancestry.is_detour(self, chain: [Person], earlier: [List<Person>]) -> Bool {
  chain.size >= 2
    and mentions(earlier, chain[0])
    and mentions(earlier, chain[chain.size - 1])
    and every step in 1..chain.size { @has_link(chain[step - 1], chain[step]) }
}

spec fn mentions(chains: [List<Person>], member: Person) -> Bool {
  any chain in chains { chain.has(member) }
}

spec fn shows(chains: [List<Person>], child: Person, parent: Person) -> Bool {
  any chain in chains { has_step(chain, child, parent) }
}

spec fn has_step(chain: [Person], from: Person, to: Person) -> Bool {
  any step in 1..chain.size { chain[step - 1] == from and chain[step] == to }
}
