// Why `chains_to` shows every shortest chain, and nothing else.
part of ancestry

spec fn Ancestry.is_above(self, upper: Person, lower: Person) -> Bool {
  distance_in(@ancestors, upper) > distance_in(@ancestors, lower)
}

// A part of a shortest chain, from the top down.
spec fn Ancestry.is_descent(self, chain: [Person]) -> Bool {
  chain.size > 0
    and @ancestors.has(chain[chain.size - 1])
    and every step in 1..chain.size { @has_link(chain[step], chain[step - 1]) }
}

spec fn Ancestry.is_branch(self, start: [Person]) -> Bool {
  start.size == 2 and @has_link(start[1], start[0])
}

// What `descend` has done so far. Each link down from someone who's newly seen is in the chain, or
// is waiting in `starts`.
spec fn Ancestry.has_descended(
  self,
  start: [Person],
  chain: [Person],
  was_seen: Set<Person>,
  seen: Set<Person>,
  earlier: [List<Person>],
  starts: [List<Person>],
) -> Bool {
  @is_descent(chain)
    and start.is_prefix_of(chain)
    and (every member in was_seen { seen.has(member) })
    and (every branch in earlier { starts.has(branch) })
    and (every branch in starts {
      earlier.has(branch) or (@is_branch(branch) and seen.has(branch[0]))
    })
    and every member in seen {
      was_seen.has(member)
        or (chain.has(member) and every child: Person {
          if @has_link(child, member) {
            has_step(chain, member, child) or starts.has([member, child])
          }
        })
    }
}

proof fn descent_grows(ancestry: Ancestry, chain: [Person], child: Person) {
  require ancestry.is_descent(chain), ancestry.has_link(child, chain[chain.size - 1])
  claim ancestry.is_descent(chain + [child]) and ancestry.is_above(chain[chain.size - 1], child)
  claim has_step(chain + [child], chain[chain.size - 1], child)
  claim every from: Person {
    every to: Person {
      if has_step(chain, from, to) { has_step(chain + [child], from, to) }
    }
  }
}

// Each link down from someone who has been seen is in a chain, or is waiting in `starts`.
spec fn Ancestry.is_covered(
  self,
  chains: [List<Person>],
  seen: Set<Person>,
  starts: [List<Person>],
) -> Bool {
  (every chain in chains {
    every member in chain { seen.has(member) }
  })
    and every member in seen {
      mentions(chains, member) and every child: Person {
        if @has_link(child, member) { shows(chains, child, member) or starts.has([member, child]) }
      }
    }
}

spec fn Ancestry.is_traced(
  self,
  top: Person,
  chains: [List<Person>],
  seen: Set<Person>,
  starts: [List<Person>],
) -> Bool {
  if chains.size == 0 {
    return starts.size == 1 and starts[0] == [top] and seen.size == 0
  }

  @is_shortest(chains[0], top)
    and seen.has(top)
    and seen.has(@person)
    and @is_covered(chains, seen, starts)
    and (every at in 1..chains.size { @is_detour(chains[at], chains[..at]) })
    and every branch in starts { @is_branch(branch) and seen.has(branch[0]) }
}

spec fn is_reverse(upward: [Person], downward: [Person]) -> Bool {
  every upper: Person {
    upward.has(upper) == downward.has(upper) and every lower: Person {
      if has_step(downward, upper, lower) { has_step(upward, lower, upper) }
    }
  }
}

proof fn descent_reverses(ancestry: Ancestry, chain: [Person]) {
  require ancestry.is_descent(chain)

  spec upward = chain.reversed()
  claim every step in 1..upward.size { ancestry.has_link(upward[step - 1], upward[step]) }
  claim is_reverse(upward, chain)
}

proof fn descent_counts_links(ancestry: Ancestry, chain: [Person], step: Int) {
  require ancestry.is_descent(chain), 0 <= step < chain.size
  claim distance_in(ancestry.ancestors, chain[0])
    == distance_in(ancestry.ancestors, chain[step]) + step

  if step > 0 { descent_counts_links(ancestry, chain, step - 1) }
}

proof fn one_more_chain(
  chains: [List<Person>],
  chain: List<Person>,
  child: Person,
  parent: Person,
) {
  claim mentions(chains + [chain], parent) == (mentions(chains, parent) or chain.has(parent))
  claim shows(chains + [chain], child, parent)
    == (shows(chains, child, parent) or has_step(chain, child, parent))
}

proof fn descent_is_traced(
  ancestry: Ancestry,
  top: Person,
  chains: [List<Person>],
  start: List<Person>,
  chain: List<Person>,
  was_seen: Set<Person>,
  seen: Set<Person>,
  earlier: [List<Person>],
  starts: [List<Person>],
) {
  require ancestry.ancestors.has(top), ancestry.is_traced(top, chains, was_seen, earlier + [start])
  require ancestry.has_descended(start, chain, was_seen, seen, earlier, starts)
  require start.size > 0, every member in chain[start.size - 1..] { seen.has(member) }
  require chain.last() is some(lowest) and (lowest == ancestry.person or was_seen.has(lowest))

  spec after = chains + [chain.reversed()]
  claim ancestry.is_traced(top, after, seen, starts)

  descent_reverses(ancestry, chain)
  prove (earlier + [start])[earlier.size] == start and after[chains.size] == chain.reversed()
  prove seen.has(chain[start.size - 1]) and seen.has(chain[chain.size - 1])
  prove every at, member in chain { seen.has(member) } by { cases at == 0 }
  if chains.size == 0 {
    descent_counts_links(ancestry, chain, chain.size - 1)
    prove ancestry.is_shortest(chain.reversed(), top)
  } else {
    prove ancestry.is_detour(chain.reversed(), chains)
    prove every at in 1..=chains.size { after[..at] == chains[..at] }
    prove every at in 1..after.size { ancestry.is_detour(after[at], after[..at]) }
  }

  descent_is_covered(
    ancestry,
    chains,
    start,
    chain,
    chain.reversed(),
    was_seen,
    seen,
    earlier,
    starts,
  )
}

proof fn descent_is_covered(
  ancestry: Ancestry,
  chains: [List<Person>],
  start: List<Person>,
  chain: [Person],
  upward: List<Person>,
  was_seen: Set<Person>,
  seen: Set<Person>,
  earlier: [List<Person>],
  starts: [List<Person>],
) {
  require ancestry.is_covered(chains, was_seen, earlier + [start]), is_reverse(upward, chain)
  require ancestry.has_descended(start, chain, was_seen, seen, earlier, starts)
  require every member in chain { seen.has(member) }

  spec after = chains + [upward]
  claim ancestry.is_covered(after, seen, starts)

  prove every member in seen {
    every child: Person {
      if ancestry.has_link(child, member) {
        shows(after, child, member) or starts.has([member, child])
      }
    }
  } by {
    one_more_chain(chains, upward, child, member)
    prove if (earlier + [start]).has([member, child]) {
      earlier.has([member, child]) or has_step(chain, member, child)
    }
  }
}

proof fn chain_is_shown(
  ancestry: Ancestry,
  chains: [List<Person>],
  seen: Set<Person>,
  chain: [Person],
  top: Person,
) {
  require ancestry.is_covered(chains, seen, []), seen.has(top), ancestry.is_shortest(chain, top)
  claim every step in 1..chain.size { shows(chains, chain[step - 1], chain[step]) }

  if chain.size > 1 {
    no_ancestor_is_missed(ancestry, chain, top)
    prove ancestry.has_link(chain[chain.size - 2], top)
    chain_is_shown(ancestry, chains, seen, chain[..chain.size - 1], chain[chain.size - 2])
  }
}
