import ./samples

fn links_in(chains: [List<Person>]) -> List<(Person, Person)> {
  chains.flat_map(chain => List.filled_by(chain.size - 1, step => (chain[step], chain[step + 1])))
}

test "the search agrees with a list of every chain" (seed: u32) {
  (links, parents) = samples.linked(samples.tangled(seed, 14))
  for person in u32(0)..links.size() {
    ancestry = Ancestry.of(links, person)
    by_top = samples.all_chains(parents, person).group_by(chain => chain[chain.size - 1])
    expect ancestry.ancestors.keys().sorted() == by_top.keys().sorted()

    for top, all in by_top {
      shortest = all.filter(chain => all.all(other => other.size >= chain.size))
      chains = ancestry.chains_to(top)
      expect ancestry.get(top).distance == shortest[0].size - 1 and shortest.has(chains[0])
      expect links_in(chains).sorted() == Set.of(links_in(shortest)).keys().sorted()
      for index in 1..chains.size {
        earlier = chains[..index].flatten()
        expect earlier.has(chains[index][0]) and earlier.has(chains[index][chains[index].size - 1])
      }
    }
  }
}

test "2^99 equally short chains are shown as one, with 197 detours" {
  // Each couple are the parents of both members of the next.
  ladder = List.filled_by(201, child => {
    if child < 2 {
      Parents {}
    } else {
      Parents { father: u32(child / 2 * 2 - 2), mother: u32(child / 2 * 2 - 1) }
    }
  })

  // The male line comes first in the forest of fathers, so the youngest is number 100.
  (links, _) = samples.linked(ladder)
  expect Ancestry.of(links, 100).chains_to(0).size == 198
}
