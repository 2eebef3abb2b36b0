// Families for the other tests.
import random
import ./pedigree { Parents, Person }

// Returns a family in no particular order, with some unknown parents and many marriages between
// relatives, even of different generations.
pub fn tangled(seed: u32, size: Size) -> List<Parents> {
  var rng = random.new(seed)
  var by_age = List.filled_by(size, person => u32(person))
  rng.shuffle(edit by_age)

  reach = rng.between(2, 2 + size / 4)
  unknown = rng.float() * 0.5
  var parents = List.filled(size, Parents {}), men = List<Person>(), women = List<Person>()
  for child in by_age {
    if not rng.chance(unknown) { parents[child].father = rng.choice(men.last_items(reach)) }
    if not rng.chance(unknown) { parents[child].mother = rng.choice(women.last_items(reach)) }
    if rng.chance(0.5) { men.push(child) } else { women.push(child) }
  }

  parents
}
