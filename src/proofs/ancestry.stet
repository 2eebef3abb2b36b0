// Why the search reaches each ancestor by their shortest chains.
part of ancestry

type Found = Map<Person, Ancestor>

spec fn is_done(found: Found, member: Person) -> Bool {
  is_followed(found, member, :father) and is_followed(found, member, :mother)
}

spec fn distance_in(found: Found, member: Person) -> Int { found.get(member)?.distance else 0 }

// The queue is in order of distance, and nobody who has been found is more than one link farther.
spec fn is_frontier(queue: [Person], found: Found) -> Bool {
  every at, waiting in queue {
    found.has(waiting)
      and (every earlier in 0..at {
        queue[earlier] != waiting
          and distance_in(found, queue[earlier]) <= distance_in(found, waiting)
      })
      and every _, ancestor in found {
        ancestor.distance <= distance_in(found, waiting) + 1 and not ancestor.children.has(waiting)
      }
  }
}

// The child has left the front of the queue, and this many of their two sides have been followed.
spec fn is_visiting(child: Person, sides: Int, queue: [Person], found: Found) -> Bool {
  found.get(child) is some(below)
    and (every waiting in queue {
      waiting != child and below.distance <= distance_in(found, waiting)
    })
    and (sides < 1 or is_followed(found, child, :father))
    and (sides < 2 or is_followed(found, child, :mother))
    and every member, ancestor in found {
      ancestor.distance <= below.distance + 1
        and (member == child or queue.has(member) or is_done(found, member))
        and if ancestor.children.has(child) {
          sides == 2 or (sides == 1 and below.parents.father == member)
        }
    }
}

// Whether `after` is `before` with the link from the child to this parent followed.
spec fn is_step(child: Person, turn: Int, parent: Person, before: Found, after: Found) -> Bool {
  before.get(child) is some(below)
    and 0 <= turn < 2
    and (if turn == 0 { below.parents.father } else { below.parents.mother }) == parent
    and (every other: Person { other == parent or after.get(other) == before.get(other) })
    and after.get(parent) is some(above)
    and if before.get(parent) is some(known) {
      above.distance == known.distance
        and above.parents == known.parents
        and above.children
          == if known.distance == below.distance + 1 {
            known.children + [child]
          } else {
            known.children
          }
    } else {
      above.distance == below.distance + 1 and above.children == [child]
    }
}

proof fn step_keeps_links(
  person: Person,
  child: Person,
  turn: Int,
  parent: Person,
  queue: [Person],
  before: Found,
  after: Found,
) {
  require is_step(child, turn, parent, before, after), is_visiting(child, turn, queue, before)
  require is_linked(person, before), lists_children_once(before)
  claim is_linked(person, after)
  claim lists_children_once(after)
}

proof fn step_keeps_queue(
  child: Person,
  turn: Int,
  parent: Person,
  waiting: [Person],
  queue: [Person],
  before: Found,
  after: Found,
) {
  require is_step(child, turn, parent, before, after)
  require is_visiting(child, turn, waiting, before), is_frontier(waiting, before)
  require every _, ancestor in before {
    every listed in ancestor.children { before.has(listed) }
  }

  require queue == if before.has(parent) { waiting } else { waiting + [parent] }
  claim is_frontier(queue, after)
  claim is_visiting(child, turn + 1, queue, after)

  prove every member, _ in before {
    if is_followed(before, member, :father) { is_followed(after, member, :father) }
  }

  prove every member, _ in before {
    if is_followed(before, member, :mother) { is_followed(after, member, :mother) }
  }
}
