// Why the survey accepts permutations, and nothing else.
part of permutation

spec fn Survey.is_sound(self, numbers: [u32]) -> Bool {
  @size == numbers.size and every index in u32(0)..@size {
    if @reached.has(index) { numbers.has(index) }
  }
}

spec fn Survey.unreached(self) -> Int {
  range_list(0, @size).count(index => not @reached.has(index))
}

// Whether every anchor has been reached, and every index before `end`.
spec fn Survey.has_passed(self, end: Int) -> Bool {
  every index in 0..@size {
    if index < end or index % anchor_spacing == 0 { @reached.has(index) }
  }
}

spec fn Survey.has_whole_cycles(self, numbers: [u32]) -> Bool {
  not is_one_to_one(numbers) or every index, value in numbers {
    if @reached.has(value) { @reached.has(index) }
  }
}

// The same, but for the one cycle that this walk is on.
spec fn Survey.is_partway(self, numbers: [u32], walk: Walk) -> Bool {
  not is_one_to_one(numbers) or every index, value in numbers {
    if @reached.has(value) {
      index != walk.index and (index == walk.start or @reached.has(index))
    }
  }
}

// Where a walk will arrive next. The first `moved` walks have already read that.
spec fn heading(walks: [Walk], moved: Int, numbers: [u32], place: Int) -> u32 {
  require 0 <= place < walks.size

  if place < moved { walks[place].index } else { numbers.get(walks[place].index) else 0 }
}

// In a permutation, no walk from an anchor is heading where another is, or has been.
spec fn are_apart(walks: [Walk], moved: Int, numbers: [u32], reached: BitSet) -> Bool {
  (every place, walk in walks {
    walk.start % anchor_spacing == 0 and numbers.has(heading(walks, moved, numbers, place))
  })
    and if is_one_to_one(numbers) {
      (every index, value in numbers {
        if reached.has(value) { was_left(reached, index) }
      })
        and every place in 0..walks.size {
          next = heading(walks, moved, numbers, place)
          not reached.has(next)
            and (every other in 0..walks.size {
              other == place or heading(walks, moved, numbers, other) != next
            })
            and every index, value in numbers {
              if value == next { was_left(reached, index) }
            }
        }
    }
}

spec fn was_left(reached: BitSet, index: Int) -> Bool {
  index % anchor_spacing == 0 or reached.has(index)
}

// The walk at `place` has arrived. It goes on, or else the last walk has taken its place.
proof fn walks_stay_apart(
  before: [Walk],
  after: [Walk],
  place: Int,
  numbers: [u32],
  was_reached: BitSet,
  reached: BitSet,
) {
  require 0 <= place < before.size, are_apart(before, place + 1, numbers, was_reached)

  spec arrival = before[place].index
  spec has_ended = arrival % anchor_spacing == 0

  require numbers.size <= u32.max_value(), arrival < numbers.size
  require every index: Int {
    reached.has(index) == (index == arrival or was_reached.has(index))
  }

  require after.size == before.size - Int(has_ended)
  require every at, walk in after {
    source = before[if has_ended and at == place { after.size } else { at }]
    walk.start == source.start and walk.index == source.index
  }

  claim are_apart(after, place, numbers, reached)

  prove arrival == heading(before, place + 1, numbers, place)
}

spec fn anchors_left(reached: BitSet, anchors: u32) -> Int {
  claim 0 <= result
  claim if result == 0 {
    every anchor in 0..anchors { reached.has(anchor * anchor_spacing) }
  }

  claim if every anchor in 0..anchors { not reached.has(anchor * anchor_spacing) } {
    result == anchors
  }

  if anchors == 0 { return 0 }
  anchors_left(reached, anchors - 1) + Int(not reached.has((anchors - 1) * anchor_spacing))
}

proof fn arrival_is_counted(before: BitSet, after: BitSet, anchors: u32, index: u32) {
  require not before.has(index)
  require every other: Int { after.has(other) == (other == index or before.has(other)) }
  claim anchors_left(before, anchors) - anchors_left(after, anchors)
    == Int(index % anchor_spacing == 0 and index < anchors * anchor_spacing)

  if anchors > 0 { arrival_is_counted(before, after, anchors - 1, index) }
}

proof fn onto_is_one_to_one(numbers: [u32]) {
  require numbers.size <= u32.max_value(),
    every index in 0..numbers.size { numbers.has(u32(index)) }
  claim is_one_to_one(numbers)

  pigeonhole(range_list(0, numbers.size), index => u32.wrap(index), numbers)
}
