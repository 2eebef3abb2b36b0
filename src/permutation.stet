// A packed permutation that can be followed both ways, though only one way is stored.
//
// The index that holds a value comes just before that value in its cycle. To save going all the
// way around, at least every eighth index of a long cycle has a shortcut back to the last that
// had one (Munro, Raman, Raman and Rao). The shortcuts aren't saved, so they cost the file nothing.
import bitset { BitSet }
import cursor { Cursor }
import ./damage { Damage }
import ./packed { Packed }

part proofs/permutation

const shortcut_spacing = 8
const anchor_spacing = 256  // An anchor is an index that's a multiple of this.

pub type Permutation { values: Packed, shortcuts: Shortcuts }
  claim is_one_to_one(@values.numbers())

// Whether the list holds each of its own indexes once.
pub spec fn is_one_to_one(values: [u32]) -> Bool {
  (every value in values { value < values.size }) and values.all_distinct(value => value)
}

pub spec fn Permutation.numbers(self) -> [u32] { @values.numbers() }

// `values` has to hold each of its own indexes once.
pub fn Permutation.of(values: [u32]) -> Permutation {
  claim result.numbers() == values

  with_shortcuts(Packed.of(values)) else panic("the values aren't a permutation")
}

// Returns none if the values aren't a permutation.
fn with_shortcuts(take values: Packed) -> Permutation? {
  claim (result is not none) == is_one_to_one(values.numbers())
  claim if result is some(permutation) { permutation.values == values }

  survey = try Survey.of(values)
  Permutation { shortcuts: Shortcuts.of(values.size, survey.shortcuts), values }
}

// Walks each cycle once, and returns none if the values aren't a permutation.
fn Survey.of(values: Packed) -> Survey? {
  spec numbers = values.numbers()
  claim (result is not none) == is_one_to_one(numbers)
  claim never panics
  claim terminates

  var survey = Survey { size: values.size }

  // One walk would wait for memory at every step. So the cycles are cut at their anchors, and all
  // the pieces are walked side by side. The reads have a loop to themselves, so that they overlap.
  var walks = List<Walk>()
  anchors = u32(Int(values.size).ceil_div(anchor_spacing))
  for anchor in u32(0)..anchors {
    invariant walks.size == anchor and every place, walk in walks {
      walk.start == place * anchor_spacing and walk.index == walk.start
    }

    walks.push(Walk.new(anchor * anchor_spacing))
  }

  while not walks.is_empty() {
    // Each walk ends at an anchor of its own, so they're all reached in the end.
    invariant walks.size == anchors_left(survey.reached, anchors)
    invariant survey.is_sound(numbers) and are_apart(walks, 0, numbers, survey.reached)
    invariant every walk in walks { walk.index < numbers.size }
    decreases survey.unreached()

    spec unreached = survey.unreached()
    spec before = walks
    for place, edit walk in walks {
      invariant every other in 0..walks.size {
        walks[other].start == before[other].start
          and heading(walks, place, numbers, other) == heading(before, 0, numbers, other)
      }

      walk.index = values.get(walk.index)
    }

    for place in reverse 0..walks.size {
      invariant place <= walks.size and walks.size == anchors_left(survey.reached, anchors)
      invariant survey.is_sound(numbers) and are_apart(walks, place, numbers, survey.reached)
      invariant every other in place..walks.size { walks[other].index < numbers.size }
      invariant survey.unreached() == unreached - (before.size - place)

      spec was_reached = survey.reached
      spec earlier = walks
      prove walks[place].index == heading(walks, place + 1, numbers, place)
      if try survey.arrive(edit walks[place]) { walks.swap_remove(place) }
      proof arrival_is_counted(was_reached, survey.reached, anchors, earlier[place].index)
      proof walks_stay_apart(earlier, walks, place, numbers, was_reached, survey.reached)
    }
  }

  // That leaves the cycles that have no anchor.
  for start in u32(0)..values.size {
    // In the end every index is some index's value, which leaves no room for a repeat.
    invariant survey.is_sound(numbers) and survey.has_passed(start)

    if not survey.reached.has(start) and not survey.walk_cycle(values, start) { return none }
  }

  proof onto_is_one_to_one(numbers)
  survey
}

// Returns whether the values lead back to `start` without a repeat.
fn Survey.walk_cycle(edit self, values: Packed, start: u32) -> Bool {
  spec numbers = values.numbers()
  require start < values.size and @size == values.size
  proved require @is_sound(numbers) and @has_passed(start) and not @reached.has(start)
  claim if result { @is_sound(numbers) and @has_passed(start + 1) }
  claim if is_one_to_one(numbers) and (old self).has_whole_cycles(numbers) {
    result and @has_whole_cycles(numbers)
  }

  var walk = Walk.new(start)
  loop {
    invariant @size == values.size and walk.index < @size
    invariant @is_sound(numbers) and @has_passed(start) and walk.start == start
    invariant walk.index == start or @reached.has(walk.index)
    invariant if (old self).has_whole_cycles(numbers) { @is_partway(numbers, walk) }
    decreases @unreached()

    walk.index = values.get(walk.index)
    is_last = @arrive(edit walk) else return false
    if is_last { return true }
  }
}

// `previous` is where the walk's next shortcut will lead back to.
type Walk { start: u32, index: u32, previous: u32, steps: Steps = 0 }
type Steps = Int where 0 <= it < shortcut_spacing

fn Walk.new(start: u32) -> Walk { Walk { start, index: start, previous: start } }

type Survey { size: u32, reached: BitSet = BitSet.new(), shortcuts: List<Shortcut> = [] }

// Records a walk's step, and returns whether it was the last. Returns none if the step leads out of
// range, or to an index that another step led to.
fn Survey.arrive(edit self, edit walk: Walk) -> Bool? {
  claim if result is not none { @unreached() == (old self).unreached() - 1 }

  if walk.index >= @size or not @reached.add(walk.index) { return none }

  proof count_differs_at(
    range_list(0, @size),
    walk.index,
    index => not @reached.has(index),
    index => not (old @reached).has(index),
  )
  walk.steps = (walk.steps + 1) % shortcut_spacing
  is_last = walk.index == walk.start or walk.index % anchor_spacing == 0
  if (is_last or walk.steps == 0) and walk.index != walk.previous {
    @shortcuts.push(Shortcut { from: walk.index, to: walk.previous })
    walk.previous = walk.index
  }

  is_last
}

pub fn Permutation.get(self, index: u32) -> u32 {
  claim @numbers().get(index) == result

  @values.get(index)
}

pub fn Permutation.index_of(self, value: u32) -> u32 {
  claim @numbers().get(result) == value

  var index = value, has_gone_back = false
  for _ in 0..=shortcut_spacing {
    next = @get(index)
    if next == value { return index }
    if not has_gone_back and @shortcuts.from(index) is some(earlier) {
      index = earlier
      has_gone_back = true
    } else {
      index = next
    }
  }

  panic("a shortcut is always within reach")
}

pub spec fn Permutation.saved(self) -> [u8] { @values.saved() }

pub fn Permutation.write(self, edit output: List<u8>) {
  claim output == old output + @saved()

  @values.write(edit output)
}

pub fn Permutation.read(edit input: Cursor, size: u32) -> Permutation fails Damage {
  claim if succeeds { result.numbers().size == size }
  claim every sent: Permutation {
    if sent.numbers().size == size and (old input.rest).starts_with(sent.saved()) {
      succeeds
        and result.numbers() == sent.numbers()
        and old input.rest == sent.saved() + input.rest
    }
  }

  with_shortcuts(Packed.read(edit input, size)) else fail :not_one_to_one
}

type Shortcut { from: u32, to: u32 }

// `targets` has an item for each of the sources, in order. `sources_before` counts the sources
// below each multiple of 64.
type Shortcuts { sources: BitSet, sources_before: List<u32>, targets: List<u32> }

fn Shortcuts.of(size: u32, all: [Shortcut]) -> Shortcuts {
  var sources = BitSet.new(), sources_before = List<u32>(), count = 0
  for shortcut in all { sources.add(shortcut.from) }
  for start in 0..Int(size) by 64 {
    sources_before.push(u32(count))
    count += sources.count_in(start, start + 64)
  }

  var shortcuts = Shortcuts { sources, sources_before, targets: List.filled(all.size, u32(0)) }
  for shortcut in all {
    slot = shortcuts.slot(shortcut.from)
    shortcuts.targets[slot] = shortcut.to
  }

  shortcuts
}

fn Shortcuts.from(self, index: u32) -> u32? {
  if @sources.has(index) { @targets[@slot(index)] } else { none }
}

fn Shortcuts.slot(self, index: u32) -> Int {
  @sources_before[index / 64] + @sources.count_in(index / 64 * 64, index)
}
