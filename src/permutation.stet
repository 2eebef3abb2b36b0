// A packed permutation that can be followed both ways, though only one way is stored.
//
// The index that holds a value comes just before that value in its cycle. To save going all the
// way around, every eighth index of a long cycle has a shortcut back to the previous such index
// (Munro, Raman, Raman and Rao). The shortcuts aren't saved, so they cost the file nothing.
import bitset { BitSet }
import cursor { Cursor }
import ./damage { Damage }
import ./packed { Packed }

const shortcut_spacing = 8

pub type Permutation { values: Packed, shortcuts: Shortcuts }

// `values` has to hold each of its own indexes once.
pub fn Permutation.of(values: [u32]) -> Permutation {
  with_shortcuts(Packed.of(values)) else panic("the values aren't a permutation")
}

// Walks each cycle once, and returns none if the values aren't a permutation.
fn with_shortcuts(take values: Packed) -> Permutation? {
  var seen = BitSet.new(), shortcuts = List<Shortcut>()
  for start in u32(0)..values.size {
    if seen.has(start) { continue }

    var index = start, previous = start, steps = 0
    while steps == 0 or index != start {
      if index >= values.size or not seen.add(index) { return none }
      if steps > 0 and steps % shortcut_spacing == 0 {
        shortcuts.push(Shortcut { from: index, to: previous })
        previous = index
      }

      index = values.get(index)
      steps += 1
    }

    if previous != start { shortcuts.push(Shortcut { from: start, to: previous }) }
  }

  Permutation { shortcuts: Shortcuts.of(values.size, shortcuts), values }
}

pub fn Permutation.get(self, index: u32) -> u32 { @values.get(index) }

pub fn Permutation.index_of(self, value: u32) -> u32 {
  claim @get(result) == value

  var index = value, has_gone_back = false
  for _ in 0..=shortcut_spacing {
    next = @get(index)
    if next == value { return index }
    if not has_gone_back and @shortcuts.from(index) is some(earlier) {
      index = earlier
      has_gone_back = true
    } else {
      index = next
    }
  }

  panic("a shortcut is always within reach")
}

pub fn Permutation.write(self, edit output: List<u8>) { @values.write(edit output) }

pub fn Permutation.read(edit input: Cursor, size: u32) -> Permutation fails Damage {
  with_shortcuts(Packed.read(edit input, size)) else fail :not_one_to_one
}

type Shortcut { from: u32, to: u32 }

// `targets` has an item for each of the sources, in order. `sources_before` counts the sources
// below each multiple of 64.
type Shortcuts { sources: BitSet, sources_before: List<u32>, targets: List<u32> }

fn Shortcuts.of(size: u32, all: [Shortcut]) -> Shortcuts {
  var sources = BitSet.new(), sources_before = List<u32>(), count = 0
  for shortcut in all { sources.add(shortcut.from) }
  for start in 0..Int(size) by 64 {
    sources_before.push(u32(count))
    count += sources.count_in(start, start + 64)
  }

  var shortcuts = Shortcuts { sources, sources_before, targets: List.filled(all.size, u32(0)) }
  for shortcut in all {
    slot = shortcuts.slot(shortcut.from)
    shortcuts.targets[slot] = shortcut.to
  }

  shortcuts
}

fn Shortcuts.from(self, index: u32) -> u32? {
  if @sources.has(index) { @targets[@slot(index)] } else { none }
}

fn Shortcuts.slot(self, index: u32) -> Int {
  @sources_before[index / 64] + @sources.count_in(index / 64 * 64, index)
}
