// What the parentheses mean, and why the indexes and the tricks with words agree with that.
part of forest

// ## One parenthesis at a time

spec fn opens_at(words: [u64], position: Int) -> Bool {
  0 <= position < words.size * 64 and has_bit(words[position / 64], position % 64)
}

// How many "(" come before `end`.
spec fn opens(words: [u64], end: Int) -> Int {
  claim 0 <= result <= max(end, 0)

  if end <= 0 { 0 } else { opens(words, end - 1) + Int(opens_at(words, end - 1)) }
}

spec fn depth_at(words: [u64], position: Int) -> Int { 2 * opens(words, position) - position }

spec fn stays_at_least(words: [u64], start: Int, end: Int, depth: Int) -> Bool {
  every position in start..end { depth_at(words, position) >= depth }
}

spec fn is_never_negative(words: [u64]) -> Bool { stays_at_least(words, 0, words.size * 64, 0) }

spec fn is_balanced(size: u32, words: [u64]) -> Bool {
  words.size == (size + 31) / 32
    and is_never_negative(words)
    and opens(words, 2 * size) == size
    and every position in 2 * size..words.size * 64 { opens_at(words, position) }
}

// The last position before `end` whose depth is less than `depth`.
spec fn last_shallower(words: [u64], end: Int, depth: Int) -> Int? {
  claim if result is some(found) { 0 <= found < end and depth_at(words, found) < depth }
  claim stays_at_least(words, (result else -1) + 1, end, depth)

  if end <= 0 { return none }
  if depth_at(words, end - 1) < depth { end - 1 } else { last_shallower(words, end - 1, depth) }
}

// The parent of the node that opens at this position.
spec fn parent_at(words: [u64], position: Int) -> u32? {
  u32.of(opens(words, try last_shallower(words, position, depth_at(words, position))))
}

spec fn parents_before(words: [u64], end: Int) -> [u32?] {
  claim result.size == opens(words, end)

  if end <= 0 { return [] }
  earlier = parents_before(words, end - 1)
  if opens_at(words, end - 1) { earlier + [parent_at(words, end - 1)] } else { earlier }
}

proof fn parent_is_listed(words: [u64], position: Int, end: Int) {
  require opens_at(words, position), opens(words, position) < opens(words, end)
  claim parents_before(words, end)[opens(words, position)] == parent_at(words, position)
  claim every earlier in 0..position { opens(words, earlier) <= opens(words, position) }

  if position < end - 1 { parent_is_listed(words, position, end - 1) }
}

proof fn padding_opens(words: [u64], start: Int, end: Int) {
  require 0 <= start <= end, every position in start..end { opens_at(words, position) }
  claim opens(words, end) == opens(words, start) + end - start

  if start < end { padding_opens(words, start, end - 1) }
}

// ## A word or a byte at a time

spec fn low_ones(word: u64, count: Int) -> Int {
  if 0 <= count < 64 { (word & ((u64(1) <<% count) -% 1)).count_ones() } else { word.count_ones() }
}

proof fn one_more_bit(word: u64, count: Int) {
  require 0 <= count < 64
  claim low_ones(word, count + 1) == low_ones(word, count) + Int(has_bit(word, count)) by {
    cases count
  }
}

proof fn word_opens(words: [u64], index: Int, count: Int) {
  require 0 <= index < words.size, 0 <= count <= 64
  claim opens(words, index * 64 + count) == opens(words, index * 64) + low_ones(words[index], count)

  if count > 0 {
    word_opens(words, index, count - 1)
    one_more_bit(words[index], count - 1)
  }
}

spec fn byte_at(words: [u64], start: Int) -> u8 {
  if 0 <= start < words.size * 64 { u8.wrap(words[start / 64] >> (start % 64)) } else { 0 }
}

// How much deeper it is after the first `count` of a byte's parentheses.
spec fn climb(byte: u8, count: Int) -> Int {
  if count <= 0 {
    0
  } else {
    climb(byte, count - 1) + if has_bit(u64(byte), count - 1) { 1 } else { -1 }
  }
}

proof fn byte_climbs(words: [u64], start: Int, count: Int) {
  require 0 <= start < words.size * 64, start % 8 == 0, 0 <= count <= 8
  claim depth_at(words, start + count)
    == depth_at(words, start) + climb(byte_at(words, start), count)

  if count > 0 {
    byte_climbs(words, start, count - 1)
    bit_of_byte(words[start / 64], start % 64, count - 1)
  }
}

proof fn bit_of_byte(word: u64, shift: Int, place: Int) {
  require 0 <= shift <= 56, 0 <= place < 8
  claim has_bit(u64(u8.wrap(word >> shift)), place) == has_bit(word, shift + place) by bits
}

proof fn tables_are_right(byte: u8) {
  claim rise(byte) == climb(byte, 8)
  claim dips.size == 256 and every count in 0..8 { dips[byte] <= climb(byte, count) }
  claim any count in 0..8 { dips[byte] == climb(byte, count) }
}

proof fn byte_rises_and_dips(words: [u64], start: Int) {
  require 0 <= start < words.size * 64, start % 8 == 0

  spec byte = byte_at(words, start)
  claim depth_at(words, start + 8) == depth_at(words, start) + rise(byte)
  claim stays_at_least(words, start, start + 8, depth_at(words, start) + dips[byte])
  claim if is_never_negative(words) { depth_at(words, start) + dips[byte] >= 0 }

  tables_are_right(byte)
  prove every count in 0..=8 {
    depth_at(words, start + count) == depth_at(words, start) + climb(byte, count)
  } by {
    byte_climbs(words, start, count)
  }
}

// ## The tree of least depths

spec fn is_doubling(number: Int) -> Bool {
  number == 1 or (number > 1 and number % 2 == 0 and is_doubling(number / 2))
}

// A run of blocks holds the positions from its start up to its end.
spec fn run_start(run: Int, leaves: Int) -> Int {
  decreases max(leaves - run, 0)

  if 0 < run < leaves { run_start(2 * run, leaves) } else { (run - leaves) * block_bits }
}

spec fn run_end(run: Int, leaves: Int) -> Int {
  decreases max(leaves - run, 0)

  if 0 < run < leaves { run_end(2 * run + 1, leaves) } else { (run + 1 - leaves) * block_bits }
}

spec fn leaves_cover(tree: [Int], words: [u64], end: Int) -> Bool {
  end <= tree.size / 2 * block_bits and every position in 0..end {
    tree[tree.size / 2 + position / block_bits] <= depth_at(words, position)
  }
}

spec fn runs_cover(tree: [Int], first: Int) -> Bool {
  every run in max(2 * first, 0)..tree.size { tree[run / 2] <= tree[run] }
}

spec fn is_tree_of(tree: [Int], words: [u64]) -> Bool {
  tree.size % 2 == 0
    and is_doubling(tree.size / 2)
    and tree[0] == Int.max_value()
    and leaves_cover(tree, words, words.size * 64)
    and runs_cover(tree, 1)
}

// Only the first run of a level doesn't start where the one before it ends.
proof fn runs_touch(run: Int, leaves: Int) {
  require run > 0, is_doubling(leaves), not is_doubling(run + 1)
  decreases max(leaves - run, 0)
  claim run_end(run, leaves) == run_start(run + 1, leaves)

  if run < leaves { runs_touch(2 * run + 1, leaves) }
}

proof fn run_covers(tree: [Int], words: [u64], run: Int) {
  require is_tree_of(tree, words), 0 < run < tree.size

  spec leaves = tree.size / 2

  decreases tree.size - run

  claim run_start(run, leaves) <= run_end(run, leaves)
  claim stays_at_least(
    words,
    run_start(run, leaves),
    min(run_end(run, leaves), words.size * 64),
    tree[run],
  )

  if run < leaves {
    run_covers(tree, words, 2 * run)
    run_covers(tree, words, 2 * run + 1)
    runs_touch(2 * run, leaves)
  }
}

proof fn root_is_least(tree: [Int], run: Int) {
  require runs_cover(tree, 1), 0 < run < tree.size
  claim tree[1] <= tree[run]

  if run > 1 { root_is_least(tree, run / 2) }
}

proof fn root_covers_all(tree: [Int], words: [u64]) {
  require is_tree_of(tree, words)
  claim every position in 0..words.size * 64 { tree[1] <= depth_at(words, position) } by {
    root_is_least(tree, tree.size / 2 + position / block_bits)
  }
}

// ## The saved bytes

proof fn words_are_loaded(forest: Forest, bytes: [u8]) {
  require bytes == forest.saved()
  claim every index, word in forest.words { bytes.load_le64(8 * index) == word }
}
