// A forest in two bits for each node, as balanced parentheses.
//
// A node is a "(", then its children, then a ")", and its number is how many "(" come before its
// own. A "(" is a 1 bit. The bits are saved lowest first, and padded with 1s to a 64-bit word.
//
// The depth at a position is the number of parentheses that are open just before it. A node's
// parent opens at the last position before the node where the depth is less:
//
//   parentheses  ( ( ) ( ( ) ) ) ( )
//   node         0 1   2 3       4
//   depth        0 1 2 1 2 3 2 1 0 1
import cursor { Cursor }
import ./damage { Damage }
import ./permutation { is_one_to_one }

part proofs/forest, proofs/forest_walk

const block_words = 8
const block_bits = block_words * 64

pub type Forest {
  pub readonly size: u32,
  words: List<u64>,

  // These two indexes aren't saved. The first counts the "(" before each block. The second is a
  // binary tree of the least depth in each run of blocks, with the children of i at 2i and 2i + 1.
  opens_before: List<Int>,
  least_depths: List<Int>,
}
  claim is_balanced(@size, @words)
  claim every block, count in @opens_before { count == opens(@words, block * block_bits) }
  claim is_tree_of(@least_depths, @words)

// Each node's parent, as the parentheses give it when they're read one at a time.
pub spec fn Forest.parents(self) -> [u32?] {
  claim result.size == @size

  parents_before(@words, 2 * @size)
}

// Returns the forest, and the node that each index of `parents` became. Siblings keep their order.
// The links mustn't have a loop.
pub fn Forest.of(parents: [u32?]) -> (Forest, List<u32>) {
  proved require every parent in parents {
    if parent is some(index) { index < parents.size }
  }

  claim result.0.size == parents.size and result.1.size == parents.size and is_one_to_one(result.1)
  claim every child, parent in parents {
    result.0.parents()[result.1[child]] == parent.map(index => result.1[index])
  }

  size = u32(parents.size)
  (first_child, next_sibling) = list_children(parents)

  // Every bit starts as a "(", so the walk only has to write each ")".
  var words = List.filled(word_count(size), u64.max_value()), nodes = List.filled(size, u32(0))
  var open = List<u32>(), next = first_child[size], opened = u32(0)
  spec var trail = Trail { depths: [0], starts: range_list(0, size).map(_ => -1) }
  for position in 0..2 * parents.size {
    invariant trail.depths.size == position + 1 and open.size == 2 * opened - position
    invariant trail.is_walk_of(parents, open, next) and trail.is_written_in(words)

    // No node opens twice, so by the end each has a number of its own.
    invariant trail.is_numbered_by(nodes, opened)

    spec (was_open, old_words) = (open, words)
    if next is some(entered) {
      nodes[entered] = opened
      opened += 1
      open.push(entered)
      next = first_child[entered]
      proof entering_keeps_walk(trail, parents, was_open, entered, next)
      spec trail = trail.enter(entered)
    } else {
      left = open.pop() else panic("the links have a loop")
      words[position / 64] ^= u64(1) << (position % 64)
      next = next_sibling[left]
      proof {
        leaving_keeps_walk(trail, parents, was_open, next)
        leaving_is_written(trail, old_words, words)
      }

      spec trail = trail.leave()
    }
  }

  forest = indexed(size, words) else panic("a walk closes what it opens")
  proof walk_gives_parents(trail, parents, forest, nodes, opened)
  (forest, nodes)
}

// Returns each node's first child, and each one's next sibling. The roots are listed as the
// children of an extra node, at the end.
fn list_children(parents: [u32?]) -> (List<u32?>, List<u32?>) {
  proved require every parent in parents {
    if parent is some(index) { index < parents.size }
  }

  claim every node, first in result.0 {
    if first is some(child) {
      child < parents.size and Int(parents[child] else parents.size) == node
    }
  }

  claim result.1.size == parents.size and every node, next in result.1 {
    if next is some(sibling) {
      node < sibling < parents.size and parents[sibling] == parents[node]
    }
  }

  size = u32(parents.size)
  var first_child = List<u32?>.filled(parents.size + 1, none)
  var next_sibling = List<u32?>.filled(size, none)
  for child, parent in reverse parents {
    invariant every node, first in first_child {
      if first is some(later) { child <= later < size and (parents[later] else size) == node }
    }

    next_sibling[child] = replace(edit first_child[parent else size], u32(child))
  }

  (first_child, next_sibling)
}

// Returns none if the parentheses don't match.
fn indexed(size: u32, take words: List<u64>) -> Forest? {
  proved require words.size == word_count(size)
  claim (result is not none) == is_balanced(size, old words)
  claim if result is some(forest) { forest.size == size and forest.words == old words }

  var leaves = 1
  while leaves * block_words < words.size {
    invariant is_doubling(leaves)

    leaves *= 2
  }

  var opens_before = List<Int>(), least_depths = List.filled(2 * leaves, Int.max_value()), depth = 0
  for index, word in words {
    invariant depth == depth_at(words, index * 64)
    invariant opens_before.size == index.ceil_div(block_words)
    invariant least_depths.size == 2 * leaves and least_depths[0] == Int.max_value()
    invariant leaves_cover(least_depths, words, index * 64)

    if index % block_words == 0 { opens_before.push((index * 64 + depth) / 2) }
    edit least = least_depths[leaves + index / block_words]
    spec earlier = least
    for at, byte in word.le_bytes() {
      spec start = index * 64 + at * 8

      invariant depth == depth_at(words, start) and least <= earlier
      invariant every position in index * 64..start { least <= depth_at(words, position) }

      prove byte == byte_at(words, start)
      proof byte_rises_and_dips(words, start)
      least = min(least, depth + dips[byte])
      depth += rise(byte)
    }
  }

  for run in reverse 1..leaves {
    // Each run that's done goes as low as both of its halves.
    invariant leaves_cover(least_depths, words, words.size * 64) and runs_cover(least_depths, run)
    invariant least_depths.size == 2 * leaves and least_depths[0] == Int.max_value()
    invariant if is_never_negative(words) {
      every least in least_depths { least >= 0 }
    }

    least_depths[run] = min(least_depths[2 * run], least_depths[2 * run + 1])
  }

  end = 2 * Int(size)
  for position in end..words.size * 64 {
    if not is_open(words, position) { return none }
  }

  proof padding_opens(words, end, words.size * 64)
  proof root_covers_all(least_depths, words)
  if least_depths[1] < 0 or depth != words.size * 64 - end { return none }
  Forest { size, words, opens_before, least_depths }
}

pub fn Forest.parent(self, node: u32) -> u32? {
  require node < @size
  claim result == @parents()[node]

  position = @position_of(node)
  proof parent_is_listed(@words, position, 2 * @size)
  depth = 2 * Int(node) - position
  if depth == 0 { return none }

  opening = @last_below(depth, position)
  u32((opening + depth - 1) / 2)
}

pub fn Forest.has_children(self, node: u32) -> Bool {
  require node < @size

  is_open(@words, @position_of(node) + 1)
}

// Returns where the node's "(" is.
fn Forest.position_of(self, node: u32) -> Int {
  claim opens_at(@words, result) and opens(@words, result) == node

  block = @opens_before.partition_point(count => count <= node) - 1
  var index = block * block_words, to_skip = node - @opens_before[block]
  while @words[index].count_ones() <= to_skip {
    invariant to_skip == node - opens(@words, index * 64)

    proof word_opens(@words, index, 64)
    to_skip -= @words[index].count_ones()
    index += 1
  }

  proof word_opens(@words, index, select(@words[index], to_skip))
  index * 64 + select(@words[index], to_skip)
}

// Returns the last position before `end` that's less deep than `end`, whose depth is `depth`.
fn Forest.last_below(self, depth: Int, end: Int) -> Int {
  proved require 0 <= end < @words.size * 64 and depth == depth_at(@words, end)
  claim 0 <= result < end and depth_at(@words, result) < depth
  claim stays_at_least(@words, result + 1, end, depth)

  block = end / block_bits
  if @scan_back(block, end, depth, depth) is some(position) { return position }

  // Climb until the run to the left goes low enough, and then find its last block that does.
  leaves = @least_depths.size / 2
  var run = leaves + block
  while run % 2 == 0 or @least_depths[run - 1] >= depth {
    invariant if run > 0 {
      run_start(run, leaves) <= end and stays_at_least(@words, run_start(run, leaves), end, depth)
    }

    proof if run > 1 and run % 2 == 1 {
      runs_touch(run - 1, leaves)
      run_covers(@least_depths, @words, run - 1)
    }

    run /= 2
  }

  run -= 1
  proof runs_touch(run, leaves)
  while run < leaves {
    invariant 0 < run < 2 * leaves and run_end(run, leaves) <= end
    invariant stays_at_least(@words, run_end(run, leaves), end, depth)

    proof {
      runs_touch(2 * run, leaves)
      run_covers(@least_depths, @words, 2 * run + 1)
    }

    run = 2 * run + Int(@least_depths[2 * run + 1] < depth)
  }

  found = run - leaves
  found_end = (found + 1) * block_bits
  end_depth = 2 * @opens_before[found + 1] - found_end
  @scan_back(found, found_end, end_depth, depth) else panic("the block goes low enough")
}

// Returns the block's last position before `end` whose depth is less than `limit`.
fn Forest.scan_back(self, block: Size, end: Size, end_depth: Int, limit: Int) -> Int? {
  proved require end <= @words.size * 64 and end_depth == depth_at(@words, end)
  claim if result is some(found) {
    0 <= found < end
      and depth_at(@words, found) < limit
      and stays_at_least(@words, found + 1, end, limit)
  } else {
    stays_at_least(@words, block * block_bits, end, limit)
  }

  var position = end, depth = end_depth
  while position > block * block_bits {
    // Nothing that has been passed over was shallow enough.
    invariant stays_at_least(@words, position, end, limit)
    invariant position <= end and depth == depth_at(@words, position)

    if position % 8 == 0 {
      byte = u8.wrap(@words[(position - 8) / 64] >> ((position - 8) % 64))
      proof byte_rises_and_dips(@words, position - 8)
      if depth - rise(byte) + dips[byte] >= limit {
        position -= 8
        depth -= rise(byte)
        continue
      }
    }

    position -= 1
    depth += if is_open(@words, position) { -1 } else { 1 }
    if depth < limit { return position }
  }

  none
}

pub fn Forest.parentheses(self) -> Text {
  var text = ""
  for position in 0..2 * Int(@size) {
    text.push(if is_open(@words, position) { '(' } else { ')' })
  }

  text
}

pub spec fn Forest.saved(self) -> [u8] {
  claim result.size == 8 * @words.size

  range_list(0, 8 * @words.size).map(at => byte_at(@words, 8 * at))
}

pub fn Forest.write(self, edit output: List<u8>) {
  claim output == old output + @saved()

  output.put_le64s(@words, word => word)
}

pub fn Forest.read(edit input: Cursor, size: u32) -> Forest fails Damage {
  claim if succeeds { result.size == size }
  claim every sent: Forest {
    if sent.size == size and (old input.rest).starts_with(sent.saved()) {
      succeeds
        and result.parents() == sent.parents()
        and old input.rest == sent.saved() + input.rest
    }
  }

  bytes = input.bytes(8 * word_count(size)) catch _ { fail :truncated }
  words = bytes.load_le64s(word => word)
  prove every sent: Forest {
    if bytes == sent.saved() { words == sent.words }
  } by {
    words_are_loaded(sent, bytes)
  }

  indexed(size, words) else fail :unbalanced
}

fn word_count(size: u32) -> Size { Int(size).ceil_div(32) }

fn is_open(words: [u64], position: Size) -> Bool {
  (words[position / 64] >> (position % 64)) & 1 == 1
}

// How much deeper it is after a byte's eight parentheses than before them.
fn rise(byte: u8) -> Int { 2 * byte.count_ones() - 8 }

// The least depth at any of a byte's eight positions, compared with the first.
fn dip(byte: u8) -> i8 {
  var depth = 0, least = 0
  for bit in 0..7 {
    depth += if (byte >> bit) & 1 == 1 { 1 } else { -1 }
    least = min(least, depth)
  }

  i8(least)
}

const dips: List<i8> = List.filled_by(256, byte => dip(u8(byte)))

// Returns the position of the 1 that has `rank` other 1s below it.
fn select(word: u64, rank: Int) -> Int {
  require 0 <= rank < word.count_ones()
  claim 0 <= result < 64 and (word >> result) & 1 == 1
  claim ones_below(word, result) == rank

  var position = 0, end = 64
  while end - position > 1 {
    invariant 0 <= position < end <= 64 and ones_below(word, position) <= rank
    invariant end == 64 or ones_below(word, end) > rank

    middle = (position + end) / 2
    if ones_below(word, middle) <= rank { position = middle } else { end = middle }
  }

  position
}

fn ones_below(word: u64, position: Int) -> Int { (word & ((u64(1) << position) - 1)).count_ones() }
