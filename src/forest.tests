import random

fn loaded(bytes: [u8], size: u32) -> Forest {
  var input = cursor.new(bytes)
  Forest.read(edit input, size)
}

// Saves and loads the forest, and compares every node with the plain list of parents.
fn expect_same_links(parents: [u32?]) {
  (built, nodes) = Forest.of(parents)
  var bytes = List<u8>()
  built.write(edit bytes)
  forest = loaded(bytes, built.size)

  with_children = Set.of(parents.filter_map(parent => parent))
  for child, parent in parents {
    expect forest.parent(nodes[child]) == parent.map(index => nodes[index])
    expect forest.has_children(nodes[child]) == with_children.has(u32(child))
  }
}

test "the parentheses, worked by hand" {
  (forest, nodes) = Forest.of([3, none, 1, 1, none])
  expect forest.parentheses() == "(()(()))()"
  expect nodes == [3, 0, 1, 2, 4]
}

type Shape = loners | chain | star | comb | bushy | stringy

fn parent_in(shape: Shape, child: Int, edit rng: random.Rng) -> u32? {
  if child == 0 { return none }
  match shape {
    :loners => none
    :chain => u32(child - 1)
    :star => u32(0)
    :comb => u32(if child < 700 { child - 1 } else { child % 700 })
    :bushy => if rng.chance(0.01) { none } else { u32(rng.below(child)) }
    :stringy => u32.of(child - 1 - rng.below(4))
  }
}

test "every shape, at the edges of words and blocks" {
  shape = each(Shape.all)
  size = each(0, 1, 31, 32, 33, 255, 256, 257, 512, 513, 1024, 5000)
  var rng = random.new(size)
  expect_same_links(List.filled_by(size, child => parent_in(shape, child, edit rng)))
}

test "a forest agrees with a plain list of parents" (shape: Shape, seed: u32) {
  var rng = random.new(seed)
  expect_same_links(List.filled_by(rng.below(1500), child => parent_in(shape, child, edit rng)))
}

test "of all strings of eight parentheses, just the 14 that match are read" {
  var accepted = 0
  for byte in 0..256 {
    _ = loaded([u8(byte), 255, 255, 255, 255, 255, 255, 255], 4) catch :unbalanced { continue }
    accepted += 1
  }

  expect accepted == 14
}

test "wrong padding or a missing byte is refused" {
  expect loaded([0b1111_1011, 255, 255, 255, 255, 255, 255, 255], 1) fails :unbalanced
  expect loaded([0b1111_1101], 1) fails :truncated
}
