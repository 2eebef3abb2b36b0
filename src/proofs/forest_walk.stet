// Why the walk in `Forest.of` writes parentheses that give each node its own parent.
part of forest

// What the walk has written: the depth at each position so far, and where each index of `parents`
// opened, or -1 if it hasn't.
spec data Trail { depths: List<Int>, starts: List<Int> }

spec fn Trail.depth(self) -> Int { @depths.last() else 0 }

spec fn Trail.enter(self, node: u32) -> Trail {
  require node < @starts.size

  Trail { depths: @depths + [@depth() + 1], starts: @starts.with_item_at(node, @depths.size - 1) }
}

spec fn Trail.leave(self) -> Trail { Trail { depths: @depths + [@depth() - 1], starts: @starts } }

// ## The order of the walk

spec fn Trail.has_opened(self, node: Int) -> Bool {
  0 <= node < @starts.size and 0 <= @starts[node] < @depths.size - 1
}

// Whether the node opened at this depth, and was still open at `end`.
spec fn Trail.is_open_at(self, node: u32, depth: Int, end: Int) -> Bool {
  @has_opened(node)
    and @starts[node] < end < @depths.size
    and @depths[@starts[node]] == depth
    and every position in @starts[node] + 1..=end { @depths[position] > depth }
}

// Each node that has opened did so just inside its parent.
spec fn Trail.is_nested(self, parents: [u32?]) -> Bool {
  @starts.size == parents.size and every node, start in @starts {
    if start >= 0 {
      @has_opened(node)
        and @depths[start + 1] == @depths[start] + 1
        and if parents[node] is some(parent) {
          @is_open_at(parent, @depths[start] - 1, start)
        } else {
          @depths[start] == 0
        }
    }
  }
}

// The nodes that are still open are a chain down from a root.
spec fn Trail.has_open(self, parents: [u32?], open: [u32]) -> Bool {
  @starts.size == parents.size and @depths.last() == open.size and every depth, node in open {
    @is_open_at(node, depth, @depths.size - 1) and parents[node] == open.get(depth - 1)
  }
}

// Whether none of the node's siblings has opened, from `first` on. So no node opens twice.
spec fn Trail.is_waiting(self, parents: [u32?], node: u32, first: Int) -> Bool {
  node < parents.size and @starts.size == parents.size and every other in 0..parents.size {
    if other >= first and parents[other] == parents[node] { @starts[other] < 0 }
  }
}

spec fn Trail.is_walk_of(self, parents: [u32?], open: [u32], next: u32?) -> Bool {
  @is_nested(parents)
    and @has_open(parents, open)
    and (every node in open { @is_waiting(parents, node, node + 1) })
    and if next is some(node) {
      @is_waiting(parents, node, node) and parents[node] == open.last()
    }
}

proof fn entering_keeps_walk(trail: Trail, parents: [u32?], open: [u32], node: u32, next: u32?) {
  require trail.is_walk_of(parents, open, node)
  require if next is some(child) { child < parents.size and parents[child] == node }
  claim trail.enter(node).is_walk_of(parents, open + [node], next)

  prove every depth, outer in open { parents[outer] != parents[node] } by {
    if depth > 0 {
      prove trail.is_open_at(open[depth - 1], depth - 1, trail.depths.size - 1)
    }
  }
}

proof fn leaving_keeps_walk(trail: Trail, parents: [u32?], open: [u32], next: u32?) {
  require trail.is_walk_of(parents, open, none), open.size > 0

  spec left = open[open.size - 1]

  require if next is some(sibling) {
    left < sibling < parents.size and parents[sibling] == parents[left]
  }

  claim trail.leave().is_walk_of(parents, open[..open.size - 1], next)
}

// ## The nodes' numbers

spec fn Trail.is_numbered_by(self, nodes: [u32], opened: Int) -> Bool {
  nodes.size == @starts.size
    and opened == @starts.count(start => start >= 0)
    and every index, start in @starts {
      if start >= 0 {
        start < @depths.size
          and 2 * nodes[index] == start + @depths[start]
          and nodes[index] < opened
          and every other in 0..index { @starts[other] < 0 or nodes[other] != nodes[index] }
      }
    }
}

// ## The bits

spec fn Trail.is_written_in(self, words: [u64]) -> Bool {
  @depths.first() == 0
    and (every position in 0..@depths.size - 1 {
      @depths[position + 1] == @depths[position] + if opens_at(words, position) { 1 } else { -1 }
    })
    and every position in @depths.size - 1..words.size * 64 { opens_at(words, position) }
}

proof fn leaving_is_written(trail: Trail, before: [u64], after: [u64]) {
  spec end = trail.depths.size - 1

  require trail.is_written_in(before), end < before.size * 64
  require after == before.with_item_at(end / 64, before[end / 64] ^ (u64(1) <<% (end % 64)))

  claim trail.leave().is_written_in(after)
}

// ## The end of the walk

proof fn walk_gives_parents(
  trail: Trail,
  parents: [u32?],
  forest: Forest,
  nodes: [u32],
  opened: Int,
) {
  require trail.is_nested(parents), trail.is_written_in(forest.words)
  require trail.is_numbered_by(nodes, opened), opened >= parents.size, forest.size == parents.size
  claim is_one_to_one(nodes)
  claim every child, parent in parents {
    forest.parents()[nodes[child]] == parent.map(index => nodes[index])
  }

  prove every child, parent in parents {
    forest.parents()[nodes[child]] == parent.map(index => nodes[index])
  } by {
    parent_is_written(trail, parents, forest.words, nodes, opened, child)
    parent_is_listed(forest.words, trail.starts[child], 2 * forest.size)
  }
}

proof fn parent_is_written(
  trail: Trail,
  parents: [u32?],
  words: [u64],
  nodes: [u32],
  opened: Int,
  child: Int,
) {
  require trail.is_nested(parents), trail.is_written_in(words), is_never_negative(words)
  require trail.is_numbered_by(nodes, opened), trail.has_opened(child)

  spec start = trail.starts[child]
  claim opens_at(words, start) and opens(words, start) == nodes[child]
  claim parent_at(words, start) == parents[child].map(index => nodes[index])

  prove every position in 0..trail.depths.size {
    depth_at(words, position) == trail.depths[position]
  }
}
