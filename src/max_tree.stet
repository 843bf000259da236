// Finds the first of some amounts that's large enough, without looking at each one before it.

// Node 1 is the root, and node n has the larger of nodes 2n and 2n + 1. The amounts start at
// node `width`.
pub type MaxTree { width: Int, nodes: List<Int> }

pub fn MaxTree.new(amounts: [Int]) -> MaxTree {
  var width = 1
  while width < amounts.size { width *= 2 }

  var nodes = List.filled(2 * width, 0)
  for at, amount in amounts { nodes[width + at] = amount }
  for node in reverse 1..width { nodes[node] = max(nodes[2 * node], nodes[2 * node + 1]) }
  MaxTree { width, nodes }
}

// The first position in `start..end` whose amount is `least` or more.
pub fn MaxTree.find(self, start: Int, end: Int, least: Int) -> Int? {
  if start >= end { return none }

  // Go right, and up as far as possible, to the first subtree that has one. Then go down to it.
  var node = @width + start
  while @nodes[node] < least {
    while node % 2 == 1 { node /= 2 }
    if node == 0 { return none }
    node += 1
  }

  while node < @width {
    node = if @nodes[2 * node] >= least { 2 * node } else { 2 * node + 1 }
  }

  if node - @width < end { node - @width } else { none }
}

pub fn MaxTree.set_to_zero(edit self, at: Int) {
  var node = @width + at
  @nodes[node] = 0
  while node > 1 {
    node /= 2
    @nodes[node] = max(@nodes[2 * node], @nodes[2 * node + 1])
  }
}
