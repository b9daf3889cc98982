// Finds the symbols that might overlap a given one, roughly nearest first.
//
// It's a k-d tree over position and size, in which each node has a box around the symbols that are
// still below it. Node 1 is the root, node n has children 2n and 2n + 1, and each leaf has at most
// one symbol.

import ./bounds { Bounds, nowhere }
import ./symbols { Symbol }

pub type Tree { first_leaf: Size, bounds: List<Bounds>, by_leaf: List<Size>, leaf_of: List<Size> }

pub fn Tree.of(symbols: [Symbol]) -> Tree {
  var first_leaf: Size = 1
  while first_leaf < symbols.size { first_leaf *= 2 }

  var by_leaf = List.filled_by(symbols.size, i => Size(i))
  var leaves_per_node = first_leaf
  while leaves_per_node > 1 {
    var start = 0
    while start < by_leaf.size {
      sort_by_widest_axis(symbols, edit by_leaf[start..min(start + leaves_per_node, symbols.size)])
      start += leaves_per_node
    }

    leaves_per_node /= 2
  }

  var bounds = List.filled(2 * first_leaf, nowhere), leaf_of = List.filled(symbols.size, Size(0))
  for at, symbol in by_leaf {
    leaf_of[symbol] = first_leaf + at
    bounds[first_leaf + at] = Bounds.of(symbols[symbol])
  }

  for node in reverse 1..first_leaf { bounds[node] = bounds[2 * node].union(bounds[2 * node + 1]) }
  Tree { first_leaf, bounds, by_leaf, leaf_of }
}

fn sort_by_widest_axis(symbols: [Symbol], edit group: [Size]) {
  x_range = range_of(group, i => symbols[i].x)
  y_range = range_of(group, i => symbols[i].y)
  if range_of(group, i => symbols[i].size) > max(x_range, y_range) {
    group.sort_by(i => symbols[i].size)
  } else if x_range > y_range {
    group.sort_by(i => symbols[i].x)
  } else {
    group.sort_by(i => symbols[i].y)
  }
}

fn range_of(group: [Size], value: fn(Size) -> F64) -> F64 {
  var low = F64.infinity(), high = -F64.infinity()
  for symbol in group {
    (low, high) = (min(low, value(symbol)), max(high, value(symbol)))
  }

  high - low
}

pub fn Tree.remove(edit self, symbol: Size) {
  var node = @leaf_of[symbol]
  @bounds[node] = nowhere
  while node > 1 {
    node /= 2
    @bounds[node] = @bounds[2 * node].union(@bounds[2 * node + 1])
  }
}

// The nodes that are left to visit, with the nearest last.
pub type Search { target: Bounds, pending: List<Size> }

// The symbol has to be one that hasn't been removed. The search won't find the symbol itself.
pub fn Tree.search_near(self, symbol: Size) -> Search {
  var node = @leaf_of[symbol]
  var search = Search { target: @bounds[node], pending: [] }
  while node > 1 {
    sibling = node ^ 1
    if @bounds[sibling].meets(search.target) { search.pending.push(sibling) }
    node /= 2
  }

  search.pending.reverse()
  search
}

pub fn Tree.next(self, edit search: Search) -> Size? {
  while search.pending.pop() is some(node) {
    if node >= @first_leaf { return @by_leaf[node - @first_leaf] }
    var near = 2 * node, far = 2 * node + 1
    if @bounds[far].difference(search.target) < @bounds[near].difference(search.target) {
      (near, far) = (far, near)
    }

    if @bounds[far].meets(search.target) { search.pending.push(far) }
    if @bounds[near].meets(search.target) { search.pending.push(near) }
  }

  none
}
