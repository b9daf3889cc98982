// Finds the symbols that might overlap a given box, roughly nearest first.
//
// It's a k-d tree over position and size, in which each node has a box around the symbols that are
// still below it. Node 1 is the root, node n has children 2n and 2n + 1, and each leaf has at most
// one symbol.

part proofs/nearby

import ./bounds { bounds_of }
import ./rectangles { Rectangle, nowhere }
import ./symbols { Symbol }

pub type Tree {
  first_leaf: Size,
  bounds: List<Rectangle>,
  by_leaf: List<Size>,
  leaf_of: List<Size>,
}
  claim @bounds.size == 2 * @first_leaf and @by_leaf.size <= @first_leaf
  claim every node in 1..@first_leaf { encloses_children(@bounds, node) }
  claim every symbol, leaf in @leaf_of {
    0 <= leaf - @first_leaf < @by_leaf.size and @by_leaf[leaf - @first_leaf] == symbol
  }

// Whether the tree has the symbol with this index, in this box.
pub spec fn Tree.holds(self, symbol: Int, bounds: Rectangle) -> Bool {
  0 <= symbol < @leaf_of.size and identical(@bounds[@leaf_of[symbol]], bounds)
}

pub fn Tree.of(symbols: [Symbol]) -> Tree {
  claim every index, symbol in symbols { result.holds(index, bounds_of(symbol)) }

  var first_leaf: Size = 1
  while first_leaf < symbols.size { first_leaf *= 2 }

  var by_leaf = List.filled_by(symbols.size, i => Size(i))
  var leaves_per_node = first_leaf
  spec unsorted = by_leaf
  while leaves_per_node > 1 {
    var start = 0
    while start < by_leaf.size {
      invariant is_permutation(by_leaf, unsorted)

      sort_by_widest_axis(symbols, edit by_leaf[start..min(start + leaves_per_node, symbols.size)])
      start += leaves_per_node
    }

    leaves_per_node /= 2
  }

  var bounds = List.filled(2 * first_leaf, nowhere), leaf_of = List.filled(symbols.size, Size(0))
  for at, symbol in by_leaf {
    invariant every done in by_leaf[..at] {
      done < symbols.size
        and 0 <= leaf_of[done] - first_leaf < at
        and by_leaf[leaf_of[done] - first_leaf] == done
        and identical(bounds[leaf_of[done]], bounds_of(symbols[done]))
    }

    leaf_of[symbol] = first_leaf + at
    bounds[first_leaf + at] = bounds_of(symbols[symbol])
  }

  for node in reverse 1..first_leaf {
    invariant every done in node..first_leaf { encloses_children(bounds, done) }

    bounds[node] = bounds[2 * node].union(bounds[2 * node + 1])
  }

  Tree { first_leaf, bounds, by_leaf, leaf_of }
}

fn sort_by_widest_axis(symbols: [Symbol], edit group: [Size]) {
  claim is_permutation(group, old group)

  x_range = range_of(group, i => symbols[i].x)
  y_range = range_of(group, i => symbols[i].y)
  if range_of(group, i => symbols[i].size) > max(x_range, y_range) {
    group.sort_by(i => symbols[i].size)
  } else if x_range > y_range {
    group.sort_by(i => symbols[i].x)
  } else {
    group.sort_by(i => symbols[i].y)
  }
}

fn range_of(group: [Size], value: fn(Size) -> F64) -> F64 {
  var low = F64.infinity(), high = -F64.infinity()
  for symbol in group {
    (low, high) = (min(low, value(symbol)), max(high, value(symbol)))
  }

  high - low
}

pub fn Tree.remove(edit self, symbol: Size) {
  claim every other: Size {
    every bounds: Rectangle {
      if other != symbol and (old self).holds(other, bounds) { @holds(other, bounds) }
    }
  }

  var node = @leaf_of[symbol]
  @bounds[node] = nowhere
  while node > 1 {
    // Only the parent's box can be out of date.
    invariant every other in 1..@first_leaf {
      other == node / 2 or encloses_children(@bounds, other)
    }

    node /= 2
    @bounds[node] = @bounds[2 * node].union(@bounds[2 * node + 1])
  }
}

// The nodes that are left to visit, with the nearest last.
pub type Search { target: Rectangle, pending: List<Size> }

// Whether the search is still to come to this symbol.
pub spec fn Tree.will_find(self, search: Search, symbol: Int) -> Bool {
  0 <= symbol < @leaf_of.size
    and @bounds[@leaf_of[symbol]].meets(search.target)
    and any node in search.pending { node >= 1 and is_within(@leaf_of[symbol], node) }
}

pub fn Tree.all_meeting(self, target: Rectangle) -> List<Size> {
  claim every symbol: Size {
    every near: Rectangle {
      if @holds(symbol, near) and near.meets(target) { result.has(symbol) }
    }
  }

  prove every leaf in @leaf_of {
    if @bounds[leaf].meets(target) { @leads_to(1, leaf, target) }
  } by {
    ancestors_meet_too(self, leaf, 1, target)
  }

  var search = Search { target, pending: if @bounds[1].meets(target) { [1] } else { [] } }
  var found = List<Size>()
  while @next(edit search) is some(next) {
    invariant every symbol, leaf in @leaf_of {
      if @bounds[leaf].meets(target) { found.has(symbol) or @will_find(search, symbol) }
    }

    found.push(next)
  }

  found
}

// The search starts from a symbol that's near the target, and won't find that symbol itself.
pub fn Tree.search_near(self, symbol: Size, target: Rectangle) -> Search {
  // It will find each of the others whose box meets the target.
  claim every other: Size {
    every near: Rectangle {
      if other != symbol and @holds(other, near) and near.meets(target) {
        @will_find(result, other)
      }
    }
  }

  var node = @leaf_of[symbol]
  var search = Search { target, pending: [] }
  while node > 1 {
    // The siblings that have been passed make up all the rest of what's below this node.
    invariant every other, leaf in @leaf_of {
      if other != symbol and is_within(leaf, node) and @bounds[leaf].meets(search.target) {
        @will_find(search, other)
      }
    }

    sibling = node ^ 1
    prove sibling == if node % 2 == 0 { node + 1 } else { node - 1 }
    proof a_child_leads_on(self, node / 2, search.target)
    if @bounds[sibling].meets(search.target) { search.pending.push(sibling) }
    node /= 2
  }

  search.pending.reverse()
  search
}

pub fn Tree.next(self, edit search: Search) -> Size? {
  // It skips none of those, and doesn't end while one is left.
  claim every symbol: Size {
    if @will_find(old search, symbol) {
      result is some(found) and (found == symbol or @will_find(search, symbol))
    }
  }

  while search.pending.pop() is some(node) {
    invariant every symbol: Size {
      if @will_find(old search, symbol) { @will_find(search, symbol) }
    }

    if node >= @first_leaf { return @by_leaf[node - @first_leaf] }
    proof a_child_leads_on(self, node, search.target)
    var near = 2 * node, far = 2 * node + 1
    if @bounds[far].difference(search.target) < @bounds[near].difference(search.target) {
      (near, far) = (far, near)
    }

    if @bounds[far].meets(search.target) { search.pending.push(far) }
    if @bounds[near].meets(search.target) { search.pending.push(near) }
  }

  none
}
