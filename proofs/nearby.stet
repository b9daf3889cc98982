part of nearby

spec fn encloses_children(bounds: [Rectangle], node: Int) -> Bool {
  0 <= 2 * node < bounds.size - 1
    and identical(bounds[node], bounds[2 * node].union(bounds[2 * node + 1]))
}

// Whether a node is the ancestor itself, or is somewhere below it.
spec fn is_within(node: Int, ancestor: Int) -> Bool {
  claim if result { node >= ancestor }

  node == ancestor or (node > 1 and is_within(node / 2, ancestor))
}

proof fn all_are_within_the_root(node: Int) {
  about is_within(node, 1)

  require node >= 1

  claim is_within(node, 1)
}

proof fn is_within_a_child(node: Int, ancestor: Int) {
  require is_within(node, ancestor), node != ancestor
  claim is_within(node, 2 * ancestor) or is_within(node, 2 * ancestor + 1)
}

proof fn ancestors_meet_too(tree: Tree, node: Int, ancestor: Int, target: Rectangle) {
  require 0 <= ancestor, node < tree.bounds.size, is_within(node, ancestor)
  require tree.bounds[node].meets(target)
  claim tree.bounds[ancestor].meets(target)

  if node != ancestor { ancestors_meet_too(tree, node / 2, ancestor, target) }
}

spec fn Tree.leads_to(self, node: Int, leaf: Int, target: Rectangle) -> Bool {
  0 <= node < @bounds.size and is_within(leaf, node) and @bounds[node].meets(target)
}

// So a search can skip a child whose box doesn't meet the target.
proof fn a_child_leads_on(tree: Tree, node: Int, target: Rectangle) {
  require 0 <= node < tree.first_leaf
  claim every leaf in tree.leaf_of {
    if is_within(leaf, node) and tree.bounds[leaf].meets(target) {
      tree.leads_to(2 * node, leaf, target) or tree.leads_to(2 * node + 1, leaf, target)
    }
  } by {
    is_within_a_child(leaf, node)
    child = if is_within(leaf, 2 * node) { 2 * node } else { 2 * node + 1 }
    ancestors_meet_too(tree, leaf, child, target)
  }
}
