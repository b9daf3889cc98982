// Checks a small chart's stack against every order that it could have had.
import symbolstack { Requirement }

import ./model { Drawing }
import ./plain { worst_share_of }
import ./stacks { stack_in_order, stack_of }

// This follows no chains of requirements. It tries every order to find what can be in place.
pub fn expect_best_of_all_orders(
  drawing: Drawing,
  required: [Requirement] = [],
  highlighted: [Int] = [],
) {
  permitted =
    all_orders(drawing.symbols.size).filter(order => required.all(pair => obeys(order, pair)))
  stack = stack_of(drawing, required, highlighted) catch problem {
    expect permitted.is_empty() and problem is :circular(cycle) and is_cycle(cycle, required)
    return
  }

  free = List
    .filled_by(drawing.symbols.size, i => i)
    .filter(symbol => permitted.any(order => is_on_its_side(order, highlighted, symbol)))
  rivals = permitted.filter(order => free.all(symbol => is_on_its_side(order, highlighted, symbol)))
  expect rivals.has(stack.order())
  expect stack.layers.all(layer => layer.symbol == drawing.symbols[layer.index])
  expect stack == stack_in_order(drawing, stack.order())

  // Each rival is measured without `arrange`, which has to agree when it's held to that order.
  worst_shares = rivals.map(order => worst_share_of(drawing.chart(), order))
  expect worst_shares == rivals.map(order => stack_in_order(drawing, order).worst_share())
  expect worst_shares.max() == stack.worst_share()
}

// Every order of the numbers below count.
fn all_orders(count: Size) -> List<List<Int>> {
  var orders: List<List<Int>> = [[]]
  for next in 0..count {
    orders =
      orders.flat_map(order => List.filled_by(next + 1, at => order[..at] + [next] + order[at..]))
  }

  orders
}

fn obeys(order: [Int], pair: Requirement) -> Bool {
  order.find(pair.below) is some(level) and order[level + 1..].has(pair.above)
}

fn is_cycle(cycle: [Int], required: [Requirement]) -> Bool {
  cycle.size > 0 and Set.of(cycle).size == cycle.size and every at, below in cycle {
    required.has(Requirement { below, above: cycle[(at + 1) % cycle.size] })
  }
}

// Whether a highlighted symbol is above all that aren't, or another is below all that are.
fn is_on_its_side(order: [Int], highlighted: [Int], symbol: Int) -> Bool {
  level = order.find(symbol) else panic("every symbol is in the order")
  if highlighted.has(symbol) {
    order[level..].all(other => highlighted.has(other))
  } else {
    not order[..level].any(other => highlighted.has(other))
  }
}
