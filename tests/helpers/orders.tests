// Lists the orders that a stack could have.

// Every order of the numbers below count.
pub fn all_orders(count: Size) -> List<List<Int>> {
  var orders: List<List<Int>> = [[]]
  for next in 0..count {
    orders =
      orders.flat_map(order => List.filled_by(next + 1, at => order[..at] + [next] + order[at..]))
  }

  orders
}
