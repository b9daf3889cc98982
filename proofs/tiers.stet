part of tiers

pub spec fn rank(standings: [Standing], symbol: Int) -> Int {
  if 0 <= symbol < standings.size { Int(standings[symbol].tier) } else { 0 }
}

// Whether no symbol is required to be below one in a lower tier.
pub spec fn can_obey(standings: [Standing], required: [Requirement]) -> Bool {
  opaque

  every pair in required { rank(standings, pair.below) <= rank(standings, pair.above) }
}

pub spec fn follows(order: [Int], standings: [Standing]) -> Bool {
  opaque

  every high in 0..order.size {
    every low in 0..high { rank(standings, order[low]) <= rank(standings, order[high]) }
  }
}

// Whether the front is highlighted, the back isn't, and the middle can't be in place.
pub spec fn are_true_standings(
  standings: [Standing],
  required: [Requirement],
  highlighted: [Int],
) -> Bool {
  opaque

  every symbol, standing in standings {
    match standing.tier {
      :back => not highlighted.has(symbol)
      :front => highlighted.has(symbol)
      :middle => every order: List<Int> {
        if is_permitted(order, standings.size, required) {
          not is_in_place(order, highlighted, symbol)
        }
      }
    }
  }
}

// The symbols below the highest one that isn't highlighted.
spec fn held_down(order: [Int], highlighted: [Int]) -> [Int] {
  opaque

  order[..order.find_last_where(symbol => not highlighted.has(symbol)) else 0]
}

// The symbols above the lowest one that's highlighted.
spec fn held_up(order: [Int], highlighted: [Int]) -> [Int] {
  opaque

  level = order.find_where(symbol => highlighted.has(symbol)) else return []
  order[level + 1..]
}

proof fn held_down_is_closed(
  order: [Int],
  count: Int,
  required: [Requirement],
  highlighted: [Int],
) {
  require is_permitted(order, count, required)
  require every pair in required { 0 <= pair.above < count }

  spec group = held_down(order, highlighted)
  claim every pair in required {
    if group.has(pair.above) or not highlighted.has(pair.above) { group.has(pair.below) }
  }

  claim every symbol in group {
    if highlighted.has(symbol) { not is_in_place(order, highlighted, symbol) }
  }
}

proof fn held_up_is_closed(order: [Int], count: Int, required: [Requirement], highlighted: [Int]) {
  require is_permitted(order, count, required)
  require every pair in required { 0 <= pair.above < count }

  spec group = held_up(order, highlighted)
  claim every pair in required {
    if group.has(pair.below) or highlighted.has(pair.below) { group.has(pair.above) }
  }

  claim every symbol in group {
    if not highlighted.has(symbol) { not is_in_place(order, highlighted, symbol) }
  }
}

// A symbol in the middle has a highlighted one at or below it, and one that isn't at or above it.
// So the back can only be in place below it, and the front above it.
proof fn only_the_tiers_do_as_well(
  order: [Int],
  standings: [Standing],
  required: [Requirement],
  highlighted: [Int],
) {
  require are_true_standings(standings, required, highlighted),
    is_permitted(order, standings.size, required)
  require every symbol, standing in standings {
    standing.tier is :middle or is_in_place(order, highlighted, symbol)
  }

  claim follows(order, standings)
}

// An order that follows the tiers has all but the middle in place, which is the best that can be
// done. One that doesn't follow them does less well.
pub proof fn tiers_are_best(
  order: [Int],
  standings: [Standing],
  required: [Requirement],
  highlighted: [Int],
) {
  require are_true_standings(standings, required, highlighted)
  require is_permitted(order, standings.size, required), follows(order, standings)
  claim every symbol, standing in standings {
    standing.tier is :middle or is_in_place(order, highlighted, symbol)
  }

  claim highlights_best(order, required, highlighted)
  claim every rival: List<Int> {
    if is_permitted(rival, standings.size, required)
        and highlights_as_well(rival, order, highlighted) {
      follows(rival, standings)
    }
  } by {
    only_the_tiers_do_as_well(rival, standings, required, highlighted)
  }
}
