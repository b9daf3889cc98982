// The pairs of symbols whose order the caller has fixed.

import graph

// The two are indexes in the caller's list of symbols.
pub data Requirement { below: Int, above: Int }

pub fn Requirement.fits(self, symbol_count: Size) -> Bool {
  0 <= @below < symbol_count and 0 <= @above < symbol_count
}

// For each symbol, those that are required to be below it.
pub fn required_below(symbol_count: Size, required: [Requirement]) -> List<List<Size>> {
  require required.all(pair => pair.fits(symbol_count))
  claim result.size == symbol_count
  claim every pair in required { result[pair.above].has(pair.below) }
  claim every above, symbols in result {
    every below in symbols { required.has(Requirement { below, above }) }
  }

  var below = List.filled(symbol_count, List<Size>())
  for pair in required { below[pair.above].push(pair.below) }
  below
}

// Returns these symbols, and all that a chain of requirements puts below one of them.
pub fn all_below(symbol_count: Size, required: [Requirement], symbols: [Int]) -> Set<Int> {
  below = required_below(symbol_count, required)
  graph.reachable(symbols, symbol => below[symbol].map(other => Int(other)))
}

// Returns symbols that are each required to be below the next, and the last below the first.
pub fn find_cycle(symbol_count: Size, required: [Requirement]) -> List<Int>? {
  symbols = List.filled_by(symbol_count, i => i)
  match graph.dependency_order(symbols, required.map(pair => (pair.below, pair.above))) {
    :cycle(cycle) => cycle
    :sorted(_) => none
  }
}
