// The pairs of symbols whose order the caller has fixed.

import graph

// The two are indexes in the caller's list of symbols.
pub data Requirement { below: Int, above: Int }

pub fn Requirement.fits(self, symbol_count: Size) -> Bool {
  0 <= @below < symbol_count and 0 <= @above < symbol_count
}

// For each symbol, those that are required to be below it.
pub fn required_below(symbol_count: Size, required: [Requirement]) -> List<List<Size>> {
  require required.all(pair => pair.fits(symbol_count))
  claim result.size == symbol_count
  claim every pair in required { result[pair.above].has(pair.below) }
  claim every above, symbols in result {
    every below in symbols { required.has(Requirement { below, above }) }
  }

  var below = List.filled(symbol_count, List<Size>())
  for pair in required { below[pair.above].push(pair.below) }
  below
}

// Returns these symbols, and all that a chain of requirements puts below one of them.
pub fn all_below(symbol_count: Size, required: [Requirement], symbols: [Int]) -> Set<Int> {
  claim every symbol in symbols { result.has(symbol) }
  claim every pair in required {
    if result.has(pair.above) { result.has(pair.below) }
  }

  // It has no others.
  claim is_within_every_group(result, required, symbols)

  below = required_below(symbol_count, required)
  var found = Set.of(symbols), pending = copy symbols
  while pending.pop() is some(above) {
    invariant is_within_every_group(found, required, symbols)
    invariant every symbol in symbols + pending { found.has(symbol) }
    invariant every pair in required {
      if found.has(pair.above) { pending.has(pair.above) or found.has(pair.below) }
    }

    for at, symbol in below[above] {
      invariant every done in below[above][..at] { found.has(done) }
      invariant every pair in required {
        if found.has(pair.above) and pair.above != above {
          pending.has(pair.above) or found.has(pair.below)
        }
      }

      if found.add(symbol) { pending.push(symbol) }
    }
  }

  found
}

// Whether the group has these symbols, and all that are required below any of its members.
pub spec fn has_all_below(group: [Int], required: [Requirement], symbols: [Int]) -> Bool {
  (every symbol in symbols { group.has(symbol) }) and every pair in required {
    if group.has(pair.above) { group.has(pair.below) }
  }
}

spec fn is_within_every_group(found: Set<Int>, required: [Requirement], symbols: [Int]) -> Bool {
  every group: List<Int> {
    if has_all_below(group, required, symbols) {
      every symbol in found { group.has(symbol) }
    }
  }
}

// Returns symbols that are each required to be below the next, and the last below the first.
pub fn find_cycle(symbol_count: Size, required: [Requirement]) -> List<Int>? {
  symbols = List.filled_by(symbol_count, i => i)
  match graph.dependency_order(symbols, required.map(pair => (pair.below, pair.above))) {
    :cycle(cycle) => cycle
    :sorted(_) => none
  }
}
