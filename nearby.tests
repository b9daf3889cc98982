import random

import ./tests/helpers/charts { GridSymbol, scattered }

fn Tree.all_near(self, symbol: Size) -> List<Int> {
  var search = @search_near(symbol, @bounds[@leaf_of[symbol]]), found = List<Int>()
  while @next(edit search) is some(other) { found.push(other) }
  found
}

fn boxes_meet(a: Symbol, b: Symbol) -> Bool {
  2.0 * max((a.x - b.x).abs(), (a.y - b.y).abs()) <= a.size + b.size
}

test "a search finds each remaining symbol whose box meets its own, once" (seed: u32, count: u8) {
  symbols = scattered(seed, count % 70, 12.0)
  var tree = Tree.of(symbols), remaining = List.filled_by(symbols.size, i => i)
  var rng = random.new(seed)
  while rng.choice(remaining) is some(symbol) {
    remaining.retain(other => other != symbol)
    expect tree.all_near(symbol).sorted()
      == remaining.filter(other => boxes_meet(symbols[symbol], symbols[other]))

    tree.remove(symbol)
  }
}

test "a search from the root finds each symbol whose box meets the target" (seed: u32, count: u8) {
  symbols = scattered(seed, count % 70, 12.0)
  (tree, target) = (Tree.of(symbols), Symbol.square(4.0, 7.0, 3.0))
  expect tree.all_meeting(bounds_of(target)).map(symbol => Int(symbol)).sorted()
    == List.filled_by(symbols.size, i => i).filter(symbol => boxes_meet(symbols[symbol], target))
}

test "among concentric symbols, the nearest in size come first" {
  symbols = [5.0, 1.0, 9.0, 2.0].map(size => Symbol.circle(0.0, 0.0, size))
  expect Tree.of(symbols).all_near(1) == [3, 0, 2]
}

test "no time is spent on a pair in which either has size 0" (grid: List<(GridSymbol, Bool)>) {
  symbols = grid.map(((item, is_dot)) => {
    if is_dot { Symbol { ..item.symbol(), size: 0.0 } } else { item.symbol() }
  })

  tree = Tree.of(symbols)
  for index, symbol in symbols {
    expect tree.all_near(index).sorted() == List.filled_by(symbols.size, i => i).filter(other => {
      other != index
        and min(symbol.size, symbols[other].size) > 0.0
        and boxes_meet(symbol, symbols[other])
    })
  }
}
