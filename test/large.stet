// Arranges a chart that's too large for the plain models, and checks what can be checked quickly.
import random
import symbolstack { Layer, Requirement, Symbol }

const count = 30_000

fn check(is_true: Bool, rule: Str) {
  if not is_true { panic("this doesn't hold: {rule}") }
}

// Requiring the others on top of a symbol measures it again, in a chart of only its neighbors.
fn share_under(symbol: Symbol, above: [Layer]) -> F64 {
  neighbors = above.map(layer => layer.symbol).filter(other => {
    max((other.x - symbol.x).abs(), (other.y - symbol.y).abs()) < other.size + symbol.size
  })

  on_top = List.filled_by(neighbors.size, i => Requirement { below: neighbors.size, above: i })
  symbolstack.arrange(neighbors + [symbol], on_top).layers[0].visible_share
}

fn main() {
  var rng = random.new(1)
  symbols = List.filled_by(count, i => Symbol {
    shape: if i % 2 == 0 { :circle } else { :square },
    x: 300.0 * rng.float(),
    y: 300.0 * rng.float(),
    size: 1.0 + 3.0 * rng.float(),
  })

  var required = List.filled_by(count / 10, _ => {
    below = rng.below(count - 1)
    Requirement { below, above: rng.between(below + 1, count - 1) }
  })

  stack = symbolstack.arrange(symbols, required)
  check(stack.order().sorted() == List.filled_by(count, i => i), "each symbol appears once")

  var levels = List.filled(count, 0)
  for level, layer in stack.layers { levels[layer.index] = level }
  check(required.all(pair => levels[pair.below] < levels[pair.above]), "requirements are obeyed")

  for level in 0..count by 150 {
    layer = stack.layers[level]
    share = share_under(layer.symbol, stack.layers[level + 1..])
    check(layer.visible_share == share, "no cover is missed")
  }

  required = List.filled_by(count, below => Requirement { below, above: (below + 1) % count })
  _ = symbolstack.arrange(symbols, required) catch problem {
    check(problem is :circular(cycle) and cycle.size == count, "the whole cycle is reported")
    return
  }

  check(false, "a cycle through every symbol is refused")
}
