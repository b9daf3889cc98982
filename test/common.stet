// What the scripts in this folder share. It has no main, so it isn't run as one of them.
import random { Rng }
import symbolstack { Rectangle, Requirement, Stack, Symbol }

// No symbol that `scattered` makes can hide one whose center is this far off along either axis.
const neighborhood = 10.0

pub fn check(is_true: Bool, rule: Str) {
  if not is_true { panic("this doesn't hold: {rule}") }
}

// Circles and squares of sizes from 1 to 4, with their centers in a square of the given width.
pub fn scattered(count: Size, width: F64, edit rng: Rng) -> List<Symbol> {
  List.filled_by(count, i => Symbol {
    shape: if i % 2 == 0 { :circle } else { :square },
    x: width * rng.float(),
    y: width * rng.float(),
    size: 1.0 + 3.0 * rng.float(),
  })
}

// Requires each of these symbols to be below the next.
pub fn chain_of(order: [Int]) -> List<Requirement> {
  List.filled_by(order.size - 1, i => Requirement { below: order[i], above: order[i + 1] })
}

pub fn check_each_appears_once(stack: Stack, count: Size) {
  check(stack.order().sorted() == List.filled_by(count, i => i), "each symbol appears once")
}

// Requiring the others on top of a symbol measures it again, in a chart of only its neighbors.
pub fn check_layer(
  stack: Stack,
  level: Int,
  outline_width: F64 = 0.0,
  labels: [Rectangle] = [],
  frame: Rectangle? = none,
) {
  layer = stack.layers[level]
  neighbors = stack.layers[level + 1..].map(other => other.symbol).filter(other => {
    max((other.x - layer.symbol.x).abs(), (other.y - layer.symbol.y).abs()) < neighborhood
  })

  on_top = List.filled_by(neighbors.size, i => Requirement { below: 0, above: i + 1 })
  again = symbolstack.arrange([layer.symbol] + neighbors, on_top, outline_width, labels, frame)
  check(layer.visible_share == again.layers[0].visible_share, "no cover is missed")
  check(layer.hidden == again.layers[0].hidden, "the hidden pieces are the same")
}
