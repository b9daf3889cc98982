// Arranges a large chart with outlines, labels and a frame, and checks some of its layers.
import random
import symbolstack { Rectangle, Requirement, Symbol }

const count = 100_000
const outline_width = 0.3
const frame = Rectangle { min_x: 50.0, min_y: 100.0, max_x: 550.0, max_y: 500.0 }

fn check(is_true: Bool, rule: Str) {
  if not is_true { panic("this doesn't hold: {rule}") }
}

fn main() {
  var rng = random.new(1)
  symbols = List.filled_by(count, i => Symbol {
    shape: if i % 2 == 0 { :circle } else { :square },
    x: 600.0 * rng.float(),
    y: 600.0 * rng.float(),
    size: 1.0 + 3.0 * rng.float(),
  })

  labels = List.filled_by(5000, _ => {
    (x, y) = (600.0 * rng.float(), 600.0 * rng.float())
    Rectangle { min_x: x, min_y: y, max_x: x + 8.0, max_y: y + 1.5 }
  })

  stack = symbolstack.arrange(symbols, [], outline_width, labels, frame)
  check(stack.order().sorted() == List.filled_by(count, i => i), "each symbol appears once")

  // Requiring the others on top of a symbol measures it again, in a chart of only its neighbors.
  for level in 0..count by 500 {
    layer = stack.layers[level]
    neighbors = stack.layers[level + 1..].map(other => other.symbol).filter(other => {
      max((other.x - layer.symbol.x).abs(), (other.y - layer.symbol.y).abs()) < 10.0
    })

    on_top = List.filled_by(neighbors.size, i => Requirement { below: 0, above: i + 1 })
    again = symbolstack.arrange([layer.symbol] + neighbors, on_top, outline_width, labels, frame)
    check(layer.visible_share == again.layers[0].visible_share, "no cover is missed")
    check(layer.hidden == again.layers[0].hidden, "the hidden pieces are the same")
  }
}
