// Arranges a large chart with outlines, labels and a frame, and checks some of its layers.
import random
import symbolstack { Rectangle }

import ./common { check_each_appears_once, check_layer, scattered }

const count = 100_000
const outline_width = 0.3
const frame = Rectangle { min_x: 50.0, min_y: 100.0, max_x: 550.0, max_y: 500.0 }

fn main() {
  var rng = random.new(1)
  symbols = scattered(count, 600.0, edit rng)
  labels = List.filled_by(5000, _ => {
    (x, y) = (600.0 * rng.float(), 600.0 * rng.float())
    Rectangle { min_x: x, min_y: y, max_x: x + 8.0, max_y: y + 1.5 }
  })

  stack = symbolstack.arrange(symbols, [], outline_width, labels, frame)
  check_each_appears_once(stack, count)
  for level in 0..count by 500 { check_layer(stack, level, outline_width, labels, frame) }
}
