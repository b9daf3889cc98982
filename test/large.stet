// Arranges a chart that's too large for the plain models, and checks what can be checked quickly.
import random
import symbolstack { Requirement }

import ./common { check, check_each_appears_once, check_layer, scattered }

const count = 30_000

fn main() {
  var rng = random.new(1)
  symbols = scattered(count, 300.0, edit rng)
  var required = List.filled_by(count / 10, _ => {
    below = rng.below(count - 1)
    Requirement { below, above: rng.between(below + 1, count - 1) }
  })

  stack = symbolstack.arrange(symbols, required)
  check_each_appears_once(stack, count)

  var levels = List.filled(count, 0)
  for level, layer in stack.layers { levels[layer.index] = level }
  check(required.all(pair => levels[pair.below] < levels[pair.above]), "requirements are obeyed")

  for level in 0..count by 150 { check_layer(stack, level) }

  required = List.filled_by(count, below => Requirement { below, above: (below + 1) % count })
  _ = symbolstack.arrange(symbols, required) catch problem {
    check(problem is :circular(cycle) and cycle.size == count, "the whole cycle is reported")
    return
  }

  check(false, "a cycle through every symbol is refused")
}
