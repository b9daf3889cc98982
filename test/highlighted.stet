// Arranges a large chart with half of its symbols highlighted, and checks the tiers.
import random
import symbolstack

import ./common { chain_of, check, check_each_appears_once, scattered }

const count = 100_000

fn main() {
  var rng = random.new(1)
  symbols = scattered(count, 600.0, edit rng)
  half = count / 2
  highlighted = List.filled_by(half, i => i)
  stack = symbolstack.arrange(symbols, highlighted: highlighted)
  check_each_appears_once(stack, count)

  // Nothing else is above the highlights, so they're stacked as they would be alone.
  alone = symbolstack.arrange(symbols[..half])
  check(stack.layers[half..] == alone.layers, "the highlights are in front, in their best order")

  // One chain runs through half of the highlights, and then through half of the others.
  chain = List.filled_by(half, i => half / 2 + i)
  order = symbolstack.arrange(symbols, chain_of(chain), highlighted: highlighted).order()
  check(order[half / 2..count - half / 2] == chain, "the chain is obeyed, in the middle")
  check(order.last_items(half / 2).all(index => index < half), "the other highlights are in front")
}
