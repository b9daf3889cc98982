// Arranges a large chart with half of its symbols highlighted, and checks the tiers.
import random
import symbolstack { Requirement, Symbol }

const count = 100_000

fn check(is_true: Bool, rule: Str) {
  if not is_true { panic("this doesn't hold: {rule}") }
}

fn main() {
  var rng = random.new(1)
  symbols = List.filled_by(count, _ => Symbol {
    shape: if rng.chance(0.5) { :circle } else { :square },
    x: 600.0 * rng.float(),
    y: 600.0 * rng.float(),
    size: 1.0 + 3.0 * rng.float(),
  })

  half = count / 2
  highlighted = List.filled_by(half, i => i)
  stack = symbolstack.arrange(symbols, highlighted: highlighted)
  check(stack.order().sorted() == List.filled_by(count, i => i), "each symbol appears once")

  // Nothing else is above the highlights, so they're stacked as they would be alone.
  alone = symbolstack.arrange(symbols[..half])
  check(stack.layers[half..] == alone.layers, "the highlights are in front, in their best order")

  // One chain runs through half of the highlights, and then through half of the others.
  chain = List.filled_by(half, i => half / 2 + i)
  required = List.filled_by(half - 1, i => Requirement { below: chain[i], above: chain[i + 1] })
  order = symbolstack.arrange(symbols, required, highlighted: highlighted).order()
  check(order[half / 2..count - half / 2] == chain, "the chain is obeyed, in the middle")
  check(order.last_items(half / 2).all(index => index < half), "the other highlights are in front")
}
