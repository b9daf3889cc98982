// Arranges charts whose symbols change smoothly from each to the next, and checks the time.
import math { tau }
import random { Rng }
import symbolstack { Requirement, Shape, Stack, Symbol }

import ./common { chain_of }

const count = 1000

// Choosing the order may take this many times as long as measuring each symbol once. That's about
// what README.md's times come to, and it's the same on a slow machine as on a fast one.
const most_measurings = 16

fn timed(symbols: [Symbol], required: [Requirement]) -> (Stack, Duration) {
  start = Clock.monotonic()
  stack = symbolstack.arrange(symbols, required)
  (stack, Clock.monotonic() - start)
}

fn arrange_in_time(name: Str, symbols: [Symbol]) -> Stack {
  var measurings = 0.0

  // A busy machine may hold up one try, but not all of them.
  for _ in 0..3 {
    (stack, time) = timed(symbols, [])

    // With the order given, each symbol is measured once, under just those that are above it.
    (given, given_time) = timed(symbols, chain_of(stack.order()))
    if given != stack { panic("{name} doesn't show what its order does") }

    measurings = time.float_seconds() / given_time.float_seconds()
    if measurings <= F64(most_measurings) { return stack }
  }

  panic("{name} takes {measurings.round()} times as long as measuring each symbol once")
}

// A ring, an arc, an ellipse or a spiral, with sizes that grow along it, and any mix of shapes.
fn drawn_curve(edit rng: Rng) -> List<Symbol> {
  (turn, laps) = (rng.float(), [0.5, 1.0, 1.0, 2.0][rng.below(4)])
  (flattening, shrinking) = (rng.float().powi(4), rng.float().powi(4))
  (least_size, growth) = (1.0 + 2.0 * rng.float(), 3.0 * rng.float())
  squares = [0.0, 0.0, 0.0, 0.02, 0.5, 1.0][rng.below(6)]
  is_even = rng.chance(0.7)
  List.filled_by(count, i => {
    t = if is_even { F64(i) / F64(count) } else { rng.float() }
    (angle, reach) = (tau * (turn + laps * t), 1.0 - shrinking * t)
    shape: Shape = if rng.chance(squares) { :square } else { :circle }
    (x, y) = (reach * angle.cos(), reach * (1.0 - flattening) * angle.sin())
    Symbol { shape, x, y, size: least_size + growth * t }
  })
}

fn main() {
  var rng = random.new(1)
  for turn in [0.5, 0.0, 0.25, 0.87] {
    var ring = List.filled_by(count, i => {
      t = F64(i) / F64(count)
      Symbol.circle((tau * (t + turn)).cos(), (tau * (t + turn)).sin(), 1.0 + 2.0 * t)
    })

    for name in ["the ring", "the shuffled ring"] {
      worst = arrange_in_time("{name}, turned by {turn},", ring).worst_share()
      if worst.to_fixed(6) != "0.299448" { panic("{name} has a worst share of {worst}") }
      rng.shuffle(edit ring)
    }
  }

  for curve in 0..24 { _ = arrange_in_time("curve {curve}", drawn_curve(edit rng)) }
}
