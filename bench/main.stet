// Times the package on one kind of chart. Its arguments are the kind and the number of symbols.
import math { tau }
import random { Rng }
import symbolstack { Rectangle, Requirement, Symbol }

type Kind =
  | sparse
  | crowded
  | heap
  | twins
  | concentric
  | row
  | ring
  | growing
  | fringe
  | chain
  | drawn
  | highlighted
  | piles
  | labeled_piles
  | labeled

// All that's passed to `arrange`.
data Arguments {
  symbols: List<Symbol>,
  required: List<Requirement> = [],
  outline_width: F64 = 0.0,
  labels: List<Rectangle> = [],
  frame: Rectangle? = none,
  highlighted: List<Int> = [],
}

fn arguments_for(kind: Kind, count: Size) -> Arguments {
  var rng = random.new(1)

  // In a square this wide, each scattered symbol overlaps about 4 others.
  width = 2.0 * F64(count).sqrt()
  match kind {
    :sparse => Arguments { symbols: scattered(count, width, edit rng) }

    // Each symbol overlaps about 100 others.
    :crowded => Arguments { symbols: scattered(count, 0.4 * F64(count).sqrt(), edit rng) }

    // In the next five, all of the symbols overlap each other.
    :heap => Arguments { symbols: scattered(count, 0.7, edit rng) }
    :twins => Arguments { symbols: List.filled(count, Symbol.circle(0.0, 0.0, 1.0)) }
    :concentric => Arguments {
      symbols: scattered(count, 0.0, edit rng).map(symbol => Symbol { ..symbol, shape: :circle }),
    }
    :row => Arguments { symbols: fractions(count).map(t => Symbol.circle(t, 0.0, 2.0)) }
    :ring => Arguments { symbols: fractions(count).map(t => on_ring(t, 3.0)) }

    // Each overlaps most of the others, and is a little larger than the last.
    :growing => Arguments {
      symbols: fractions(count).map(t => {
        Symbol.circle(-(tau * t).cos(), -(tau * t).sin(), 1.0 + 2.0 * t)
      }),
    }

    // One large circle has all the others along its edge.
    :fringe => {
      beads = fractions(count)[1..].map(t => on_ring(t, 6.0 / F64(count)))
      Arguments { symbols: [Symbol.circle(0.0, 0.0, 2.0)] + beads }
    }

    // Each symbol is required to be below the next.
    :chain => Arguments {
      symbols: scattered(count, width, edit rng),
      required: List.filled_by(count - 1, i => Requirement { below: i, above: i + 1 }),
    }

    // There's a label for every 20 symbols, and the frame crops a third of the chart.
    :drawn => Arguments {
      symbols: scattered(count, width, edit rng),
      outline_width: 0.2,
      labels: List.filled_by(count / 20, _ => {
        (x, y) = (width * rng.float(), width * rng.float())
        Rectangle { min_x: x, min_y: y, max_x: x + 6.0, max_y: y + 1.5 }
      }),
      frame: Rectangle {
        min_x: 0.1 * width,
        min_y: 0.1 * width,
        max_x: 0.9 * width,
        max_y: 0.9 * width,
      },
    }
    :highlighted => Arguments {
      symbols: scattered(count, width, edit rng),
      highlighted: List.filled_by(count / 2, i => 2 * i),
    }
    :piles => Arguments { symbols: in_piles(count, edit rng) }
    :labeled_piles => with_a_label_each(in_piles(count, edit rng))
    :labeled => with_a_label_each(scattered(count, width, edit rng))
  }
}

// Symbols of mixed shapes and sizes, with their centers in a square of the given width.
fn scattered(count: Size, width: F64, edit rng: Rng) -> List<Symbol> {
  List.filled_by(count, _ => Symbol {
    shape: if rng.chance(0.5) { :circle } else { :square },
    x: width * rng.float(),
    y: width * rng.float(),
    size: 1.0 + 4.0 * rng.float().powi(3),
  })
}

// These lie in 100 piles of twins.
fn in_piles(count: Size, edit rng: Rng) -> List<Symbol> {
  scattered(count, 10.0, edit rng).map(near => Symbol.circle(near.x.floor(), near.y.floor(), 0.5))
}

// They're evenly spaced, from 0 up to 1.
fn fractions(count: Size) -> List<F64> { List.filled_by(count, i => F64(i) / F64(count)) }

// A circle that's a fraction of the way around a ring of radius 1.
fn on_ring(fraction: F64, size: F64) -> Symbol {
  Symbol.circle((tau * fraction).cos(), (tau * fraction).sin(), size)
}

// Each label has a corner at its symbol's center.
fn with_a_label_each(take symbols: List<Symbol>) -> Arguments {
  labels = symbols.map(symbol => {
    (x, y) = (symbol.x, symbol.y)
    Rectangle { min_x: x, min_y: y, max_x: x + symbol.size, max_y: y + symbol.size / 4.0 }
  })

  Arguments { symbols, labels }
}

fn main() -> u8 {
  if Env.args() is [name, number]
      and Kind.from_name(name.utf8_lossy()) is some(kind)
      and number.to_int() is some(count)
      and count > 0 {
    Arguments { symbols, required, outline_width, labels, frame, highlighted } =
      arguments_for(kind, count)
    start = Clock.monotonic()
    stack = symbolstack.arrange(symbols, required, outline_width, labels, frame, highlighted)
    time = Clock.monotonic() - start
    Console.print(
      "{kind.name}: {stack.layers.size} symbols, worst share {stack.worst_share().to_fixed(4)}, {time}"
    )
    return 0
  }

  Log.line("usage: bench KIND COUNT, where KIND is one of {Kind.all}")
  2
}
