// Times the package on one kind of chart. Its arguments are the kind and the number of symbols.
import math { tau }
import random { Rng }
import symbolstack { Rectangle, Requirement, Shape, Stack, Symbol }

type Chart =
  | sparse
  | crowded
  | heap
  | twins
  | concentric
  | row
  | ring
  | growing
  | fringe
  | chain
  | drawn
  | highlighted
  | piles
  | labeled_piles
  | labeled

fn symbol_of(chart: Chart, index: Int, count: Int, edit rng: Rng) -> Symbol {
  shape: Shape = if rng.chance(0.5) { :circle } else { :square }
  (x, y, size) = (rng.float(), rng.float(), 1.0 + 4.0 * rng.float().powi(3))
  (fraction, root) = (F64(index) / F64(count), F64(count).sqrt())
  (ring_x, ring_y) = ((tau * fraction).cos(), (tau * fraction).sin())
  match chart {
    // Each symbol overlaps about 4 others.
    :sparse | :chain | :drawn | :highlighted | :labeled => Symbol {
      shape,
      x: 2.0 * root * x,
      y: 2.0 * root * y,
      size,
    }
    // Each overlaps about 100.
    :crowded => Symbol { shape, x: 0.4 * root * x, y: 0.4 * root * y, size }
    // In the next five, all of the symbols overlap each other.
    :heap => Symbol { shape, x: 0.7 * x, y: 0.7 * y, size }
    :twins => Symbol.circle(0.0, 0.0, 1.0)
    :concentric => Symbol.circle(0.0, 0.0, size)
    :row => Symbol.circle(fraction, 0.0, 2.0)
    :ring => Symbol.circle(ring_x, ring_y, 3.0)
    // Each overlaps most of the others, and is a little larger than the last.
    :growing => Symbol.circle(-ring_x, -ring_y, 1.0 + 2.0 * fraction)
    // These lie in 100 piles of twins.
    :piles | :labeled_piles => Symbol.circle((10.0 * x).floor(), (10.0 * y).floor(), 0.5)
    // One large circle has all the others along its edge.
    :fringe if index == 0 => Symbol.circle(0.0, 0.0, 2.0)
    :fringe => Symbol.circle(ring_x, ring_y, 6.0 / F64(count))
  }
}

// Adds outlines, a label for every 20 symbols, and a frame that crops a third of the chart.
fn arrange_as_drawn(symbols: [Symbol], edit rng: Rng) -> Stack {
  width = 2.0 * F64(symbols.size).sqrt()
  labels = List.filled_by(symbols.size / 20, _ => {
    (x, y) = (width * rng.float(), width * rng.float())
    Rectangle { min_x: x, min_y: y, max_x: x + 6.0, max_y: y + 1.5 }
  })

  (low, high) = (0.1 * width, 0.9 * width)
  frame = Rectangle { min_x: low, min_y: low, max_x: high, max_y: high }
  symbolstack.arrange(symbols, [], 0.2, labels, frame)
}

// It has a corner at the symbol's center.
fn label_for(symbol: Symbol) -> Rectangle {
  (x, y) = (symbol.x, symbol.y)
  Rectangle { min_x: x, min_y: y, max_x: x + symbol.size, max_y: y + symbol.size / 4.0 }
}

fn main() -> u8 {
  if Env.args() is [kind, number]
      and Chart.from_name(kind.utf8_lossy()) is some(chart)
      and number.to_int() is some(count)
      and count > 0 {
    var rng = random.new(1), symbols = List<Symbol>(), required = List<Requirement>()
    for index in 0..count {
      symbols.push(symbol_of(chart, index, count, edit rng))
      if chart is :chain and index > 0 {
        required.push(Requirement { below: index - 1, above: index })
      }
    }

    start = Clock.monotonic()
    stack = if chart is :drawn {
      arrange_as_drawn(symbols, edit rng)
    } else if chart is :highlighted {
      symbolstack.arrange(symbols, highlighted: List.filled_by(count / 2, i => 2 * i))
    } else if chart is :labeled or chart is :labeled_piles {
      symbolstack.arrange(symbols, labels: symbols.map(label_for))
    } else {
      symbolstack.arrange(symbols, required)
    }

    time = Clock.monotonic() - start
    Console.print(
      "{chart.name}: {stack.layers.size} symbols, worst share {stack.worst_share().to_fixed(4)}, {time}"
    )
    return 0
  }

  Log.line("usage: bench KIND COUNT, where KIND is one of {Chart.all}")
  2
}
