// Prints an SVG of one bubble chart drawn twice: with the largest symbols at the bottom, as most
// charts are, and in the order that the package chooses. Badly hidden symbols are red.
import markup
import random
import symbolstack { Layer, Piece, Requirement, Stack, Symbol }

fn chart() -> List<Symbol> {
  var rng = random.new(7)
  List.filled_by(40, i => Symbol {
    shape: if i % 3 == 0 { :square } else { :circle },
    x: 60.0 + 280.0 * rng.float(),
    y: 100.0 + 280.0 * rng.float(),
    size: 45.0 + 40.0 * rng.float(),
  })
}

// Requirements that leave only one order measure that order.
fn largest_first(symbols: [Symbol]) -> Stack {
  order = List.filled_by(symbols.size, i => i).sorted_by(i => -symbols[i].size)
  chain = List.filled_by(order.size - 1, i => Requirement { below: order[i], above: order[i + 1] })
  symbolstack.arrange(symbols, chain)
}

fn fill(symbol: Symbol, color: Str) -> Html {
  (x, y, radius) = (symbol.x, symbol.y, symbol.size / 2.0)
  match symbol.shape {
    :circle => "<circle cx='{x}' cy='{y}' r='{radius}' fill='{color}'/>"
    :square => "<rect x='{x - radius}' y='{y - radius}' width='{symbol.size}' height='{symbol.size}' fill='{color}'/>"
  }
}

fn path_of(piece: Piece) -> Text {
  match piece {
    :line(line) => "M {line.from.x} {line.from.y} L {line.to.x} {line.to.y}"
    :arc(arc) => {
      // SVG can't draw a whole circle as one arc, so this draws two halves.
      from = arc.point_at(arc.start_angle)
      middle = arc.point_at((arc.start_angle + arc.end_angle) / 2.0)
      to = arc.point_at(arc.end_angle)
      curve = "A {arc.radius} {arc.radius} 0 0 1"
      "M {from.x} {from.y} {curve} {middle.x} {middle.y} {curve} {to.x} {to.y}"
    }
  }
}

fn panel(title: Str, stack: Stack, left: Int) -> Html {
  badly_hidden = stack.badly_hidden().map(layer => layer.index)
  fills = stack.layers.map(layer => {
    fill(layer.symbol, if badly_hidden.has(layer.index) { "#ef6f5e" } else { "#cfe3f2" })
  })

  // The outlines go over all the fills, since only their visible pieces are drawn.
  outlines = stack.layers.flat_map(layer => layer.visible.map(path_of)).join(" ")
  percent = (100.0 * stack.worst_share()).to_fixed(0)
  """
    <g transform='translate({left} 0)'>
    <text x='200' y='32' text-anchor='middle'>{title}: the worst-off shows {percent}%</text>
    {fills}
    <path d='{outlines}' fill='none' stroke='#1d3c55' stroke-width='1.5' stroke-linecap='round'/>
    </g>
    """
}

fn main() {
  symbols = chart()
  picture: Html = """
    <svg xmlns='http://www.w3.org/2000/svg' viewBox='0 0 800 440' font-family='sans-serif'>
    <rect width='800' height='440' fill='white'/>
    {panel("Largest first", largest_first(symbols), 0)}
    {panel("Arranged", symbolstack.arrange(symbols), 400)}
    </svg>
    """

  Console.print(picture.text())
}
