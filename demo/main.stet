// Prints an SVG of one bubble chart drawn four times. Badly hidden symbols are red.
//
// The top row has the largest symbols at the bottom, as most charts do, and then the order that the
// package chooses. The bottom row adds outlines, a legend and a frame. It has that same order, and
// then the one that the package chooses when it's told about them.
import markup
import random
import symbolstack { Layer, Piece, Rectangle, Requirement, Stack, Symbol }

const outline_width = 3.0
const legend = Rectangle { min_x: 262.0, min_y: 100.0, max_x: 340.0, max_y: 126.0 }
const frame = Rectangle { min_x: 60.0, min_y: 90.0, max_x: 350.0, max_y: 370.0 }

fn chart() -> List<Symbol> {
  var rng = random.new(7)
  List.filled_by(40, i => Symbol {
    shape: if i % 3 == 0 { :square } else { :circle },
    x: 60.0 + 280.0 * rng.float(),
    y: 100.0 + 280.0 * rng.float(),
    size: 45.0 + 40.0 * rng.float(),
  })
}

// Requirements that leave only one order measure that order.
fn chain(order: [Int]) -> List<Requirement> {
  List.filled_by(order.size - 1, i => Requirement { below: order[i], above: order[i + 1] })
}

fn largest_first(symbols: [Symbol]) -> Stack {
  order = List.filled_by(symbols.size, i => i).sorted_by(i => -symbols[i].size)
  symbolstack.arrange(symbols, chain(order))
}

fn as_drawn(symbols: [Symbol], required: [Requirement]) -> Stack {
  symbolstack.arrange(symbols, required, outline_width, [legend], frame)
}

fn fill(symbol: Symbol, color: Str) -> Html {
  (x, y, radius) = (symbol.x, symbol.y, symbol.size / 2.0)
  match symbol.shape {
    :circle => "<circle cx='{x}' cy='{y}' r='{radius}' fill='{color}'/>"
    :square => "<rect x='{x - radius}' y='{y - radius}' width='{symbol.size}' height='{symbol.size}' fill='{color}'/>"
  }
}

fn path_of(piece: Piece) -> Text {
  match piece {
    :line(line) => "M {line.from.x} {line.from.y} L {line.to.x} {line.to.y}"
    :arc(arc) => {
      // SVG can't draw a whole circle as one arc, so this draws two halves.
      from = arc.point_at(arc.start_angle)
      middle = arc.point_at((arc.start_angle + arc.end_angle) / 2.0)
      to = arc.point_at(arc.end_angle)
      curve = "A {arc.radius} {arc.radius} 0 0 1"
      "M {from.x} {from.y} {curve} {middle.x} {middle.y} {curve} {to.x} {to.y}"
    }
  }
}

fn fills_of(stack: Stack) -> List<Html> {
  badly_hidden = stack.badly_hidden().map(layer => layer.index)
  stack.layers.map(layer => {
    fill(layer.symbol, if badly_hidden.has(layer.index) { "#ef6f5e" } else { "#cfe3f2" })
  })
}

fn heading(title: Str, stack: Stack) -> Html {
  percent = (100.0 * stack.worst_share()).to_fixed(0)
  "<text x='200' y='32' text-anchor='middle'>{title}: the worst-off shows {percent}%</text>"
}

fn panel(title: Str, stack: Stack, left: Int) -> Html {
  // The outlines go over all the fills, since only their visible pieces are drawn.
  outlines = stack.layers.flat_map(layer => layer.visible.map(path_of)).join(" ")
  """
    <g transform='translate({left} 0)'>
    {heading(title, stack)}
    {fills_of(stack)}
    <path d='{outlines}' fill='none' stroke='#1d3c55' stroke-width='1.5' stroke-linecap='round'/>
    </g>
    """
}

fn path_around(box: Rectangle) -> Text {
  "M {box.min_x} {box.min_y} H {box.max_x} V {box.max_y} H {box.min_x} Z"
}

// It's painted as a real chart is. Then the visible pieces are traced in white, and the cropped
// ones in gray.
fn drawn_panel(title: Str, stack: Stack, left: Int) -> Html {
  visible = stack.layers.flat_map(layer => layer.visible.map(path_of)).join(" ")
  cropped = stack.layers.flat_map(layer => layer.cropped.map(path_of)).join(" ")
  """
    <g transform='translate({left} 440)'>
    <g stroke='#1d3c55' stroke-width='{outline_width}'>{fills_of(stack)}</g>
    <path d='{path_around(legend)}' fill='#f5e6b3'/>
    <text x='301' y='118' text-anchor='middle'>Legend</text>
    <path d='M 0 0 H 400 V 440 H 0 Z {path_around(frame)}' fill='white' fill-rule='evenodd'/>
    <path d='{visible}' fill='none' stroke='white'/>
    <path d='{cropped}' fill='none' stroke='#c8c8c8'/>
    <path d='{path_around(frame)}' fill='none' stroke='black'/>
    {heading(title, stack)}
    </g>
    """
}

fn main() {
  symbols = chart()
  plain = symbolstack.arrange(symbols)
  picture: Html = """
    <svg xmlns='http://www.w3.org/2000/svg' viewBox='0 0 800 880' font-family='sans-serif'>
    <rect width='800' height='880' fill='white'/>
    {panel("Largest first", largest_first(symbols), 0)}
    {panel("Arranged", plain, 400)}
    {drawn_panel("The same order", as_drawn(symbols, chain(plain.order())), 0)}
    {drawn_panel("Arranged as drawn", as_drawn(symbols, []), 400)}
    </svg>
    """

  Console.print(picture.text())
}
