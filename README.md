# symbolstack

This Stet package chooses the order in which to draw overlapping circles and squares, as on a bubble
chart. A reader judges a symbol's size from the part of its edge that shows, which is called its
*share*. The package finds the order that gives the most hidden symbol the largest share, and tells
you which parts of each edge show. It moves and resizes nothing, and it takes symbols to be opaque.
It can allow for outlines, labels and a frame, and bring highlighted symbols to the front.

## Getting started
In an empty folder, create a program and add this package to it. In the second command, put the path
of the folder that this README is in.

```sh
stet new . tool empty
stet add PATH/TO/THIS/FOLDER charts/symbolstack
```

Replace all that's in src/main.stet with this.

```stet
import charts/symbolstack { Requirement, Symbol }

fn main() {
  symbols = [
    Symbol.circle(0.0, 0.0, 4.0),  // x, y and diameter
    Symbol.square(2.0, 0.0, 3.0),  // x, y and side
    Symbol.circle(2.2, 0.0, 2.6),
  ]

  stack = symbolstack.arrange(symbols, [Requirement { below: 2, above: 1 }])
  for layer in stack.layers {
    Console.print("draw {layer.index}, which shows {layer.visible_share.to_fixed(2)}")
  }

  for layer in stack.badly_hidden() { Console.print("{layer.index} is badly hidden") }
}
```

Then run `stet run`. It prints the symbols in the order to draw them in, from the bottom up.

```
draw 0, which shows 0.73
draw 2, which shows 0.00
draw 1, which shows 1.00
2 is badly hidden
```

A symbol is named by its index in your list, and a square's sides are always parallel to the axes.
The requirement keeps symbol 2 below symbol 1, even though that buries it. You can leave the
requirements out.

## Using it
Each example here is a whole src/main.stet, and is followed by what it prints.

### Outlines, labels and a frame
Give any of these three arguments to arrange the chart as it's drawn.

```stet
import charts/symbolstack { Rectangle, Symbol }

fn main() {
  stack = symbolstack.arrange(
    [Symbol.square(0.0, 0.0, 4.0), Symbol.square(3.0, 0.0, 4.0)],
    outline_width: 1.0,
    labels: [Rectangle { min_x: 4.0, min_y: 0.0, max_x: 9.0, max_y: 3.0 }],
    frame: Rectangle { min_x: 0.0, min_y: -5.0, max_x: 10.0, max_y: 5.0 },
  )

  for layer in stack.layers {
    Console.print("draw {layer.index}, with {layer.part_in_frame} in the frame")
    Console.print("  it shows {layer.visible_share}, and would show {layer.share_on_top} on top")
  }
}
```
```
draw 1, with 1 in the frame
  it shows 0.375, and would show 0.8125 on top
draw 0, with 0.5 in the frame
  it shows 1, and would show 1 on top
```

| Argument | What it does |
|-|-|
| `outline_width` | Outlines are opaque and centered on the edge, and a square's has sharp corners. So a symbol hides what's beneath it as though its size were greater by the width. Its own edge keeps its size. It's 0 if you leave it out. |
| `labels` | These upright rectangles lie above every symbol, and hide an edge as a square would. They have no outline, and aren't in the order. |
| `frame` | Edge outside this rectangle is cropped, whatever covers it. That doesn't count for or against its symbol. |

### Highlights
List the symbols that should be in front, such as the towns that a reader has selected.

```stet
import charts/symbolstack { Symbol }

fn main() {
  squares = [0.0, 3.0, 6.0].map(x => Symbol.square(x, 0.0, 4.0))
  for layer in symbolstack.arrange(squares, highlighted: [0]).layers {
    Console.print("draw {layer.index}, which shows {layer.visible_share}")
  }
}
```
```
draw 2, which shows 0.625
draw 1, which shows 0.625
draw 0, which shows 1
```

Without the highlight, the order is 0, 1, 2. Just moving 0 to the end of that would leave 1 with a
share of 0.25.

Highlighted symbols go above the others, and below the labels. Each group is still ordered for the
worst-off symbol, though a highlight may leave another badly hidden. The order of your list doesn't
matter, and nor do repeats.

A requirement outranks a highlight. If you require a highlighted symbol to be below one that isn't,
directly or by a chain, both go in the middle: above the rest of the others, and below the rest of
the highlights. That isn't an error. Symbols in the middle are ordered for the worst-off. Of those
that could go next and would have the same share, one that isn't highlighted goes lower than one that
is. A highlight in the middle can still be hidden, even wholly.

### What comes back
`arrange` returns a stack, which has a layer for each symbol.

| Of the stack | What it is |
|-|-|
| `layers` | These are the layers, bottom first. |
| `order()` | This gives just the symbols' indexes, bottom first. |
| `worst_share()` | This is the visible share of the worst-off symbol. |
| `badly_hidden(threshold)` | This gives the layers that show less than the threshold, worst first. The threshold has to be from 0 to 1, and is 0.25 if you leave it out. |

| Of a layer | What it is |
|-|-|
| `index`, `symbol` | These are the symbol's index and the symbol, as you gave it. |
| `visible_share` | This is its visible length, divided by the length of its edge that's in the frame. With under a millionth of its edge there, it's out of view, and has a share of 1. |
| `share_on_top` | This is the share that it would have on top of all the other symbols. If that's low, move a label. |
| `part_in_frame` | This is the part of its whole edge that's in the frame, or 1 if there's no frame. |
| `visible`, `hidden`, `cropped` | These are the pieces of its edge. |

A piece is an `:arc`, with a center, a radius and two angles, or a `:line` between two points. Angles
are in radians, from the x axis toward the y axis.

### Errors
`arrange` reports only the first error that it finds, and looks for them in this order.

| `arrange` fails with | When |
|-|-|
| `:invalid_symbol(index)` | A size is negative, or a symbol reaches a coordinate that isn't finite. |
| `:invalid_requirement(index)` | A requirement names a symbol that isn't in the list. |
| `:invalid_outline_width` | The width is negative or isn't finite, or a symbol that's grown by it would be invalid. |
| `:invalid_frame` | A coordinate isn't finite, or a minimum isn't under its maximum. |
| `:invalid_label(index)` | A coordinate isn't finite, or a minimum is over its maximum. |
| `:invalid_highlight(position)` | The entry at this position in `highlighted` names a symbol that isn't in the list. |
| `:circular(symbols)` | Each of these is required to be below the next, and the last below the first. |

### The demo
demo/main.stet draws one chart as an SVG, both largest first and as arranged here. The worst-off
symbol's share goes from 5% to 34%. A second row adds outlines, a legend and a frame, where that
order leaves 5% again, and arranging the chart as it's drawn gives 26%. To see it, run this in
the package's folder, and open tmp/demo.svg.

```sh
stet build demo/main.stet -o tmp/demo && tmp/demo > tmp/demo.svg
```

## Rounding
### Ticks
Every edge is divided into 2^32 equal steps, which this README and the code call *ticks*. Each place
where two edges cross is rounded to a tick, and all the rest is exact. That has two effects.
- Shares that are equal on paper may be a tick apart, and then they aren't a tie.
- A share is coarser if little of the edge is in the frame. With just a millionth there, one tick is
  0.0002 of it.

### When edges coincide
An edge that lies on another's is hidden only if the two overlap there. So a symbol hides its twin,
and squares that stand side by side hide nothing. In the same way, an edge on the frame's border is in
the frame only if its symbol is inside the frame there.

Numbers such as 0.3 - 0.2 aren't exact, so two edges are taken to coincide if they're apart by no more
than these two allowances together.

| Allowance | Between two symbols | Against a label or the frame |
|-|-|-|
| Wherever the edges lie | It's a billionth of the smaller size. | It's a billionth of the symbol's size. |
| For the rounding of their coordinates | It's what rounding could have moved them by, but at most a millionth of the smaller size. | It's the same, but at most a millionth of the symbol's size. The rectangle's coordinates count for no more than a thousand times that size. |

The upper symbol's size takes in its outline.

### Very small symbols
A symbol of any size above 0 is hidden if it's well inside a cover, which is a symbol or a label that
lies above it. But where a cover's edge crosses it, compare its size with the largest of its own
coordinates and the cover's size.

| Its size, as a part of that | How well its share is measured |
|-|-|
| A billionth | It's right to about a millionth, unless the edges meet at a glancing angle. |
| A trillionth | It's right to about a thousandth, with the same exception. |
| Below about 1e-15 | Rounding can decide it. |

## Speed
To time a chart, run these in the package's folder. The benchmark takes a kind of chart and a number
of symbols. With no arguments, it lists the kinds.

```sh
stet build bench/main.stet -o tmp/bench
tmp/bench sparse 100000
```

These times were measured on one core, and will differ on your machine.

| Chart | Kind | Symbols | Time | Memory |
|-|-|-|-|-|
| Each symbol overlaps a few others. | `sparse` | 100,000 | 1 s | 50 MB |
| | `sparse` | 1,000,000 | 11 s | 500 MB |
| A sparse chart has outlines, a frame and 5,000 labels. | `drawn` | 100,000 | 1 s | 60 MB |
| Half of a sparse chart is highlighted. | `highlighted` | 100,000 | 1 s | 50 MB |
| Each symbol of a sparse chart has a label. | `labeled` | 100,000 | 1.2 s | 80 MB |
| Each symbol overlaps a hundred others. | `crowded` | 100,000 | 5 s | 70 MB |
| All of the symbols overlap, in a ring. | `ring` | 1,000 | 0.2 s | 15 MB |
| | `ring` | 5,000 | 5 s | 140 MB |
| The circles in a ring grow steadily. | `growing` | 5,000 | 5 s | 90 MB |
| All of the symbols lie along one symbol's edge. | `fringe` | 5,000 | 0.1 s | 15 MB |
| | `fringe` | 50,000 | 3 s | 30 MB |
| The circles lie in 100 piles. | `piles` | 200,000 | 0.4 s | 90 MB |
| Each circle in those piles has a label. | `labeled_piles` | 200,000 | 2 minutes | 100 MB |

Three things make a chart costly.
- **All of the symbols overlap.** The time grows at least with the square of the count, and so can the
  memory. Even with smooth data, 1,000 take under 1 s, and 5,000 take up to 25 s. Along a short arc,
  5,000 need up to 400 MB.
- **They all lie along one symbol's edge.** The time grows with the square of the count here too.
- **Many labels and many symbols lie in one place.** Each label is tried on every symbol that it
  overlaps, unless labels already hide all of that symbol. So the time grows with the number of those
  pairs.

## What's proved
These hold for every call that returns an answer or an error. An order is *permitted* if it obeys
the requirements.
- Every symbol appears once in the order, even if it's out of view, with its original shape, size
  and position.
- Every requirement is obeyed, so circular ones never give a stack.
- The highlights are above all the other symbols, as long as no requirement puts a highlight below
  one of those.
- If one does, only the symbols that the requirements force out of place go in the middle, as
  [Highlights](#highlights) describes. There a highlight may be under a symbol that isn't
  highlighted, even if nothing requires that.
- The first thing that's invalid is reported, in the order of the table of errors.
- Valid input is refused only as `:circular`, and only if no order is permitted.
- `worst_share` is the least of the layers' shares. `badly_hidden` lists just the layers whose share
  is under the threshold, worst first.
- Each share is from 0 to 1, and is no more than its layer's `share_on_top`.

Finding which of an edge's [ticks](#ticks) are in the frame, under one label, or under one symbol with
its outline is only tested. Given those measurements, these are proved too.
- Each layer's share is exactly what the labels and the symbols above it leave showing of the ticks
  in the frame, or 1 if it's out of view. No label or symbol is overlooked, even if it hides just
  one tick.
- `share_on_top` is the same with only the labels, and `part_in_frame` counts just the ticks in the
  frame.
- No permitted order gives the worst-off symbol a larger share. With highlights, the comparison is
  only with orders that keep the two rules about them above.
- A layer's `visible` pieces are made from just the ticks that show, its `hidden` pieces from just
  the others in the frame, and its `cropped` pieces from just those outside it. So each tick is in
  exactly one list. Turning ticks into arcs and lines is only tested.

## What's only tested
- The geometry of one symbol under another, under a label or in the frame is compared with a model
  that tests single points, and so is how far an outline reaches. The cases include twins, and shapes
  that are tangent or flush.
- A grid of such pairs is tried at decimal positions on a map, and has to give the shares that it does
  at the origin. So does one in which each cover is out by a billionth.
- The same model checks that the arcs and lines lie where their ticks are.
- Tests check that squares that stand side by side hide nothing of each other.
- They check that nothing shows of a symbol that two overlapping squares cover between them, and that
  no side shows between the frame's border and a square.
- They check what's returned for a symbol of size 0, and how well a very small one is measured.
- They check which symbols, requirements, widths, frames and labels count as invalid, and which
  symbols a `:circular` error names.
- They check how ties are broken, with highlights too, and that the default threshold is 0.25.
- They check that highlighting everything gives the very same answer as highlighting nothing, and that
  the order of the highlights and repeats change nothing.
- It isn't proved that a call ends, or that it doesn't panic. The times are measured, and no limit on
  them is proved.

## What's checked on every call
A call panics if one of these is false.
- The threshold that's given to `badly_hidden` is from 0 to 1.
- The search for neighbors finds only other symbols that are yet to be placed.
- When no order obeys the requirements, a cycle is found among them.
- Where two edges cross, the place is a number and not a NaN.

## Running the proofs and tests
Run these in the package's folder.

```sh
stet prove --thorough
stet test --thorough --scripts
```

A module's tests are beside it, as cover.tests is beside cover.stet. The tests of `arrange` are in
tests/, by subject, and the helpers that they all share are in tests/helpers/. The scripts in test/
try large charts on an optimized build.
