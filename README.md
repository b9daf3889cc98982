# symbolstack

Chooses the order in which to draw overlapping circles and squares, as on a bubble chart, so that
the most hidden one shows as much of its edge as it can. Nothing is moved or resized. It can allow
for outlines, labels and a frame, and bring highlighted symbols to the front.

## Using it
Add the package to a Stet program with `stet add PATH/TO/THIS/FOLDER charts/symbolstack`.

```stet
import charts/symbolstack { Requirement, Symbol }

fn main() {
  symbols = [
    Symbol.circle(0.0, 0.0, 4.0),  // x, y and diameter
    Symbol.square(2.0, 0.0, 3.0),  // x, y and side
    Symbol.circle(2.2, 0.0, 2.6),
  ]

  stack = symbolstack.arrange(symbols, [Requirement { below: 2, above: 1 }])
  for layer in stack.layers {
    Console.print("draw {layer.index}, which shows {layer.visible_share.to_fixed(2)}")
  }

  for layer in stack.badly_hidden() { Console.print("{layer.index} is badly hidden") }
}
```
```
draw 0, which shows 0.73
draw 2, which shows 0.00
draw 1, which shows 1.00
2 is badly hidden
```

A symbol is named by its index in your list, and the requirements can be left out. A square's sides
are always parallel to the axes.

### Outlines, labels and a frame
Give any of these to arrange the chart as it's drawn.

```stet
import charts/symbolstack { Rectangle, Symbol }

fn main() {
  stack = symbolstack.arrange(
    [Symbol.square(0.0, 0.0, 4.0), Symbol.square(3.0, 0.0, 4.0)],
    outline_width: 1.0,
    labels: [Rectangle { min_x: 4.0, min_y: 0.0, max_x: 9.0, max_y: 3.0 }],
    frame: Rectangle { min_x: 0.0, min_y: -5.0, max_x: 10.0, max_y: 5.0 },
  )

  for layer in stack.layers {
    Console.print("draw {layer.index}, with {layer.part_in_frame} in the frame")
    Console.print("  it shows {layer.visible_share}, and would show {layer.share_on_top} on top")
  }
}
```
```
draw 1, with 1 in the frame
  it shows 0.375, and would show 0.8125 on top
draw 0, with 0.5 in the frame
  it shows 1, and would show 1 on top
```

| Argument | What it does |
|-|-|
| `outline_width` | Outlines are opaque and centered on the edge, and a square's has sharp corners. So a symbol hides what's beneath it as though its size were greater by the width. Its own edge keeps its size. It's 0 if you leave it out. |
| `labels` | These upright rectangles lie above every symbol, and hide an edge as a square would. They have no outline, and aren't in the order. |
| `frame` | Edge outside this rectangle is cropped, whatever covers it. That doesn't count for or against its symbol. |

### Highlights
List the symbols that should be in front, such as the towns that a reader has selected.

```stet
import charts/symbolstack { Symbol }

fn main() {
  squares = [0.0, 3.0, 6.0].map(x => Symbol.square(x, 0.0, 4.0))
  for layer in symbolstack.arrange(squares, highlighted: [0]).layers {
    Console.print("draw {layer.index}, which shows {layer.visible_share}")
  }
}
```
```
draw 2, which shows 0.625
draw 1, which shows 0.625
draw 0, which shows 1
```

Without the highlight, the order is 0, 1, 2. Just moving 0 to the end of that would leave 1 with a
share of 0.25.

Highlighted symbols go above the others, and below the labels. Each group is still ordered for the
worst-off symbol, though a highlight may leave another badly hidden. The order of your list doesn't
matter, and nor do repeats.

A requirement outranks a highlight. If you require a highlighted symbol to be below one that isn't,
directly or by a chain, both go in the middle: above the rest of the others, and below the rest of
the highlights. That isn't an error. Symbols in the middle are ordered for the worst-off. Of those
that could go next and would have the same share, one that isn't highlighted goes lower than one that
is. A highlight in the middle can still be hidden, even wholly.

### What comes back
| Of the stack | What it is |
|-|-|
| `layers` | The symbols, bottom first. |
| `order()` | Just the indexes, bottom first. |
| `worst_share()` | The visible share of the worst-off symbol. |
| `badly_hidden(threshold)` | The layers that show less than the threshold, worst first. It has to be from 0 to 1, and is 0.25 if you leave it out. |

| Of a layer | What it is |
|-|-|
| `index`, `symbol` | The symbol, as you gave it. |
| `visible_share` | Its visible length, divided by the length of its edge that's in the frame. With under a millionth of its edge there, it's out of view, and has a share of 1. |
| `share_on_top` | The share that it would have on top of all the other symbols. If that's low, move a label. |
| `part_in_frame` | The part of its whole edge that's in the frame, or 1 if there's no frame. |
| `visible`, `hidden`, `cropped` | The pieces of its edge. |

A piece is an `:arc`, with a center, a radius and two angles, or a `:line` between two points. Angles
are in radians, from the x axis toward the y axis.

| `arrange` fails with | When |
|-|-|
| `:invalid_symbol(index)` | A size is negative, or a symbol reaches a coordinate that isn't finite. |
| `:invalid_requirement(index)` | A requirement names a symbol that isn't in the list. |
| `:invalid_outline_width` | The width is negative or isn't finite, or a symbol that's grown by it would be invalid. |
| `:invalid_frame` | A coordinate isn't finite, or a minimum isn't under its maximum. |
| `:invalid_label(index)` | A coordinate isn't finite, or a minimum is over its maximum. |
| `:invalid_highlight(position)` | The entry at this position in `highlighted` names a symbol that isn't in the list. |
| `:circular(symbols)` | Each of these is required to be below the next, and the last below the first. |

demo/main.stet draws one chart as an SVG, both largest first and as arranged here. The worst-off
symbol's share goes from 5% to 34%. A second row adds outlines, a legend and a frame, where that
order leaves 5% again, and arranging the chart as it's drawn gives 26%. To see it:

    stet build demo/main.stet -o tmp/demo && tmp/demo > tmp/demo.svg

## When edges coincide
An edge that lies on another's is hidden only if the two overlap there. So a symbol hides its twin,
and squares that stand side by side hide nothing. In the same way, an edge on the frame's border is in
the frame only if its symbol is inside the frame there.

Numbers such as 0.3 - 0.2 aren't exact, so two edges are taken to coincide if they're apart by no more
than these two allowances together.

| Allowance | Between two symbols | Against a label or the frame |
|-|-|-|
| Wherever the edges lie | A billionth of the smaller size. | A billionth of the symbol's size. |
| For the rounding of their coordinates | Up to a millionth of the smaller size. | Up to a millionth of the symbol's size. The rectangle's coordinates count for no more than a thousand times that size. |

The upper symbol's size takes in its outline.

## Rounding and speed
Each place where two edges cross is rounded to one of 2^32 steps around the edge, and all the rest is
exact. So a share is coarser if little of the edge is in the frame: with just a millionth there, one
step is 0.0002 of it. Shares that are equal on paper may be a step apart, and then aren't a tie.
Symbols are opaque.

A symbol of any size above 0 is hidden if it's well inside a cover. But where a cover's edge crosses
it, compare its size with the largest of its own coordinates and the cover's size. At a billionth of
that, its share is right to about a millionth, and at a trillionth to about a thousandth, unless the
edges meet at a glancing angle. Below about 1e-15 of it, rounding can decide the share.

On one core, bench/main.stet arranges 100,000 symbols in about 1 s if each overlaps a few others, and
in 12 s if each overlaps a hundred. A million take 13 s and 500 MB. The time grows at least with the
square of the count if all of them overlap, and so can the memory. Then 1,000 take under 1 s, and
5,000 up to 25 s. That goes for smooth data too, such as a ring of growing circles. 5,000 in a ring
need about 140 MB, and along a short arc up to 400 MB. If they all lie along one symbol's edge, the
time grows that way too, but 5,000 take 0.1 s and 50,000 take 6 s. With outlines, a frame and 5,000
labels, the sparse 100,000 still take about 1 s, as they do with half of them highlighted.

Labels are costly where many of them and many symbols lie in one place. Each label is tried on every
symbol that it overlaps, unless labels already hide all of that symbol, so the time grows with the
number of those pairs. A label for each of the sparse 100,000 adds under 1 s. But 200,000 circles in
100 piles take under 1 s without labels, and about 2 minutes with a label each.

## What's proved
These hold for every call that returns an answer or an error. An order is *permitted* if it obeys
the requirements.
- Every symbol appears once in the order, even if it's out of view, with its original shape, size
  and position.
- Every requirement is obeyed, so circular ones never give a stack.
- The highlights are above all the other symbols, as long as no requirement puts a highlight below
  one of those.
- If one does, only the symbols that the requirements force out of place go in the middle, as
  [Highlights](#highlights) describes. There a highlight may be under a symbol that isn't
  highlighted, even if nothing requires that.
- The first thing that's invalid is reported, in the order of the table of errors.
- Valid input is refused only as `:circular`, and only if no order is permitted.
- `worst_share` is the least of the layers' shares. `badly_hidden` lists just the layers whose share
  is under the threshold, worst first.
- Each share is from 0 to 1, and is no more than its layer's `share_on_top`.

An edge is measured in 2^32 steps. Finding which of them are in the frame, under one label, or under
one symbol with its outline is only tested. Given those measurements, these are proved too.
- Each layer's share is exactly what the labels and the symbols above it leave showing of the steps
  in the frame, or 1 if it's out of view. No label or symbol is overlooked, even if it hides just
  one step.
- `share_on_top` is the same with only the labels, and `part_in_frame` counts just the steps in the
  frame.
- No permitted order gives the worst-off symbol a larger share. With highlights, the comparison is
  only with orders that keep the two rules about them above.
- A layer's `visible` pieces are made from just the steps that show, its `hidden` pieces from just
  the others in the frame, and its `cropped` pieces from just those outside it. So each step is in
  exactly one list. Turning steps into arcs and lines is only tested.

## What's only tested
- The geometry of one symbol under another, under a label or in the frame, and how far an outline
  reaches. It's compared with a model that tests single points, on twins, tangent and flush shapes
  too. A grid of such pairs is also tried at decimal positions on a map, and has to give the shares
  that it does at the origin. So does one in which each cover is out by a billionth.
- That squares that stand side by side hide nothing of each other.
- That nothing shows of a symbol that two overlapping squares cover between them, and that no side
  shows between the frame's border and a square.
- What's returned for a symbol of size 0, and how well a very small one is measured.
- That the arcs and lines lie where their steps are, by the same model.
- Which symbols, requirements, widths, frames and labels count as invalid, which symbols a
  `:circular` error names, how ties are broken, with highlights too, and that the default threshold
  is 0.25.
- That highlighting everything gives the very same answer as highlighting nothing, and that the order
  of the highlights and repeats change nothing.
- That a call ends, and doesn't panic. The times are measured, and no limit on them is proved.

## What's checked on every call
A call panics if one of these is false.
- The threshold that's given to `badly_hidden` is from 0 to 1.
- The search for neighbors finds only other symbols that are yet to be placed.
- When no order obeys the requirements, a cycle is found among them.
- Where two edges cross, the place is a number and not a NaN.
