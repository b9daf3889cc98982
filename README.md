# symbolstack

Chooses the order in which to draw overlapping circles and squares, as on a bubble chart, so that
the most hidden one shows as much of its edge as it can. Nothing is moved or resized.

## Using it
Add the package to a Stet program with `stet add PATH/TO/THIS/FOLDER charts/symbolstack`.

```stet
import charts/symbolstack { Requirement, Symbol }

fn main() {
  symbols = [
    Symbol.circle(0.0, 0.0, 4.0),  // x, y and diameter
    Symbol.square(2.0, 0.0, 3.0),  // x, y and side
    Symbol.circle(2.2, 0.0, 2.6),
  ]

  stack = symbolstack.arrange(symbols, [Requirement { below: 2, above: 1 }])
  for layer in stack.layers {
    Console.print("draw {layer.index}, which shows {layer.visible_share.to_fixed(2)}")
  }

  for layer in stack.badly_hidden() { Console.print("{layer.index} is badly hidden") }
}
```
```
draw 0, which shows 0.73
draw 2, which shows 0.00
draw 1, which shows 1.00
2 is badly hidden
```

A symbol is named by its index in your list, and the requirements can be left out.

| Of the stack | What it is |
|-|-|
| `layers` | The symbols, bottom first. Each layer has its `index`, its `symbol`, its `visible_share` from 0 to 1, and the `visible` and `hidden` pieces of its edge. |
| `order()` | Just the indexes, bottom first. |
| `worst_share()` | The visible share of the worst-off symbol. |
| `badly_hidden(threshold)` | The layers that show less than the threshold, worst first. It has to be from 0 to 1, and is 0.25 if you leave it out. |

A piece is an `:arc`, with a center, a radius and two angles, or a `:line` between two points. Angles
are in radians, from the x axis toward the y axis.

| `arrange` fails with | When |
|-|-|
| `:invalid_symbol(index)` | A size is negative, or a symbol reaches a coordinate that isn't finite. |
| `:invalid_requirement(index)` | A requirement names a symbol that isn't in the list. |
| `:circular(symbols)` | Each of these is required to be below the next, and the last below the first. |

demo/main.stet draws one chart as an SVG, both largest first and as arranged here. The worst-off
symbol's share goes from 5% to 34%. To see it:

    stet build demo/main.stet -o tmp/demo && tmp/demo > tmp/demo.svg

## Rounding and speed
Each place where two edges cross is rounded to one of 2^32 steps around the edge, and all the rest is
exact. Edges that are within rounding of each other are taken to coincide, as NOTES.md describes.
Symbols are opaque, and their outlines have no width.

On one core, bench/main.stet arranges 100,000 symbols in about 1 s if each overlaps a few others, and
in 12 s if each overlaps a hundred. A million take 13 s and 500 MB. The time grows at least with the
square of the count if all of them overlap, and so can the memory. Then 1,000 take under 1 s, and
5,000 up to 25 s and 140 MB. If they all lie along one symbol's edge, the time grows that way too,
but 5,000 take 0.1 s and 50,000 take 6 s.

## What's proved
These hold for every call that returns an answer or an error.
- Every symbol appears once in the order, with its original shape, size and position.
- Every requirement is obeyed, so circular ones never give a stack.
- The first invalid symbol is reported, and if there's none, the first invalid requirement.
- Valid input is refused only as `:circular`, and only if no order obeys the requirements.
- `worst_share` is the least of the layers' shares. `badly_hidden` lists just the layers whose share
  is under the threshold, worst first.

The next three take as given the steps that one symbol is measured to hide of another.
- Each layer's share is exactly what the symbols above it leave showing. None of them is overlooked,
  however many there are and however little each one hides.
- No permitted order gives its worst-off symbol a larger share than the returned order does.
- A layer's `visible` pieces are made from just the steps that show, and its `hidden` pieces from
  just the others. Turning steps into arcs and lines is only tested.

## What's only tested
- The geometry of one symbol over another. It's compared with a model that tests single points, on
  twins, tangent and flush symbols too. A grid of such pairs is also tried at decimal positions on a
  map, and has to give the shares that it does at the origin.
- That nothing shows of a symbol that two overlapping squares cover between them.
- That the arcs and lines lie where their steps are, by the same model.
- Which symbols and requirements count as invalid, which symbols a `:circular` error names, how ties
  are broken, and that the default threshold is 0.25.
- That a call ends, and doesn't panic.

## What's checked on every call
A call panics if one of these is false.
- The threshold that's given to `badly_hidden` is from 0 to 1.
- The search for neighbors finds only other symbols that are yet to be placed.
- When no order obeys the requirements, a cycle is found among them.
- Where two edges cross, the place is a number and not a NaN.
