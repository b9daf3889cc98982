# Reviews

## 2027-01-09, at 74bf039

**No bug was found.**

### What was tried
- 60,000 random charts of up to 9 symbols, against a separate model that finds the best of all
  permitted orders. They mixed outlines, labels, frames, requirements and highlights with twins,
  flush and tangent edges and size 0, at decimal offsets and at scales from 1e-100 to 1e100. About
  9,500 had a highlight required below a symbol that isn't, and 3,000 had a cycle. The shares, pieces,
  worst share, badly hidden list, cycles and ties at 0 and 1 all agreed. No visible length was off by
  more than 7e-10 of its edge.
- NaN, infinity, -0 and negative numbers in each argument that takes floats, sizes near the largest
  float, highlights out of range, an empty chart and README.md's three examples.
- Times for 19 layouts of up to 100,000 symbols, each with 15 choices of the other arguments.
  Highlights added at most 0.2 s. A million sparse symbols with half highlighted took 13 s, and a
  cycle through them all was refused in 2 s.

### Gaps for the owner to decide
README.md or NOTES.md allows each of these, but a user could be hurt. A symbol is (x, y, size).

1. **A highlight can be buried by a symbol that it has no requirement with.** Take circles (0, 0, 4),
   (0, 0, 4), (20, 0, 2) and (40, 0, 2), highlight 0 and 3, and require 0 below 2 and 3 below 1. The
   order is 3, 0, 1, 2, so highlight 0 has a share of 0, under 1, which isn't highlighted. The order
   3, 1, 0, 2 obeys both requirements, has the same worst share, and shows both highlights whole.
   Should a highlight still win in the middle, where no requirement is against it? This is part of
   the open question in NOTES.md.
2. **Squares that stand side by side can lose a whole side, on a grid that's worked out across the
   origin.** Take 101 by 101 squares of size 0.1, with x and y at `-5.0 + 0.1 * i`. Then 65 of them
   have a share under 1, and the worst is 0.5. With `0.1 * (i - 50)`, every share is 1. Near the
   origin, the error that's carried from the 5 is more than the rounding that NOTES.md allows for.
   In the same way, circle (0.10000000000000053, 0, 0.1) under circle (0.1, 0, 0.1) has a share of
   0.5, so it isn't listed as badly hidden, though nobody could see it. Should the allowance be wider?
3. **Many labels in one place are slow.** Take 200,000 circles of size 0.5, at random points of a 10
   by 10 grid with a spacing of 1. They take 0.4 s. Give each a label of 0.5 by 0.125 with a corner
   at its center, and they take 140 s. 20,000 twins go from under 0.1 s to 38 s. README.md warns of
   such times where all the symbols overlap, but not that labels can cause them. A label for each of
   100,000 sparse symbols takes just 1.5 s. Are such charts expected?

## 2027-01-09, at 8432bbc

**One bug was found, and it's about time.** No answer was wrong.

### The bug
**A ring of circles that grow steadily takes minutes, where README.md gives seconds.**

The input is n circles, with no other arguments:

```stet
symbols = List.filled_by(n, i => {
  t = F64(i) / F64(n)
  Symbol.circle(-(tau * t).cos(), -(tau * t).sin(), 1.0 + 2.0 * t)
})
```

README.md says that even if all the symbols overlap, "1,000 take under 1 s, and 5,000 up to 25 s".
This chart should take no longer. But the time grows with the cube of the count, and 5,000 take over
four minutes. These are from `stet build`, one at a time:

| n | 500 | 1,000 | 2,000 | 4,000 | 5,000 |
|-|-|-|-|-|-|
| This ring | 0.45 s | 3.2 s | 24 s | 182 s | 256 s |
| The `ring` of bench/main.stet, on the same machine | | 0.56 s | | | 16 s |

- The same 5,000 take 21 s without the two minus signs, which only turns the chart halfway round. So
  the work isn't needed. That way round is slow at other counts, as 4,000 take 156 s.
- It's as slow if the list is shuffled, or if each t is random.
- With sizes from 2.1 to 4, so that every pair overlaps, 4,000 take 44 s.
- It needs smooth data, as from a formula. 2,000 take 8 s if they're rounded to 4 decimals, and under
  2 s with noise of 0.01 in their positions or sizes.

### What was tried
All but the demo went through a separate program, which added the package by `stet add`.
- A search for slow charts, over about 7,800 mixes of layout, sizes and the other arguments, with
  1,000 symbols each. That found the ring.
- 32 large charts, most with 100,000 symbols: dots among up to 1,000 large or concentric circles,
  clustered towns, a winding track, thin labels across the whole chart, a million requirements, and
  one symbol that's required above or below all the rest. None took over 7 s.
- 15,000 charts of 15 to 60 symbols on a grid, with every argument mixed in, against a separate
  model. It checked each choice of the next symbol, the shares, the pieces and their lengths. They
  agreed, except that in 64 charts a tie on paper was split by a step of rounding, as README.md allows.
- Those charts again in the same order, but turned, mirrored, scaled by decimals and moved to map
  coordinates. No share changed by over 0.001.
- 2,209 circular errors among up to 200 symbols, with highlights. Each message named a real cycle.
- The demo, which gives the four percentages that README.md quotes.

There's no new gap for the owner. The three above are still open.
