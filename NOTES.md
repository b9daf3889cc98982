# Notes

## Rules that must always hold
1. Every symbol, even one that's out of view, appears once in the order, at its original size and
   position.
2. Every required ordering is obeyed.
3. A circular requirement is returned as an error, and requirements that can be met never are.
4. Within rounding, no permitted order gives the worst-off symbol a larger visible share, on the
   chart as it's drawn and with the same highlights.
5. The visible, hidden and cropped pieces make up each edge exactly once. Within rounding, the visible
   ones are just what a reader sees in that order.
6. The badly hidden symbols are all listed, and no others are.
7. A highlighted symbol is above all that aren't, unless it's required to be below one of them. One
   that isn't highlighted is below all that are, unless it's required to be above one of them. A
   chain of requirements counts too.
8. Highlighting every symbol gives the same answer as highlighting none.
9. Squares that stand side by side, within a billionth of the smaller one's size, hide nothing of each
   other.

## Other rules
- A requirement or a highlight counts even for a symbol that overlaps nothing, is out of view or has
  size 0. Giving a requirement twice changes nothing.
- A symbol that's required to be below itself is a circular requirement.
- Of the symbols that could go next and would have the same share, the larger goes lower, and then the
  earlier in the list. That's unless a highlight breaks the tie.
- With no symbols, the stack is empty and its worst share is 1.
- A symbol of size 0 has no outline, so no width is too large for it. It hides nothing, has no pieces
  and has a share of 1. Its part in the frame is 1 if its center is in or on the frame, and else 0.
- A symbol that's out of view still hides what's beneath it, and its pieces and its part in the frame
  are still measured. Its share on top is 1.
- A label with no area hides nothing.
- No edge shows along a seam. A square or a label hides an edge that it falls short of, from the
  inside, by up to about three billionths of the lower symbol's size, plus twice the rounding that's
  allowed where edges coincide. A square's side is cropped if the frame reaches past it, from the
  outside, by no more than that. That hides the seam between the frame's border and a cover. It hides
  the seam between two covers as long as neither is a square over a million times as large as the
  lower symbol, and any gap between them is within a billionth of the lower symbol's size.
- Very short pieces are kept. Rounding can leave a visible one where a seam crosses an edge, or a
  hidden one where a corner just touches a circle. It's about as long as the error, but at a glancing
  angle it can be millionths of the edge.
