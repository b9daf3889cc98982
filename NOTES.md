# Notes

## Open questions about the spec
None.

## Rules that must always hold
1. Every symbol, even one that's out of view, appears once in the order, at its original size and
   position.
2. Every required ordering is obeyed.
3. A circular requirement is returned as an error, and requirements that can be met never are.
4. Within rounding, no permitted order gives the worst-off symbol a larger visible share, on the
   chart as it's drawn and with the same highlights.
5. The visible, hidden and cropped pieces make up each edge exactly once. Within rounding, the visible
   ones are just what a reader sees in that order.
6. The badly hidden symbols are all listed, and no others are.
7. A highlighted symbol is above all that aren't, unless it's required to be below one of them. One
   that isn't highlighted is below all that are, unless it's required to be above one of them. A
   chain of requirements counts too.
8. With nothing highlighted, or everything, highlights change no answer.
9. Squares that stand side by side, within a billionth of the smaller one's size, hide nothing of each
   other.

## Other rules
- The symbols that are rule 7's exceptions lie above the rest of those that aren't highlighted, and
  below the rest of those that are. Among themselves, they're ordered for the worst-off symbol,
  and a highlight only breaks a tie.
- A highlight counts even if its symbol overlaps nothing, is out of view or has size 0. The order of
  the highlights doesn't matter, and giving one twice changes nothing.
- A requirement is obeyed even if its two symbols don't overlap, and giving it twice changes nothing.
- A symbol that's required to be below itself is a circular requirement.
- Of the symbols that could go next and would have the same share, one that isn't highlighted goes
  lower than one that is. After that the larger goes lower, and then the earlier in the list.
- A square's sides are always parallel to the axes.
- A symbol hides what's beneath it as though its size were greater by the outline width. Its own edge
  is measured and returned at its original size.
- An outline width can be too large only for the chart's own symbols, and not for those of size 0.
- Labels lie above every symbol, even a highlighted one, and hide an edge as a square would. One with
  no area hides nothing.
- Edge outside the frame is cropped, whatever covers it. A share is the visible length divided by the
  length that's in the frame.
- A symbol with under a millionth of its edge in the frame is out of view. Its share is 1, on top too.
  It still hides what's beneath it, and its pieces and its part in the frame are still measured.
- A symbol of size 0 is stacked like any other. It has no outline, hides nothing, has no pieces and
  has a share of 1. Its part in the frame is 1 if its center is in or on the frame, and else 0.
- An edge that lies exactly on another's is hidden only if the two overlap there. So a symbol hides
  its twin, and squares that stand side by side hide nothing. In the same way, an edge on the frame's
  border is in the frame only if its symbol is inside the frame there.
- README.md gives the billionth by which edges may be apart and still coincide. The rounding of their
  coordinates is allowed on top of that, as long as it's under a millionth of the smaller symbol's
  size. That goes for a label or the frame too, but there it's a millionth of the symbol's size, and
  their coordinates count for no more than a thousand times that size. The upper symbol's size takes
  in its outline.
- A square or a label also hides an edge that it falls short of, from the inside, by up to twice that
  rounding and about three billionths of the lower symbol's size. So an edge that runs along the seam
  between two of them is hidden, as long as neither is a square over a million times as large as the
  lower symbol, and any gap between them is within a billionth of the lower symbol's size.
- A square's side is cropped if the frame reaches past it, from the outside, by no more than that. So
  it doesn't show along the seam between the border and a cover.
- Very short pieces are kept. Rounding can leave a visible one where a seam crosses an edge, or a
  hidden one where a corner just touches a circle. It's about as long as the error, but at a glancing
  angle it can be millionths of the edge.
- With no symbols, the stack is empty and its worst share is 1.
- Only the first error is reported. The order is an invalid symbol, requirement, outline width, frame,
  label and highlight, and then a circular requirement.
