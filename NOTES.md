# Notes

## Open questions about the spec
- **What are "those that remain badly hidden"?** They're taken to be symbols, and the spec gives no
  threshold. So the caller chooses one, and by default it's less than a quarter of the edge showing.
  In case edge pieces were meant, each symbol's hidden pieces are returned too.
- **Is an edge hidden where it lies exactly on another's?** Here it's hidden only if the two symbols
  overlap there. So a symbol hides its twin, and squares that stand side by side hide nothing.
- **Can a square be turned?** Here its sides are always parallel to the axes.
- **Should very short pieces be dropped?** Here they're kept. Rounding can leave a visible one where
  a seam between two covers crosses an edge, or a hidden one where a corner just touches a circle.
  It's about as long as the error, but at a glancing angle it can be millionths of the edge. Dropping
  them would take a least length, and would lose real pieces that are as short.
- **Will programs in other languages import it?** Here only Stet programs can, since nothing is an
  `export fn`.

## Rules that must always hold
1. Every symbol appears once in the order, at its original size and position.
2. Every required ordering is obeyed.
3. A circular requirement is returned as an error, and requirements that can be met never are.
4. Within rounding, no permitted order gives the worst-off symbol a larger visible share.
5. Within rounding, the edge that's reported as visible is just what a reader sees in that order.
6. The badly hidden symbols are all listed, and no others are.

## Other rules
- A requirement is obeyed even if its two symbols don't overlap, and giving it twice changes nothing.
- A symbol that's required to be below itself is a circular requirement.
- Of the symbols that would show equally much, the larger goes lower, and then the earlier in the list.
- A symbol of size 0 is stacked like any other. It hides nothing, has no pieces and has a share of 1.
- A symbol's edge is taken to coincide with that of one above it if they're apart by no more than the
  rounding of their coordinates, as long as that's under a millionth of the smaller symbol's size.
- A square also hides an edge that it falls short of, from the inside, by up to twice that and a
  billionth of the lower symbol's size. So an edge that runs along the seam between two squares is
  hidden, as long as neither is over a million times as large as the lower symbol.
- With no symbols, the stack is empty and its worst share is 1.
- An invalid symbol is reported before an invalid requirement, and both before a circular one. Only
  the first is reported.
