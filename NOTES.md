# Notes

## Open questions about the spec
- **What happens to a split word's own cell?** The package has only its width, so it can't cut it.
  The cell, and any other that covers the whole word, stays with the first part. "A boundary they
  share" is taken to be one that every shown tier that divides the word has.
- **What if something is wider than the line, and has no shared boundary?** Nothing may be lost, so
  it sticks out, and the layout says so.
- **Where does the free translation go?** It's taken to be a cell like any other at its start, level
  with its first word, and then to run on beneath each line, not to wait for the sentence's end.

## Rules that must always hold
1. Every cell starts level with the first piece that it explains, on the same line.
2. Each tier reads in its original order, and no cell is lost or repeated.
3. No cell runs into its neighbor.
4. Hiding a tier never makes any column wider.
5. A word is split only if it's too wide for a line of its own, and only at a boundary that its
   tiers share.
6. Nothing sticks out past the width if a permitted break would have prevented it.
7. A tier with nothing on a line takes no room there.
