# Notes

## Open questions
- **Should a translation keep the words' gap before the next word?** It keeps only its own. So with
  a gap of 0, as for Chinese, two passages can touch. Keeping the larger would end more lines early.
- **Should gaps add up across a tier with a smaller one?** Over letters with no gap, a word's last
  token is followed by the tokens' gap and then the words' too. Taking just the larger would fit
  more on a line.

## Rules that must always hold
1. Every cell starts level with the first piece that it explains, on the same line.
2. Each tier reads in its original order, and no cell is lost or repeated.
3. No cell runs into its neighbor.
4. Hiding a tier never makes any column wider.
5. A word is split only if it's too wide for a line of its own, and only at a boundary that its
   tiers share. That's one that every shown tier that divides the word has.
6. Nothing sticks out past the width if a permitted break would have prevented it.
7. A tier with nothing on a line takes no room there.
8. In any line, no cell of a translation is above or below a word that its passage doesn't
   translate.
9. A passage starts level with its first word, on the same line, and reads in order with nothing
   lost.
10. A translation flows beneath each line, and doesn't wait for the end of its sentence.
11. A split word's own cell, and any other that covers the whole word, stays with its first part.
12. What can't fit sticks out, and the layout's width says so.

## Other rules that a user would notice
- A shown cell takes at least one unit with its gap, so two empty cells never start at the same x.
- A cell of width 0 is still a cell, and keeps its tier's row. To leave cells out, use `span`.
- A span's share of each column depends only on its pieces' own widths, because of rule 4. So a very
  wide span may widen a column even though other tiers had made enough room in the next one.
- Room that's left over after a piece's last part belongs to the piece's column, not to the part's.
- The last cell that explains a piece is followed by its own tier's gap or the piece's, whichever is
  larger. That's worked out a tier at a time, so words keep at least their gap in every tier with
  columns. A translation keeps only its own gap.
- Hidden words keep their gaps, even at the start of a line, and a line with nothing shown on it is
  left out.
- A part is never split by a finer tier while it's shown, unless it's the whole word.
- The parts of a span wrap along with the words above them. One that covers a whole word lets that
  word be split. But it has to go past each end of the word or share it, and not just be level with it.
- A free translation never widens a column, and a hidden one moves nothing. No other tier can line
  up with it.
- If passages of several shown translations would each end a line early, it ends before the latest
  of their first words. The new line is filled by the usual rules.
