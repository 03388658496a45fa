# Notes

## Rules that must always hold
1. Every cell starts level with the first piece that it explains, on the same line. For a passage,
   that's its first cell and its first word.
2. Each tier, even a translation, reads in its original order, and no cell is lost or repeated.
3. No cell runs into its neighbor.
4. Hiding a tier never makes any column wider. Paragraphs, ties and avoiding a lone last word never
   change a column's width.
5. A word that fits where it falls stays whole. It's split only if it's too wide for the line that
   it begins, and only at a boundary that every shown tier that divides it has. Its own cell, and
   any other that covers the whole word, stays with its first part.
6. Nothing sticks out past the width if a permitted break would have prevented it. What can't fit
   does stick out, and the layout's width says so.
7. A tier with nothing on a line takes no room there, and a line with nothing shown is left out.
8. In any line, no cell of a translation is above or below a word that its passage doesn't
   translate.
9. A translation flows beneath each line, and doesn't wait for the end of its sentence, or for a
   line with more room.
10. A paragraph's first word always begins a line, and no cell lies left of its line's indent.
11. Tied words that would fit on a line that they began are parted only for a paragraph or a
    translation.
12. Words that are moved down to avoid a lone last word are all on the same line as that last word.
13. A paragraph's asking to avoid one changes no line above the one that the words leave. It changes
    no other paragraph's lines, except how far down the page they are.
14. Asking never makes a cell stick out that would have fit.
15. The time and memory that asking takes grow in step with the text.

## Other rules that a user would notice
**Columns and gaps**
- A shown cell takes at least one unit with its gap, so two empty cells never start at the same x.
  A cell of width 0 also keeps its tier's row. To leave cells out, use `span`.
- A span's share of each column depends only on its pieces' own widths, because of rule 4. So a very
  wide span may widen a column even though other tiers had made enough room in the next one.
- Room that's left over after a piece's last part belongs to the piece's column, not to the part's.
- The last cell that explains a piece is followed by its own tier's gap or the piece's, whichever is
  larger. That's worked out a tier at a time, so words keep at least their gap in every tier with
  columns, and gaps add up across a tier with a smaller one. Over letters with no gap, a word's last
  token is followed by the tokens' gap and then the words' too.
- Hidden words keep their gaps, even at the start of a line.
- The parts of a span wrap along with the words above them. One that covers a whole word lets that
  word be split. But it has to go past each end of the word or share it, and not just be level with
  it.

**Translations**
- A translation never widens a column, and a hidden one moves nothing. No other tier can line up
  with it.
- It keeps only its own gap before the next word. So with a gap of 0, as for Chinese, two passages
  can touch.
- If passages of several shown translations would each end a line early, it ends before the latest
  of their first words.

**Paragraphs and ties**
- Until a paragraph has shown something, each of its lines has the first indent. So that's where its
  hidden words are wrapped, and where a tie or words that move down to join a lone last word have
  to fit, if the line that they leave would show nothing.
- A paragraph that shows nothing takes no room, but still ends the line before it and cuts a tie.
- A paragraph whose first word isn't there is a `bad_range`, and one that isn't after the previous
  paragraph is `out_of_order`.
- A word whose passage's first cell doesn't fit has run out of room, so its tie moves down with it.
  The passage's other cells aren't measured, so they may still part a tie that has moved down.
- Where a line both runs out of room and has a translation that outlasts its words, it ends there,
  even inside a tie that could have moved down.

**A lone last word**
- A tie that's parted anyway, and whose first word begins a line, counts as the last word only if a
  move makes it whole. Otherwise one word can still join its last, so "a b c d" in one tie ends with
  "c d" at width 5.
- A tie that's parted anyway keeps its word from joining a lone last word if it would fit on a line
  that it began, and not if it's too long for that.
- A cell that would stick out anyway doesn't keep a word from joining a lone last word, even if the
  move makes it stick out further.
