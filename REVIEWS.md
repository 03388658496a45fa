# Reviews

## 2027-01-09, at fd635df
**No bug found** on input that a real user is likely to have. Seven cases are for the owner, below.

### What was tried
- README.md's two programs, from a project that imports the package, and the demo at several widths
  with tiers hidden.
- An empty stack, no tiers shown, width 0, and lengths, indents and gaps of 2^32 - 1.
- 1.5 million random stacks, from a generator of my own, with up to three translations, ties and
  hidden tiers. Their paragraphs were made to ask one at a time, which changed 221,526 layouts, and
  each change was checked against rules 16 to 18. Nothing panicked, and only 2, 4 and 6 turned up.
- Times, with one argument changed at a time, for verse of up to a million words. Also a word of
  5,000 parts with 100 tiers of notes, which took 0.4 s.

### For the owner to decide
Each was seen, and the worst is first. Words and cells are given by their widths, and every gap is 1.
A paragraph is (first word, first indent, later indent), and "asks" is `avoids_lone_last_word`.

1. **Avoiding lone last words can take time and memory that grow with the square of the text.**
   Repeat the words `[1, 2, 2, 2, 3, 2]` n times. In each repeat, words 0 and 4 begin paragraphs that
   ask, and words 3..5 have the passage `[2, 4, 1]`. A second translation is one passage for the whole
   text, of 8n cells of width 3. Wrap it at width 8:

   | Words | Time | Memory |
   |-|-|-|
   | 12,000 | 3 s | 0.4 GB |
   | 24,000 | 14 s | 1.6 GB |
   | 54,000 | 71 s | 8.5 GB |

   The last takes under 20 ms without the second translation, or if no paragraph asks. I don't count
   it as a bug only because I built the input for it. Half a million words of random verse, with two
   such translations, took at most 2 s, against about 0.1 s without asking. It's worth mending if
   strangers can supply the stacks.
2. **A paragraph can get a lone last word because it asks to avoid one.** Take one repeat from 1, with
   just the first translation, at width 8. If only the first paragraph asks, nothing moves, and the
   second is one line. If both ask, the first moves a word down, its passage outlasts word 4, and the
   second's last word is left alone. So a paragraph's asking can also change the lines above it.
   NOTES.md allows the later breaks to change, but doesn't mention either result.
3. **A translation's cell sticks out, though the next line could hold it.** The words are `[5, 3, 5]`,
   with one passage `[3, 10, 2]`, and the paragraphs are (0, 0, 0) and (1, 6, 0). At width 12 the cell
   of 10 is at x = 6, and the layout is 16 wide. The passage's words go on to a line with no indent.
   Rule 10 (flow beneath each line) wins here over rule 6 (don't stick out).
4. **A move can make a layout stick out that fit before,** as NOTES.md says. The words are five of
   width 2, words 3..5 have the passage `[2, 5]`, and the paragraphs are (0, 0, 0) and (4, 4, 4). At
   width 8 the layout is 8 wide, or 9 if the first paragraph asks.
5. **A tie can split a word that would have stayed whole.** The words are `[12, 3]`, with the parts
   `[5, 3, 5]` and `[3]`, and a span of 17 over the first. At width 16 the parts share a line. Tie the
   words, and the third part moves down, while the span still sticks out. That fits the ticket's
   "oversized anyway", but README.md says "split anyway".
6. **With the words hidden, a move can add a line to a paragraph that doesn't ask.** There are seven
   words, words 5..7 have the passage `[2, 1]`, and paragraphs begin at words 0 and 6. Show only the
   translation, at width 4. It's one line, but if the first paragraph asks, the second gets a line for
   the last cell. The hidden words break as before, so rule 18 holds of them, but not of what's drawn.
7. **A last word stays alone after a whole tie,** which is an open question in NOTES.md. The words are
   `[1, 1, 1, 1, 3]`, in one paragraph that asks, and words 2..4 are tied. At width 8 nothing moves,
   though the tie and the last word would fit on one line.
