# Reviews
The owner has decided all the cases below. 1, 2, 4, 6, 7 and 8 have been mended, and no longer
happen. The others stand as built.

## 2027-01-09, at fd635df
**No bug found** on input that a real user is likely to have. Seven cases are for the owner, below.

### What was tried
- README.md's two programs, from a project that imports the package, and the demo at several widths
  with tiers hidden.
- An empty stack, no tiers shown, width 0, and lengths, indents and gaps of 2^32 - 1.
- 1.5 million random stacks, from a generator of my own, with up to three translations, ties and
  hidden tiers. Their paragraphs were made to ask one at a time, which changed 221,526 layouts, and
  each change was checked against rules 16 to 18. Nothing panicked, and only 2, 4 and 6 turned up.
- Times, with one argument changed at a time, for verse of up to a million words. Also a word of
  5,000 parts with 100 tiers of notes, which took 0.4 s.

### For the owner to decide
Each was seen, and the worst is first. Words and cells are given by their widths, and every gap is 1.
A paragraph is (first word, first indent, later indent), and "asks" is `avoids_lone_last_word`.

1. **Avoiding lone last words can take time and memory that grow with the square of the text.**
   Repeat the words `[1, 2, 2, 2, 3, 2]` n times. In each repeat, words 0 and 4 begin paragraphs that
   ask, and words 3..5 have the passage `[2, 4, 1]`. A second translation is one passage for the whole
   text, of 8n cells of width 3. Wrap it at width 8:

   | Words | Time | Memory |
   |-|-|-|
   | 12,000 | 3 s | 0.4 GB |
   | 24,000 | 14 s | 1.6 GB |
   | 54,000 | 71 s | 8.5 GB |

   The last takes under 20 ms without the second translation, or if no paragraph asks. I don't count
   it as a bug only because I built the input for it. Half a million words of random verse, with two
   such translations, took at most 2 s, against about 0.1 s without asking. It's worth mending if
   strangers can supply the stacks.
2. **A paragraph can get a lone last word because it asks to avoid one.** Take one repeat from 1, with
   just the first translation, at width 8. If only the first paragraph asks, nothing moves, and the
   second is one line. If both ask, the first moves a word down, its passage outlasts word 4, and the
   second's last word is left alone. So a paragraph's asking can also change the lines above it.
   NOTES.md allows the later breaks to change, but doesn't mention either result.
3. **A translation's cell sticks out, though the next line could hold it.** The words are `[5, 3, 5]`,
   with one passage `[3, 10, 2]`, and the paragraphs are (0, 0, 0) and (1, 6, 0). At width 12 the cell
   of 10 is at x = 6, and the layout is 16 wide. The passage's words go on to a line with no indent.
   Rule 10 (flow beneath each line) wins here over rule 6 (don't stick out).
4. **A move can make a layout stick out that fit before,** as NOTES.md says. The words are five of
   width 2, words 3..5 have the passage `[2, 5]`, and the paragraphs are (0, 0, 0) and (4, 4, 4). At
   width 8 the layout is 8 wide, or 9 if the first paragraph asks.
5. **A tie can split a word that would have stayed whole.** The words are `[12, 3]`, with the parts
   `[5, 3, 5]` and `[3]`, and a span of 17 over the first. At width 16 the parts share a line. Tie the
   words, and the third part moves down, while the span still sticks out. That fits the ticket's
   "oversized anyway", but README.md says "split anyway".
6. **With the words hidden, a move can add a line to a paragraph that doesn't ask.** There are seven
   words, words 5..7 have the passage `[2, 1]`, and paragraphs begin at words 0 and 6. Show only the
   translation, at width 4. It's one line, but if the first paragraph asks, the second gets a line for
   the last cell. The hidden words break as before, so rule 18 holds of them, but not of what's drawn.
7. **A last word stays alone after a whole tie,** which is an open question in NOTES.md. The words are
   `[1, 1, 1, 1, 3]`, in one paragraph that asks, and words 2..4 are tied. At width 8 nothing moves,
   though the tie and the last word would fit on one line.

## 2027-01-09, at bc65c6d
**No bug found.** The review above looked mostly at lone last words, so this one looked at splits,
spans, hiding, ties and refusals. Seven more cases are for the owner, below.

### What was tried
All of it was run from a project that imports the package.
- 200,000 random stacks against a model of my own of the breaks, rows and heights. It took the
  columns from one wide line, and left out lone last words. The stacks had tokenizers over letters,
  tokens that cross words, spans of spans, translations, ties and paragraphs, in terminal and pixel
  units, with gaps and heights from 0. Every layout matched.
- 100,000 more, changed in ways that should move nothing: removing hidden tiers that nothing shown
  explains, adding or showing tiers in another order, adding the same amount to the width and every
  indent, and giving the text twice as separate paragraphs. Nothing moved.
- 40,000 more, without paragraphs. None that fit stuck out once a tier was hidden or the width grew.
- Each kind of refusal, with indexes up to 2^56, and tiers and passages that have no cells.
- Times at 50,000 and 200,000 words, with 8 tokenizers, 30 translations, a tree of spans 15 deep, a
  span with 400,000 parts, or one tie over all. They grew in step, and the worst was 1.7 s. Splitting
  is slow only with absurdly many tiers: 1,000 parts under a chain of 400 notes took 12 s.

### For the owner to decide
Each was seen, and follows the rules as they're written. The likeliest to be met is first. Cells are
given by their widths, and every gap is 1 unless the case says otherwise.

8. **Tying a final period to its word defeats avoiding a lone last word.** The words are
   "Los gatos negros duermen .", the last two are tied, and the paragraph asks. At width 20 the last
   line is "duermen .", just as if it hadn't asked, since the period counts as a word. With
   "duermen." as one word, "negros" moves down. Pages that tie their punctuation will keep their strays.
9. **Glosses that are given by a second `subdivide` stop a word from being split.** A word of 12 has
   the parts `[2, 4, 5, 4]` and the glosses `[5, 6, 4, 4]`. If both subdivide the word, the glosses
   aren't level with the parts, and at width 16 the layout is 22 wide. By `annotate` on the parts it's
   12 wide. README.md says that they share no boundary, but it's an easy slip, and nothing refuses it.
10. **Hiding a tier can make a tag on a suffix look like one on the whole word.** A word of 7 has the
    parts `[5, 3]`, and a span of 3 covers just the second. The span is at x = 6. Hide the parts, and
    it's at x = 0, under the word's start, since a hidden part with nothing under it takes no room.
11. **A translation that's shown alone has holes, and wraps though it would fit.** There are 20 words
    with a gap of 2. The first ten have the passage `[3, 3]`, and the rest `[3, 3, 3]`. Show only the
    translation, at width 30. The second passage starts at x = 20, after the hidden words' gaps, and
    its last cell goes to a second line. All five cells would fit in 19.
12. **A span's part can stick out, though the next line could hold it.** The words are `[10, 6]`, with
    the parts `[5, 5]` and `[6]`. A span of 3 covers both, and has the parts `[8, 8]`. At width 14 the
    second 8 starts under the first word, at x = 9, so the layout is 17 wide. The two kinds of part
    share no boundary there. With the words' parts hidden, it moves down, and the layout is 10 wide.
13. **A tie can cost a line, and be parted anyway.** The words are `[5, 2, 2]`, and the last has the
    passage `[2, 5]`. At width 8 there are two lines. Tie the last two words, and each word has a line
    to itself: the tie moves down, and then the passage does.
14. **A letter of width 0 takes a unit, in a tier with no gap.** A word of 2 has the letters
    `[1, 0, 1]`, as with a combining accent. They're at x = 0, 1 and 2, so in a terminal a blank opens
    inside the word. Giving a letter and its accents as one cell avoids it.
