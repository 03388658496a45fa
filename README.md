# interlinear
This Stet package wraps several aligned rows of text as one. It keeps each word above its parts and
meanings, while a free translation flows beneath. It's for language lessons, glossed examples and
tokenizer viewers.

    Etekleri         zil    çalıyor.
    etek  -ler -i    zil    çal  -ıyor
    skirt PL   her   bell   ring PROG
    = be overjoyed
    ‘She is over the moon.’

Each of those rows is a *tier*, each word or gloss in a tier is a *cell*, and the tiers together are
a *stack*. You give the package the width of each cell, how each tier lines up with another, and the
width of a line. It gives back where to draw each cell. It never sees the text, so any font and any
whole-number unit will do: terminal columns, pixels, or 64ths of a pixel if you measure in
fractions.

## Using it
In your own project, run `stet add DIR local/interlinear`, where DIR is this folder. Then save this
program as src/main.stet, and run it with `stet run src/main.stet`.

```stet
import local/interlinear { Passage, Stack, Style, words }

fn main() {
  // The text stays with you, by tier and then by cell.
  texts: List<List<Text>> = [
    ["gatos", "duermen"],
    ["gat", "-os", "duerm", "-en"],
    ["cat", "PL", "sleep", "3PL"],
    ["Cats", "are", "asleep."],
  ]

  var stack = Stack([5, 7], Style { gap: 2 })
  parts = stack.subdivide(words, [[3, 3], [5, 3]])
  _ = stack.annotate(parts, [3, 2, 5, 3])
  _ = stack.flow([Passage { from: 0, to: 2, widths: [4, 3, 7] }])

  for line in stack.wrap(12).lines {
    for row in line.rows {
      var printed = ""
      for cell in row.cells { printed = printed.pad_end(cell.x) + texts[row.tier.index][cell.index] }
      Console.print(printed)
    }
  }
}
```
That prints two lines of four rows:

    gatos
    gat -os
    cat PL
    Cats are
    duermen
    duerm -en
    sleep 3PL
    asleep.

| Call | What it does |
|-|-|
| `Stack(widths)` | Starts a stack with its first tier, `words`. |
| `subdivide(parent, parts)` | Adds a tier that divides each cell of another into any number of parts. |
| `annotate(parent, widths)` | Adds a tier with one cell for each of another's. |
| `span(parent, spans)` | Adds a tier whose cells each cover a run of another's. It may skip some. |
| `flow(passages)` | Adds a free translation, in passages that each cover a run of words. |
| `set_paragraphs(paragraphs)` | Says which words begin paragraphs, with their indents and space. |
| `set_ties(ties)` | Says which runs of words to keep on one line. |
| `wrap(width, line_gap)` | Returns a `Layout` of all the tiers. The line gap is 1 unless you give one. |
| `wrap_showing(tiers, width, line_gap)` | Shows only the given tiers, from top to bottom. |

Each tier may be given a `Style`, with the `gap` between its cells and its `height`. Both are 1 by
default. A length is a whole number below 2^32. Tiers that don't fit together fail with a `Problem`,
as do paragraphs and ties that are out of range or out of order. Setting either list replaces it.

A `Layout` has lines, which have rows, which have cells. Draw a cell at its `x` and its row's `y`. For
right-to-left text, draw it at `width - cell.x - cell.width`.

demo/main.stet prints the lesson above. Build it with `stet build demo/main.stet -o tmp/demo`, and
try `tmp/demo 44` or `tmp/demo 50 parts glosses`, which hides those two tiers.

### Things to watch for
- **Give glosses by `annotate` on the parts,** and not by a second `subdivide` of the words. Two
  subdivisions aren't level and share no boundary, so a long word can't be split, and sticks out.
- **Hiding the parts can move a tag on a suffix to its word's start,** since a hidden part with
  nothing shown under it takes no room. The tag then looks like one on the whole word.
- **Give a letter and its accents as one cell.** A cell of width 0 still takes one unit, so an
  accent in a cell of its own would open a blank inside the word.

### Numbered examples
A `Paragraph` has a `first_word`, a `first_indent`, a `later_indent` and a `space` above. Those
lengths are 0 unless you give them. Each line tells its `indent`, its `paragraph` if it has one, and
whether it `is_first` in it, so you can draw a number or a name beside it.

```stet
import local/interlinear { Paragraph, Stack, Tie, words }

fn main() {
  texts: List<List<Text>> = [
    ["Hola", ".", "Los", "gatos", "duermen", "."],
    ["hello", "STOP", "the", "cats", "sleep", "STOP"],
  ]

  var stack = Stack([4, 1, 3, 5, 7, 1])
  _ = stack.annotate(words, [5, 4, 3, 4, 5, 4])
  stack.set_paragraphs([
    Paragraph { first_word: 0, first_indent: 4, later_indent: 6 },
    Paragraph { first_word: 2, first_indent: 4, later_indent: 6 },
  ])

  // Each period stays with the word before it. `to` isn't included.
  stack.set_ties([Tie { from: 0, to: 2 }, Tie { from: 4, to: 6 }])

  for line in stack.wrap(22).lines {
    for at, row in line.rows {
      var printed = ""
      if at == 0 and line.is_first and line.paragraph is some(index) { printed = "({index + 1})" }
      for cell in row.cells { printed = printed.pad_end(cell.x) + texts[row.tier.index][cell.index] }
      Console.print(printed)
    }
  }
}
```
"duermen" would fit after "gatos", but it moves down with its period:

    (1) Hola  .
        hello STOP
    (2) Los gatos
        the cats
          duermen .
          sleep   STOP

### A lone last word
A word on a line by itself can look like a stray. A paragraph avoids that if you ask it to:

```stet
stack.set_paragraphs([
  Paragraph { first_word: 0, first_indent: 2, later_indent: 4, avoids_lone_last_word: true },
])
```
At width 20, that turns the layout on the left into the one on the right:

      Los gatos negros        Los gatos
      The black cats are      The black cats are

        duermen.                negros duermen.
        asleep.                 asleep.

Where the paragraph's last word would begin a line, the word before moves down to join it, with its
parts and notes. A span or a passage carries on as over any line break, and no earlier line changes.
Words count whether they're shown or hidden.

If the last word is in a tie whose first word would begin a line, that whole tie counts as the last
word. So "duermen ." with its period tied is joined just as "duermen." is. Nothing can tell a period
from a word, so two real words that are tied count as one too. And if the line above ends with a tie
that's whole in it, such as "negros ,", that whole tie is what moves down.

Nothing moves unless all of these are so:
- The line above keeps two words that start in it. They're counted singly, tied or not, and a split
  word that began earlier doesn't count.
- What moves and what it joins all fit whole on the next line, after its indent, and no translation
  would part any of them.
- No word leaves the one before it in its tie, unless that tie is parted anyway and too long for a
  line.
- Each shown translation has the same cells left when the paragraph ends. So no other paragraph's
  lines change, except in how far down the page they are.
- No cell sticks out that would have fit.

## How it wraps
- **Columns.** Each cell heads a column that holds it and all that explains it. Parts are packed to
  the left, and a span that's wider than its pieces widens them evenly.
- **Lines** break between words, even inside a span, whose cell stays with its first piece.
- **A word** that fits where it falls stays whole. Any other begins a line, and is *oversized* if
  it's too wide for that line too. It's then split, but only where no shown tier would be cut inside
  a cell. Cells that cover the whole word stay with its first part. To have a long word's spelling
  split too, give the spelling as parts, and hide `words`.
- **Two ways to divide a word,** such as two tokenizers, share boundaries if both `span` one tier of
  letters, which can be hidden and should have no gap. Two separate `subdivide` calls share none,
  even if one is hidden and all that shows of it is a span over some of its parts.
- **A translation** starts level with its first word, and then wraps by itself. If it outlasts its
  words, the line ends there. A passage may start part way along a line only if it finishes in that
  row, or its words go on to the next line. Otherwise its first word begins a new line, where it
  takes more rows if it needs them.
- **A paragraph** begins a line and runs until the next, and a span or a passage carries on into it
  as over any line break. Its first line is the first that shows anything, and has its space added
  to the line gap above, except at the top. The indent stands in for the left edge in every row, and
  the right margin stays at the width. Each `x` and each line's width includes the indent.
- **A tie** holds whichever tiers are shown. A line that would run out of room between two of its
  words ends instead at its start, or before the last part of an oversized word, if all from there
  to the tie's end then fits on the next line. So a tie can split an oversized word whose parts would
  otherwise have shared a line. A paragraph's start cuts a tie in two, and a translation ends a line
  just as it would without one.
- **What can't fit** sticks out, and `layout.width` is then more than you asked for. That includes
  all that follows an indent that exceeds the width.
- **Wrapping again** at a layout's own width may give other breaks. To shrink a box to fit, keep the
  first layout.

## What's proved
**Building a stack.** A stack keeps just the widths, ranges and style that you give it. A tier that fits
its parent is accepted, and so are paragraphs and ties that are in order and within its words. Any
others are refused, and change nothing.

The rest holds for every stack, width and choice of tiers.

**Lining up**
- Shown cells that start at the same piece are on the same line, at the same x, whether that piece is
  shown or hidden. That covers a span, a note, a piece's first part and a passage's first cell.
- Each shown tier reads in its original order, with no cell lost or repeated. Cells keep their
  widths, and have at least their tier's gap between them.
- In any line, no cell of a translation is above or below the column of a shown word that its passage
  doesn't translate, or of a shown part, note or span that explains only such words. A span's parts
  count as explaining all its words. Nor is it left of its passage's first cell in that line.
- Hiding tiers never makes any cell's `column_width` larger. Paragraphs and ties never change it.

**Breaking**
- A line begins and ends between words, or inside a word at a boundary that its shown tiers share.
- A word is split only if it begins a line and is too wide for it. The rest of it may be split again.
  It's too wide if a shown cell that starts in it would stick out, or the first cell of a passage that
  starts at it would.
- A line begins with the rest of a word only if that word is too wide at one of its paragraph's indents.
- A word is split only where the way that you lined the tiers up shows that each of its cells before
  the split ends by the time that each one after it starts. Hidden cells, translations and cells
  that cover the whole word don't count.
- A word, part, note or span sticks out only if its line has no place to break before it. A
  translation's cell sticks out only if it begins its row, though a later line might have had room.
- So a shown part of one word, unless it's all of that word, is on the same line as its own parts and
  notes. And nothing sticks out at or after a shown word that starts part way along a line.

**Paragraphs and ties**
- No line has words of two paragraphs, and each tells which one its words are in. A shown cell that
  starts at a paragraph's first word is at its line's indent, and no cell is left of that.
- A paragraph's line is marked as its first, and has its first indent, unless the line above is in
  that paragraph too. Then it has the later indent. A line with no paragraph has no indent.
- Tied words in one paragraph stay on one line, if they'd fit on a line that they began. The proof
  leaves out three cases:
  - Their line ends where a shown passage's words start or end.
  - They start in a line that shows nothing.
  - They start part way along a paragraph's first line, with nothing but translations shown before
    them, and fit at only one of its two indents.

**A lone last word**
- All the other claims here hold whether or not paragraphs avoid one.
- Only one word or one tie is moved down, in a paragraph that asks, from a line that would end
  before the last word or its tie. Two other words start in that line.
- The next line then runs from the first word that moved to the paragraph's end. That's checked on
  every call: each move is tried first, and dropped if it would part them.
- Those two are proved of a single move, in engine/rules/lone_word_rules.stet. That `wrap` makes its
  moves that way, or makes any at all, is only tested.

**Stacking**
- No line or row is empty, and no hidden tier has a row. Rows are in the order that you asked for.
- Each row has its tier's height, and starts where the one above ends. Lines are the line gap apart,
  with a paragraph's space added above its first.
- A line ends where its last row and its rightmost cell do. The layout ends where its last line does
  and is as wide as its widest, so its width covers whatever sticks out.

**Where the proofs stop.** Wrapping is proved to end, but not to be free of panics: indexes and sums
that aren't proved safe are checked at run time, and the claims cover the calls that return. The
claims on breaking measure the columns as they'd lie on one endless line, where they're proved to be
packed to the left. What counts as a shared boundary is `is_shared` in
engine/rules/splitting_rules.stet.

## What's only tested
Five rules are checked by comparing layouts with a slow model. Its random stacks have hidden words,
crossing spans and separate subdivisions, with and without paragraphs and ties.
- A line doesn't end sooner than it has to, and an oversized word begins one. The proofs would allow
  a line for each word that isn't tied.
- A translation flows beneath each line of its words, and its later cells go where the rules say.
- A span widens its pieces evenly. The proof of the columns' sizes repeats the code's formula.
- A tie makes a line end just where the rules say, and a passage parts one only by outlasting its
  words or moving down.
- A word or a tie joins a lone last word just when it should.

Other tests cover the rest.
- A paragraph's asking changes no earlier line and no other paragraph's lines, and makes no cell
  stick out that would have fit. Random stacks are wrapped before and after it asks.
- A refused call fails with the right `Problem`.
- Large texts wrap quickly, though no limit on time or memory is proved. test/large.stet wraps half
  a million words in five tiers, in about 0.2 s at width 80, with or without paragraphs, ties and
  lone last words to avoid. test/growth.stet times long verses whose passages cross paragraphs, with
  and without their asking to avoid lone last words.

## Changing it
engine/README.md says which files to read first, and NOTES.md has the rules that a change has to
keep. `stet test` runs the tests, and `stet prove` checks the proofs in a few minutes.
