# interlinear
Wraps several aligned tiers of text as one, keeping each word above its parts and meanings while a
free translation flows beneath. It's for language lessons, glossed examples and tokenizer viewers.

    Etekleri         zil    çalıyor.
    etek  -ler -i    zil    çal  -ıyor
    skirt PL   her   bell   ring PROG
    = be overjoyed
    ‘She is over the moon.’

You give it the width of each cell, how each tier lines up with another, and the width of a line. It
gives back where to draw each cell. It never sees the text, so any font and any whole-number unit
will do: terminal columns, pixels, or 64ths of a pixel if you measure in fractions.

## Using it
Add this folder to your project with `stet add DIR local/interlinear`.

```stet
import local/interlinear { Passage, Stack, Style, words }

fn main() {
  // The text stays with you, by tier and then by cell.
  texts: List<List<Text>> = [
    ["gatos", "duermen"],
    ["gat", "-os", "duerm", "-en"],
    ["cat", "PL", "sleep", "3PL"],
    ["Cats", "are", "asleep."],
  ]

  var stack = Stack([5, 7], Style { gap: 2 })
  parts = stack.subdivide(words, [[3, 3], [5, 3]])
  _ = stack.annotate(parts, [3, 2, 5, 3])
  _ = stack.flow([Passage { from: 0, to: 2, widths: [4, 3, 7] }])

  for line in stack.wrap(12).lines {
    for row in line.rows {
      var printed = ""
      for cell in row.cells { printed = printed.pad_end(cell.x) + texts[row.tier.index][cell.index] }
      Console.print(printed)
    }
  }
}
```
That prints two lines of four rows:

    gatos
    gat -os
    cat PL
    Cats are
    duermen
    duerm -en
    sleep 3PL
    asleep.

| Call | What it does |
|-|-|
| `Stack(widths)` | Starts a stack with its first tier, `words`. |
| `subdivide(parent, parts)` | Adds a tier that divides each cell of another into any number of parts. |
| `annotate(parent, widths)` | Adds a tier with one cell for each of another's. |
| `span(parent, spans)` | Adds a tier whose cells each cover a run of another's. It may skip some. |
| `flow(passages)` | Adds a free translation, in passages that each cover a run of words. |
| `wrap(width, line_gap)` | Returns a `Layout` of all the tiers. The line gap is 1 unless you give one. |
| `wrap_showing(tiers, width, line_gap)` | Shows only the given tiers, from top to bottom. |

Each tier may be given a `Style`, with the `gap` between its cells and its `height`. Both are 1 by
default. A length is a whole number below 2^32. Tiers that don't fit together fail with a `Problem`.

A `Layout` has lines, which have rows, which have cells. Draw a cell at its `x` and its row's `y`. For
right-to-left text, draw it at `width - cell.x - cell.width`.

demo/main.stet prints the lesson above. Build it with `stet build demo/main.stet -o tmp/demo`, and
try `tmp/demo 44` or `tmp/demo 50 parts glosses`, which hides those two tiers.

## How it wraps
- **Columns.** Each cell heads a column that holds it and all that explains it. Parts are packed to
  the left, and a span that's wider than its pieces widens them evenly.
- **Lines** break between words, even inside a span, whose cell stays with its first piece.
- **An oversized word** begins a line, and is split only where no shown tier would be cut inside a
  cell. Cells that cover the whole word stay with its first part. To have a long word's spelling
  split too, give the spelling as parts, and hide `words`.
- **Two ways to divide a word,** such as two tokenizers, share boundaries if both `span` one tier of
  letters, which can be hidden and should have no gap. Two separate `subdivide` calls share none.
- **A translation** starts level with its first word, and then wraps by itself. If it outlasts its
  words, the line ends there. A passage may start part way along a line only if it finishes in that
  row, or its words go on to the next line. Otherwise its first word begins a new line, where it
  takes more rows if it needs them.
- **What can't fit** sticks out, and `layout.width` is then more than you asked for.

## What's proved
For every stack, width and choice of tiers:
- A span, a note, a passage or a piece's first part is on the same line as the first piece that it
  explains, and at the same x. That holds through hidden tiers too.
- Each shown tier reads in its original order, with no cell lost or repeated, and cells keep their
  widths.
- In any line, no cell of a translation is above or below a shown word that its passage doesn't
  translate, or that word's column. Nor is it to the left of its passage's first cell in that line.
- No row is empty, and no hidden tier has a row.

And in all tiers but free translations:
- Cells have at least their tier's gap between them.
- Hiding tiers never makes any cell's `column_width` larger.

The proofs start from the stack's own record of what each cell explains, and cover the calls that
return. Indexes and sums that aren't proved safe are checked at run time.

## What's only tested
- That the stack records the tiers as you gave them, and refuses those that don't fit.
- Where lines break, words split and a translation's later cells go, which is compared with a slow
  model, and that only what has to sticks out.
- That a translation's cells keep their gaps, and that it lines up with its own words' parts and
  keeps clear of others' when `words` is hidden.
- The order of rows, and each y, height and line width.
- Scale: test/large.stet wraps half a million words in five tiers, in about 0.2 s at width 80.
