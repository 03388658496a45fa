// Lets a test give its tiers as text, and see the layout as text.
import interlinear { Layout, Length, Paragraph, Passage, Span, Stack, Style, Tie, Tier }

// `texts` is indexed by tier, and then by cell.
pub data Page { stack: Stack, texts: List<List<Text>> }

pub fn Page.new(sentence: Str, gap: Length = 1) -> Page {
  Page { stack: Stack(widths(sentence), Style { gap }), texts: [cells(sentence)] }
}

// Takes each piece's parts, with a | between pieces, as in "gat -o -s | negr -o -s".
pub fn Page.subdivide(edit self, parent: Tier, parts: Str, gap: Length = 1) -> Tier {
  tier = @stack.subdivide(parent, parts.split('|').map(piece => widths(piece)), Style { gap })
  @texts.push(cells(parts.replace("|", " ")))
  tier
}

pub fn Page.annotate(edit self, parent: Tier, notes: Str) -> Tier {
  tier = @stack.annotate(parent, widths(notes))
  @texts.push(cells(notes))
  tier
}

// Takes each span as (from, to, text).
pub fn Page.span(edit self, parent: Tier, spans: [(Size, Size, Text)]) -> Tier {
  tier = @stack.span(parent, spans.map(((from, to, text)) => Span { from, to, width: text.size }))
  @texts.push(spans.map(span => span.2))
  tier
}

// Takes each passage as (from, to, text).
pub fn Page.flow(edit self, passages: [(Size, Size, Text)]) -> Tier {
  tier = @stack.flow(passages.map(((from, to, text)) => Passage { from, to, widths: widths(text) }))
  @texts.push(passages.flat_map(passage => cells(passage.2)))
  tier
}

// Returns the page with just these ties, each given as (from, to).
pub fn Page.tied(take self, ties: [(Size, Size)]) -> Page {
  @stack.set_ties(ties.map(((from, to)) => Tie { from, to }))
  self
}

// A paragraph that `asks` avoids a lone last word.
pub fn paragraph(
  first_word: Size,
  first_indent: Length = 0,
  later_indent: Length = 0,
  space: Length = 0,
  asks: Bool = false,
) -> Paragraph {
  Paragraph { first_word, first_indent, later_indent, space, avoids_lone_last_word: asks }
}

pub fn Page.draw(self, width: Length) -> Text { @picture(@stack.wrap(width)) }

pub fn Page.draw_showing(self, shown: [Tier], width: Length) -> Text {
  @picture(@stack.wrap_showing(shown, width))
}

fn Page.picture(self, layout: Layout) -> Text {
  var screen = List.filled(layout.height, Text())
  for line in layout.lines {
    for row in line.rows {
      for cell in row.cells {
        expect screen[row.y].char_count() <= cell.x
        screen[row.y] = screen[row.y].pad_end(cell.x) + @texts[row.tier.index][cell.index]
      }
    }
  }

  screen.join("\n")
}

fn cells(text: Str) -> List<Text> { text.words().map(word => "{word}") }
fn widths(text: Str) -> List<Length> { text.words().map(word => Length(word.char_count())) }
