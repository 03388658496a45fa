// Finds the margin that a line gets from its paragraph.

import ./rules/paragraph_rules { is_margin, paragraphs_are_in_order }
import ./track { Length }

// A paragraph runs from its first word until the next paragraph.
pub data Paragraph {
  first_word: Size,
  first_indent: Length = 0,  // For its first line, which is the first that shows anything.
  later_indent: Length = 0,
  space: Length = 0,  // Added to the line gap above its first line, except at the top.
  // If its last word would begin a line, the word or the tie before moves down to join it, where it
  // can.
  avoids_lone_last_word: Bool = false,
}

// How one line is set. Before the first paragraph, only `end` is given.
pub data Margin {
  paragraph: Size? = none,
  is_first: Bool = false,
  indent: Length = 0,  // This line's, which is one of the paragraph's two.
  first_indent: Length = 0,
  later_indent: Length = 0,
  space: Length = 0,
  start: Size = 0,  // The paragraph has the words start..end.
  end: Size,
}

// Returns the margin of a line that starts in `word`. `above` is the paragraph of the last line
// that showed anything.
pub fn Margin.new(paragraphs: [Paragraph], word_count: Size, word: Size, above: Size?) -> Margin {
  proved require paragraphs_are_in_order(paragraphs, word_count) and word < word_count
  claim is_margin(result, paragraphs, word_count, word)
  claim result.is_first == (result.paragraph is not none and result.paragraph != above)

  begun = paragraphs.partition_point(paragraph => paragraph.first_word <= word)
  end = paragraphs.get(begun)?.first_word else word_count
  if begun == 0 { return Margin { end } }

  paragraph = Size(begun - 1)
  given = paragraphs[paragraph]
  later = Margin {
    paragraph,
    indent: given.later_indent,
    first_indent: given.first_indent,
    later_indent: given.later_indent,
    start: given.first_word,
    end,
  }

  if above == paragraph { return later }
  Margin { ..later, is_first: true, indent: given.first_indent, space: given.space }
}

// The room between an indent and the right margin. An indent that's past the margin leaves none.
pub fn room_after(indent: Length, width: Length) -> Length { max(0, width - indent) }
