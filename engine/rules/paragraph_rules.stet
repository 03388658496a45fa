// Says which words a paragraph has, and how its lines are set. This is only for proofs.

import ../paragraphs { Margin, Paragraph }

// Each paragraph's first word is there, and is after the previous paragraph's.
pub spec fn paragraphs_are_in_order(paragraphs: [Paragraph], word_count: Int) -> Bool {
  every at, paragraph in paragraphs {
    paragraph.first_word < word_count
      and (at == 0 or paragraphs[at - 1].first_word < paragraph.first_word)
  }
}

// A paragraph has the words paragraph_start..paragraph_end. Paragraph `none` has those before the
// first.
pub spec fn paragraph_start(paragraphs: [Paragraph], paragraph: Size?) -> Int {
  paragraphs.get(paragraph else -1)?.first_word else 0
}

pub spec fn paragraph_end(paragraphs: [Paragraph], paragraph: Size?, word_count: Int) -> Int {
  paragraphs.get((paragraph else -1) + 1)?.first_word else word_count
}

pub spec fn indent_of(paragraphs: [Paragraph], paragraph: Size?, is_first: Bool) -> Int {
  given = paragraphs.get(paragraph else -1) else return 0
  if is_first { given.first_indent } else { given.later_indent }
}

pub spec fn space_of(paragraphs: [Paragraph], paragraph: Size?, is_first: Bool) -> Int {
  if is_first { paragraphs.get(paragraph else -1)?.space else 0 } else { 0 }
}

// The room in a paragraph's first line, or in a later one.
pub spec fn room_in(paragraphs: [Paragraph], paragraph: Size?, is_first: Bool, width: Int) -> Int {
  max(0, width - indent_of(paragraphs, paragraph, is_first))
}

pub spec fn least_room(paragraphs: [Paragraph], paragraph: Size?, width: Int) -> Int {
  min(room_in(paragraphs, paragraph, true, width), room_in(paragraphs, paragraph, false, width))
}

// The margin is that of the paragraph that has `word`.
pub spec fn is_margin(margin: Margin, paragraphs: [Paragraph], word_count: Int, word: Int) -> Bool {
  (margin.paragraph else -1) < paragraphs.size
    and margin.start <= word < margin.end <= word_count
    and margin.start == paragraph_start(paragraphs, margin.paragraph)
    and margin.end == paragraph_end(paragraphs, margin.paragraph, word_count)
    and margin.indent == indent_of(paragraphs, margin.paragraph, margin.is_first)
    and margin.first_indent == indent_of(paragraphs, margin.paragraph, true)
    and margin.later_indent == indent_of(paragraphs, margin.paragraph, false)
    and margin.space == space_of(paragraphs, margin.paragraph, margin.is_first)
}

pub proof fn a_word_has_one_paragraph(
  paragraphs: [Paragraph],
  word_count: Int,
  word: Int,
  one: Margin,
  other: Margin,
) {
  require paragraphs_are_in_order(paragraphs, word_count),
    is_margin(other, paragraphs, word_count, word)
  claim if is_margin(one, paragraphs, word_count, word) { one.paragraph == other.paragraph }
}

pub proof fn first_words_rise(paragraphs: [Paragraph], word_count: Int) {
  require paragraphs_are_in_order(paragraphs, word_count)
  claim every at, paragraph in paragraphs {
    every earlier in 0..at { paragraphs[earlier].first_word < paragraph.first_word }
  }
}
