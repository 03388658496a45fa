// Wraps several column_tiers tiers of text as one, keeping each word above its parts and meanings
// while a free translation flows beneath.
//
// The package never sees the text. It takes each cell's width, and returns where to draw it.

pub module

part engine/rules/recording_rules

import ./engine/job { Job }
import ./engine/layout
import ./engine/lines
import ./engine/paragraphs
import ./engine/rules/breaking_rules { is_well_broken }
import ./engine/rules/paragraph_rules { paragraphs_are_in_order }
import ./engine/rules/reading_rules { is_choice, is_well_set, reads_in_order }
import ./engine/rules/stacking_rules { is_stacked }
import ./engine/rules/tie_rules { ties_are_in_order }
import ./engine/ties
import ./engine/track { Entry, Track, is_sound }

pub type Length = track.Length
pub type Style = track.Style
pub type Paragraph = paragraphs.Paragraph
pub type Tie = ties.Tie
pub type Tier = layout.Tier
pub type Layout = layout.Layout
pub type Line = layout.Line
pub type Row = layout.Row
pub type Cell = layout.Cell

// The tier that every stack starts with.
pub const words: layout.Tier = Tier { index: 0 }

// One cell that explains the cells from..to of another tier. `to` isn't included.
pub data Span { from: Size, to: Size, width: Length }

// A free translation of the words from..to, with the width of each of its own words.
pub data Passage { from: Size, to: Size, widths: List<Length> }

// Why a call was refused. A refused call leaves the stack as it was.
pub type Problem =
  | unknown_tier(Tier)
  | repeated_tier(Tier)
  | flowing_parent(Tier)  // A flowing tier has no columns to line anything up by.
  | wrong_count(expected: Size, given: Size)
  | bad_range(entry: Size)     // It's empty, or goes past the end of the parent tier.
  | out_of_order(entry: Size)  // It starts before the previous entry ends.

Problem is Shown {
  fn text(self) -> Text {
    match self {
      :unknown_tier(tier) => "the stack has no tier {tier.index}"
      :repeated_tier(tier) => "tier {tier.index} is listed twice"
      :flowing_parent(tier) => "tier {tier.index} flows, so no other can line up with it"
      :wrong_count(expected, given) =>
        "expected an entry for each of {expected} cells, and got {given}"
      :bad_range(entry) => "entry {entry} covers no cells, or some that aren't there"
      :out_of_order(entry) => "entry {entry} starts before the one before it ends"
    }
  }
}

// A text's tiers, and how they line up. Build it once, and wrap it at any number of widths.
pub type Stack { tracks: List<Track>, paragraphs: List<Paragraph> = [], ties: List<Tie> = [] }
  claim is_sound(@tracks) and paragraphs_are_in_order(@paragraphs, @tracks[0].widths.size)
  claim ties_are_in_order(@ties, @tracks[0].widths.size)

// Starts a stack from the widths of its words. A line may break between any two of them.
pub fn Stack.new(widths: [Length], style: Style = Style {}) -> Stack {
  claim result.tracks.size == 1
  claim result.tracks[0].widths == widths and result.tracks[0].style == style
  claim result.paragraphs.is_empty() and result.ties.is_empty()

  Stack { tracks: [Track { style, widths }] }
}

// Adds a tier that divides each of `parent`'s cells, as morphemes divide words. `parts` has the
// widths of each cell's parts, and a cell may have none. The new cells are numbered straight
// through.
pub fn Stack.subdivide(
  edit self,
  parent: Tier,
  parts: [List<Length>],
  style: Style = Style {},
) -> Tier fails Problem {
  claim succeeds == has_cells(old @tracks, parent, parts.size)
  claim if fails { identical(self, old self) }
  claim if succeeds {
    @has_added(old self, result, parent, style, false, part_entries(parts))
  }

  @check_count(parent, parts.size)
  var track = Track { style, widths: [], parent: parent.index }
  for piece, widths in parts {
    invariant track.is_grouped(piece) and track.entries() == part_entries(parts[..piece])

    track.add_group(widths, piece, piece + 1)
  }

  @add(track)
}

// Adds a tier with one cell for each of `parent`'s, such as a gloss for each morpheme.
pub fn Stack.annotate(edit self, parent: Tier, widths: [Length], style: Style = Style {}) -> Tier
    fails Problem {
  claim succeeds == has_cells(old @tracks, parent, widths.size)
  claim if fails { identical(self, old self) }
  claim if succeeds {
    @has_added(old self, result, parent, style, false, note_entries(widths))
  }

  @check_count(parent, widths.size)
  var track = Track { style, widths: [], parent: parent.index }
  for piece, width in widths {
    invariant track.is_grouped(piece) and track.entries() == note_entries(widths[..piece])

    track.add_group([width], piece, piece + 1)
  }

  @add(track)
}

// Adds a tier whose cells each cover a run of `parent`'s, such as an idiom's meaning. The spans
// have to be in order, and may leave cells out. Those of different tiers may overlap in any way.
pub fn Stack.span(edit self, parent: Tier, spans: [Span], style: Style = Style {}) -> Tier
    fails Problem {
  claim succeeds == entries_fit_parent(old @tracks, parent, span_entries(spans))
  claim if fails { identical(self, old self) }
  claim if succeeds {
    @has_added(old self, result, parent, style, false, span_entries(spans))
  }

  @check_ranges(parent, spans.map(span => (Int(span.from), Int(span.to))))
  var track = Track { style, widths: [], parent: parent.index }
  for at, span in spans {
    // The next span starts no sooner than the groups so far end.
    invariant track.is_grouped(if at == 0 { 0 } else { spans[at - 1].to })
    invariant track.entries() == span_entries(spans[..at])

    track.add_group([span.width], span.from, span.to)
  }

  @add(track)
}

// Adds a free translation. Each passage starts level with its first word, and then wraps by itself
// beneath its words. The passages have to be in order, and their cells are numbered straight
// through.
pub fn Stack.flow(edit self, passages: [Passage], style: Style = Style {}) -> Tier fails Problem {
  claim succeeds == entries_fit_parent(old @tracks, words, passage_entries(passages))
  claim if fails { identical(self, old self) }
  claim if succeeds {
    @has_added(old self, result, words, style, true, with_cells(passage_entries(passages)))
  }

  @check_ranges(words, passages.map(passage => (Int(passage.from), Int(passage.to))))
  var track = Track { style, widths: [], flows: true }
  for at, passage in passages {
    invariant track.is_grouped(if at == 0 { 0 } else { passages[at - 1].to })
    invariant track.entries() == with_cells(passage_entries(passages[..at]))

    track.add_group(passage.widths, passage.from, passage.to)
  }

  @add(track)
}

// Replaces the stack's paragraphs, which have to be in order. Each one's first word begins a line.
// Words before the first paragraph belong to none, and have no indent.
pub fn Stack.set_paragraphs(edit self, given: [Paragraph]) fails Problem {
  claim succeeds == paragraphs_are_in_order(given, old @tracks[0].widths.size)
  claim identical(self, if succeeds { Stack { ..old self, paragraphs: given } } else { old self })

  @check_ranges(words, given.map(each => (Int(each.first_word), each.first_word + 1)))
  @paragraphs = given
}

// Replaces the stack's ties, which have to be in order and can't overlap. A line that would run out
// of room inside one ends earlier, if that keeps the rest of the tie together.
pub fn Stack.set_ties(edit self, given: [Tie]) fails Problem {
  claim succeeds == ties_are_in_order(given, old @tracks[0].widths.size)
  claim identical(self, if succeeds { Stack { ..old self, ties: given } } else { old self })

  @check_ranges(words, given.map(tie => (Int(tie.from), Int(tie.to))))
  @ties = given
}

// Returns every tier, in the order they were added.
pub fn Stack.tiers(self) -> List<Tier> {
  claim result.size == @tracks.size and every at, tier in result { tier.index == at }

  List.filled_by(@tracks.size, index => Tier { index })
}

// Breaks the stack into lines of at most `width`, with `line_gap` between them. It shows every
// tier, in the order they were added.
pub fn Stack.wrap(self, width: Length, line_gap: Length = 1) -> Layout {
  claim terminates
  claim reads_in_order(result.lines, @tracks, @tiers())
  claim every line in result.lines { is_well_set(line.rows, @tracks, @tiers()) }
  claim is_stacked(result, @job(@tiers(), width, line_gap))
  claim every line in result.lines { is_well_broken(line, @job(@tiers(), width, line_gap)) }

  lines.wrap(@job(@tiers(), width, line_gap))
}

// Like `wrap`, but shows only the given tiers, from top to bottom. A hidden tier still lines up the
// tiers that explain it, and no column is ever wider for its being hidden.
pub fn Stack.wrap_showing(self, shown: [Tier], width: Length, line_gap: Length = 1) -> Layout
    fails Problem {
  claim terminates
  claim succeeds == is_choice(shown, @tracks)
  claim if succeeds { reads_in_order(result.lines, @tracks, shown) }
  claim if succeeds { is_stacked(result, @job(shown, width, line_gap)) }
  claim if succeeds {
    every line in result.lines { is_well_set(line.rows, @tracks, shown) }
  }

  claim if succeeds {
    every line in result.lines { is_well_broken(line, @job(shown, width, line_gap)) }
  }

  var seen = Set<Tier>()
  for at, tier in shown {
    invariant every other: Tier { seen.has(other) == shown[..at].has(other) }

    if tier.index >= @tracks.size { fail :unknown_tier(tier) }
    if seen.has(tier) { fail :repeated_tier(tier) }
    seen.add(tier)
  }

  lines.wrap(@job(shown, width, line_gap))
}

fn Stack.job(self, shown: [Tier], width: Length, line_gap: Length) -> Job {
  proved require is_choice(shown, @tracks)

  Job(@tracks, @paragraphs, @ties, shown, width, line_gap)
}

fn Stack.add(edit self, take track: Track) -> Tier {
  proved require track.parent < @tracks.size and track.can_explain(@tracks[track.parent])

  @tracks.push(track)
  Tier { index: @tracks.size - 1 }
}

fn Stack.cell_count(self, tier: Tier) -> Size fails Problem {
  track = @tracks.get(tier.index) else fail :unknown_tier(tier)
  if track.flows { fail :flowing_parent(tier) }
  track.widths.size
}

fn Stack.check_count(self, parent: Tier, given: Size) fails Problem {
  expected = @cell_count(parent)
  if given != expected { fail :wrong_count(expected, given) }
}

fn Stack.check_ranges(self, parent: Tier, ranges: [(Int, Int)]) fails Problem {
  count = @cell_count(parent)
  for entry, (from, to) in ranges {
    if not (from < to <= count) { fail :bad_range(entry) }
    if entry > 0 and from < ranges[entry - 1].1 { fail :out_of_order(entry) }
  }
}
