// Says which tiers a stack accepts, and what it keeps of them. This is only for proofs.

part of interlinear

// The parent is a tier with columns, and has `count` cells.
spec fn has_cells(tracks: [Track], parent: Tier, count: Int) -> Bool {
  tracks.get(parent.index) is some(track) and not track.flows and track.widths.size == count
}

// The parent is a tier with columns, and the entries cover runs of its cells, in order.
spec fn entries_fit_parent(tracks: [Track], parent: Tier, entries: [Entry]) -> Bool {
  tracks.get(parent.index) is some(track) and not track.flows and every at, entry in entries {
    entry.from < entry.to <= track.widths.size and (at == 0 or entries[at - 1].to <= entry.from)
  }
}

// The stack is `before` with one more tier, which has just these entries. Since a stack is sound,
// that tier's cells are the entries' cells, numbered straight through.
spec fn Stack.has_added(
  self,
  before: Stack,
  tier: Tier,
  parent: Tier,
  style: Style,
  flows: Bool,
  entries: [Entry],
) -> Bool {
  @tracks.size == before.tracks.size + 1
    and tier.index == before.tracks.size
    and identical(@tracks[..tier.index], before.tracks)
    and @paragraphs == before.paragraphs
    and @ties == before.ties
    and @tracks[tier.index].parent == parent.index
    and @tracks[tier.index].style == style
    and @tracks[tier.index].flows == flows
    and @tracks[tier.index].entries() == entries
}

spec fn with_cells(entries: [Entry]) -> [Entry] { entries.filter(entry => entry.widths.size > 0) }

spec fn part_entries(parts: [List<Length>]) -> [Entry] {
  widths = parts.last() else return []
  part_entries(parts[..parts.size - 1])
    + if widths.is_empty() { [] } else { [Entry { from: parts.size - 1, to: parts.size, widths }] }
}

spec fn note_entries(widths: [Length]) -> [Entry] {
  width = widths.last() else return []
  note_entries(widths[..widths.size - 1])
    + [Entry { from: widths.size - 1, to: widths.size, widths: [width] }]
}

spec fn span_entries(spans: [Span]) -> [Entry] {
  spans.map(span => Entry { from: span.from, to: span.to, widths: [span.width] })
}

spec fn passage_entries(passages: [Passage]) -> [Entry] {
  passages.map(passage => Entry { from: passage.from, to: passage.to, widths: passage.widths })
}
