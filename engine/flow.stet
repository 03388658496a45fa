// Runs a free translation beneath the lines. Each of its groups is a passage, which starts level
// with its first word, and has the room up to the word after its last. It never widens a column.

import ./layout { Cell }
import ./rules/breaking_rules { wrap_within }
import ./rules/flow_rules {
  can_end, can_fill, can_flow, free_from, has_filled, indexes_in, is_at, room_grows, run_end,
}
import ./rules/reading_rules { indexes_of, is_flowed, keep_their_gaps }
import ./rules/sizing_rules { own_room }
import ./strip { Strip }
import ./track { Length, Track }

// How much of a flowing tier has been placed on earlier lines.
pub type Flow { pub readonly passage: Size = 0, pub readonly cell: Size = 0 }

pub fn Flow.new() -> Flow { Flow {} }

// Whether the tier would have any cells in a line that ended at `right`.
pub fn Flow.has_cells_before(self, track: Track, strip: Strip, right: Int) -> Bool {
  track.groups.get(@passage) is some(passage) and strip.word_edge(passage.from) < right
}

// Whether a passage would run under the word at `next`, which it doesn't translate, if that word
// were put on the line that starts at `left`.
pub fn Flow.would_overrun(self, track: Track, strip: Strip, left: Int, next: Int) -> Bool {
  proved require can_flow(track, strip)
  claim not result or any passage in track.groups { strip.edge(passage.to) == next }
  claim result or every passage in track.groups {
    strip.edge(passage.to) != next or run_end(self, track, strip, left, passage) <= next
  }

  at = track.groups.partition_point(passage => strip.word_edge(passage.to) < next)
  passage = track.groups.get(at) else return false
  if strip.word_edge(passage.to) != next { return false }

  var x = max(left, strip.word_edge(passage.from))
  for cell in max(@cell, passage.first)..passage.end {
    invariant x
      == max(left, strip.edge(passage.from)) + own_room(track, max(@cell, passage.first), cell)

    x += track.advance(cell)
  }

  x > next
}

// Returns where a passage starts, if it's part way along the line left..right and would need a
// second row, which would be under words that it doesn't translate. Only a passage that ends with
// the line can need one, since any other would have overrun the word after it.
pub fn Flow.stranded_start(
  self,
  track: Track,
  strip: Strip,
  left: Int,
  right: Int,
  room: Length,
) -> Int? {
  proved require can_flow(track, strip)
  claim if result is some(start) {
    left < start < right and any passage in track.groups { start == strip.edge(passage.from) }
  } else {
    can_end(self, track, strip, left, right, room)
  }

  // It's seldom far from the current passage, so a scan is quicker than a binary search.
  passage =
    try track.groups[@passage..].first_where(passage => strip.word_edge(passage.to) >= right)
  start = strip.word_edge(passage.from)
  if start <= left or strip.word_edge(passage.to) > right { return none }

  last = passage.end - 1
  var x = start - left
  for cell in passage.first..last {
    invariant x == start - left + own_room(track, passage.first, cell)

    x += track.advance(cell)
  }

  if x + track.widths[last] > room { start } else { none }
}

// Returns the tier's rows for the line that's cut from left..right of the strip. There's more than
// one only where a passage's words end on this line, and it needs more room to finish. Each row
// has `room` after `indent`.
pub fn Flow.next_rows(
  edit self,
  track: Track,
  strip: Strip,
  left: Int,
  right: Int,
  indent: Length,
  room: Length,
) -> List<List<Cell>> {
  proved require can_flow(track, strip) and is_at(self, track, strip, left) and left < right
  proved require can_fill(self, track, strip, left, right, room)
  proved require can_end(self, track, strip, left, right, room)

  claim is_at(self, track, strip, right)
  claim has_filled(old self, self, track, strip, left, right, room)
  claim indexes_in(result) == range_list(old @cell, @cell)
  claim (@cell > old @cell) == (old self).has_cells_before(track, strip, right)
  claim every cells in result { is_flowed(cells, track, strip, left, right, indent) }
  claim every cells in result {
    keep_their_gaps(cells, track) and wrap_within(cells, indent, room)
  }

  var rows = List<List<Cell>>(), row = List<Cell>()
  while track.groups.get(@passage) is some(passage) and strip.word_edge(passage.from) < right {
    invariant @passage == track.groups.size or @cell == max(old @cell, track.groups[@passage].first)
    invariant @passage == track.groups.size
      or strip.edge(track.groups[@passage].from) >= right
      or free_from(row, track) <= indent + max(0, strip.edge(track.groups[@passage].from) - left)

    var x = max(0, strip.word_edge(passage.from) - left)
    spec (start, first) = (x, @cell)
    while @cell < passage.end {
      invariant start <= x <= start + own_room(track, first, @cell)

      // The rows have each cell so far once, and only one that begins its row sticks out.
      invariant indexes_in(rows) + indexes_of(row) == range_list(old @cell, @cell)
      invariant is_flowed(row, track, strip, left, right, indent)
      invariant wrap_within(row, indent, room)
        and every cells in rows { wrap_within(cells, indent, room) }
      invariant free_from(row, track) <= indent + x

      proof room_grows(track, first, @cell, passage.end - 1)
      cell_width = track.widths[@cell]
      if x > 0 and x + cell_width > room {
        if strip.word_edge(passage.to) > right { break }
        rows.push(replace(edit row, []))
        x = 0
      }

      row.push(Cell { index: @cell, x: indent + x, width: cell_width, column_width: cell_width })
      x += track.advance(@cell)
      @cell += 1
    }

    if @cell < passage.end { break }
    @passage += 1
  }

  if not row.is_empty() { rows.push(row) }
  rows
}

// Returns where `next_rows` would leave the flow. This is only for proofs.
pub fn Flow.after(
  self,
  track: Track,
  strip: Strip,
  left: Int,
  right: Int,
  indent: Length,
  room: Length,
) -> Flow {
  proved require can_flow(track, strip) and is_at(self, track, strip, left) and left < right
  proved require can_fill(self, track, strip, left, right, room)
  proved require can_end(self, track, strip, left, right, room)

  var flow = self
  _ = flow.next_rows(track, strip, left, right, indent, room)
  flow
}
