// A tier as the engine sees it, once its input has been checked.

// A distance in the caller's own unit, such as terminal columns or pixels.
pub type Length = Int where 0 <= it <= 0xffff_ffff

pub data Style {
  gap: Length = 1,  // The least room between two of the tier's cells.
  height: Length = 1,
}

// A tier's cells first..end explain the pieces from..to, which are cells of its parent tier. The
// parts of a piece are many cells over one piece, and a span is one cell over many.
pub data Group { first: Size, end: Size, from: Size, to: Size }

// The words are tier 0, and have no parent and no groups. `is_sound` has the rules for the others.
pub data Track {
  style: Style,
  widths: List<Length>,
  parent: Size = 0,
  groups: List<Group> = [],
  // Its cells have no columns. Its parent is the words, and it has no children.
  flows: Bool = false,
}

// The room that a cell takes by itself, with the gap after it. It's never 0, since cells are given
// to lines by where they start, and an empty one would go with its neighbor.
pub fn Track.advance(self, cell: Int) -> Int { max(1, @widths[cell] + @style.gap) }

// Adds cells that explain later pieces than any so far. With no cells, there's no group.
pub fn Track.add_group(edit self, widths: [Length], from: Size, to: Size) {
  claim @parent == old @parent and @flows == old @flows and @style == old @style
  claim if (old self).is_grouped(from) and from < to { @is_grouped(to) }
  claim if (old self).is_grouped(from) {
    @entries()
      == (old self).entries() + if widths.is_empty() { [] } else { [Entry { from, to, widths }] }
  }

  if widths.is_empty() { return }
  @groups.push(Group { first: @widths.size, end: @widths.size + widths.size, from, to })
  @widths.extend(widths)
}

pub fn Track.group_of(self, cell: Int) -> Group {
  claim if @has_ordered_groups() {
    every group in @groups { not (group.first <= cell < group.end) or result == group }
  }

  @groups[@groups.partition_point(group => group.end <= cell)]
}

// What a caller gives for one group: the pieces from..to, and the widths of the cells beneath them.
pub spec data Entry { from: Int, to: Int, widths: [Length] }

// Reads the groups back, in the form that they were given in.
pub spec fn Track.entries(self) -> [Entry] {
  @groups.map(group => Entry {
    from: group.from,
    to: group.to,
    widths: if group.first <= group.end <= @widths.size {
      @widths[group.first..group.end]
    } else {
      []
    },
  })
}

// A parent comes before its children, which group their cells over its own.
pub spec fn is_sound(tracks: [Track]) -> Bool {
  tracks.size > 0 and not tracks[0].flows and every tier in 1..tracks.size {
    tracks[tier].parent < tier and tracks[tier].can_explain(tracks[tracks[tier].parent])
  }
}

pub spec fn Track.can_explain(self, parent: Track) -> Bool {
  @is_grouped(parent.widths.size) and not parent.flows and (@parent == 0 or not @flows)
}

// The groups hold each cell once, in order, and explain some of the first `pieces`, in order.
pub spec fn Track.is_grouped(self, pieces: Int) -> Bool {
  @widths.size == @cells_before(@groups.size) and every at, group in @groups {
    @cells_before(at) == group.first < group.end <= @widths.size
      and group.from < group.to <= pieces
      and (at == 0 or @groups[at - 1].to <= group.from)
  }
}

pub spec fn Track.has_ordered_groups(self) -> Bool {
  every at, group in @groups {
    group.first < group.end and every earlier in 0..at { @groups[earlier].end <= group.first }
  }
}

pub spec fn Track.cells_before(self, group: Int) -> Int {
  if 0 < group <= @groups.size { @groups[group - 1].end } else { 0 }
}
