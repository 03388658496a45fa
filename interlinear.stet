// Wraps several aligned tiers of text as one, keeping each word above its parts and meanings while
// a free translation flows beneath.
//
// The package never sees the text. It takes each cell's width, and returns where to draw it.

pub module

import ./engine/layout
import ./engine/lines
import ./engine/track { Track }

pub type Length = track.Length
pub type Style = track.Style
pub type Tier = layout.Tier
pub type Layout = layout.Layout
pub type Line = layout.Line
pub type Row = layout.Row
pub type Cell = layout.Cell

// The tier that every stack starts with.
pub const words: layout.Tier = Tier { index: 0 }

// A text's tiers, and how they line up. Build it once, and wrap it at any number of widths.
pub type Stack { tracks: List<Track> }

// Starts a stack from the widths of its words. A line may break between any two of them.
pub fn Stack.new(widths: [Length], style: Style = Style {}) -> Stack {
  Stack { tracks: [Track { style, widths }] }
}

// Breaks the stack into lines of at most `width`, with `line_gap` between them.
pub fn Stack.wrap(self, width: Length, line_gap: Length = 1) -> Layout {
  lines.wrap(@tracks, width, line_gap)
}
