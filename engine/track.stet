// A tier as the engine sees it, once its input has been checked.

// A distance in the caller's own unit, such as terminal columns or pixels.
pub type Length = Int where 0 <= it <= 0xffff_ffff

pub data Style {
  gap: Length = 1,  // The least room between two of the tier's cells.
  height: Length = 1,
}

pub data Track { style: Style, widths: List<Length> }

// The room that a cell takes by itself, with the gap after it. It's never 0, since cells are given
// to lines by where they start, and an empty one would go with its neighbor.
pub fn Track.advance(self, cell: Int) -> Int { max(1, @widths[cell] + @style.gap) }
