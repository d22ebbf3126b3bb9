// A rectangle of characters or pixels.
pub data Patch { left: Int, top: Int, width: Int, height: Int }

pub fn Patch.overlaps(self, other: Patch) -> Bool {
  @left < other.left + other.width
    and other.left < @left + @width
    and @top < other.top + other.height
    and other.top < @top + @height
}

// The patch with a margin added on every side. A margin below 0 shrinks it.
pub fn Patch.grown_by(self, margin: Int) -> Patch {
  Patch {
    left: @left - margin,
    top: @top - margin,
    width: @width + 2 * margin,
    height: @height + 2 * margin,
  }
}
