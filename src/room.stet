// Keeps a plan's tags apart, since what's left of one that's partly covered can read as another.

// A rectangle of characters or pixels.
pub data Patch { left: Int, top: Int, width: Int, height: Int }

pub type Room { taken: List<Patch> = [] }
  // No character or pixel is given to two tags.
  claim every later in 0..@taken.size {
    every earlier in 0..later {
      every x: Int, y: Int {
        not (holds(@taken[earlier], x, y) and holds(@taken[later], x, y))
      }
    }
  }

spec fn holds(patch: Patch, x: Int, y: Int) -> Bool {
  0 <= x - patch.left < patch.width and 0 <= y - patch.top < patch.height
}

pub fn Room.new() -> Room { Room {} }

// Returns false if any of the patch is already taken.
pub fn Room.reserve(edit self, patch: Patch) -> Bool {
  claim @taken == if result { old @taken + [patch] } else { old @taken }

  if @taken.any(other => other.overlaps(patch)) { return false }
  @taken.push(patch)
  true
}

fn Patch.overlaps(self, other: Patch) -> Bool {
  @left < other.left + other.width
    and other.left < @left + @width
    and @top < other.top + other.height
    and other.top < @top + @height
}

test "patches may touch on any side, but not share a corner" {
  var room = Room()
  first = Patch { left: 0, top: 0, width: 3, height: 2 }
  expect room.reserve(first)
  expect not room.reserve(Patch { ..first, left: each(-2, 2), top: each(-1, 1) })
  for (left, top) in [(-3, 0), (3, 0), (0, -2), (0, 2)] {
    expect room.reserve(Patch { ..first, left, top })
  }
}
