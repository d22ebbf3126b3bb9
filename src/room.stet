// Keeps a plan's tags apart and uncovered, since what's left of one that's partly covered can read
// as another.

// A rectangle of characters or pixels.
pub data Patch { left: Int, top: Int, width: Int, height: Int }

// The obstacles are whatever else is drawn among the tags. They may overlap each other.
pub type Room { obstacles: List<Patch>, taken: List<Patch> = [] }
  // No character or pixel is given to two tags.
  claim every later in 0..@taken.size {
    every earlier in 0..later {
      every x: Int, y: Int {
        not (holds(@taken[earlier], x, y) and holds(@taken[later], x, y))
      }
    }
  }

  // Nor is a tag given any part of an obstacle.
  claim every tag in @taken {
    every obstacle in @obstacles {
      every x: Int, y: Int { not (holds(tag, x, y) and holds(obstacle, x, y)) }
    }
  }

spec fn holds(patch: Patch, x: Int, y: Int) -> Bool {
  0 <= x - patch.left < patch.width and 0 <= y - patch.top < patch.height
}

pub fn Room.new(take obstacles: List<Patch> = []) -> Room {
  claim result.obstacles == obstacles

  Room { obstacles }
}

// Returns false if any of the patch is already taken, or is in an obstacle.
pub fn Room.reserve(edit self, patch: Patch) -> Bool {
  claim @taken == if result { old @taken + [patch] } else { old @taken }
  claim @obstacles == old @obstacles

  if @taken.any(other => other.overlaps(patch)) { return false }
  if @obstacles.any(other => other.overlaps(patch)) { return false }
  @taken.push(patch)
  true
}

fn Patch.overlaps(self, other: Patch) -> Bool {
  @left < other.left + other.width
    and other.left < @left + @width
    and @top < other.top + other.height
    and other.top < @top + @height
}

test "patches may touch on any side, but not share a corner" {
  var room = Room()
  first = Patch { left: 0, top: 0, width: 3, height: 2 }
  expect room.reserve(first)
  expect not room.reserve(Patch { ..first, left: each(-2, 2), top: each(-1, 1) })
  for (left, top) in [(-3, 0), (3, 0), (0, -2), (0, 2)] {
    expect room.reserve(Patch { ..first, left, top })
  }
}
