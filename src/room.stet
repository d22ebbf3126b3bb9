// Keeps a plan's tags apart and uncovered, since what's left of one that's partly covered can read
// as another.
import ./patch { Patch }

// The obstacles are whatever else is drawn among the tags. They may overlap each other.
pub type Room { obstacles: Obstacles, taken: List<Patch> = [] }
  // No character or pixel is given to two tags.
  claim every later in 0..@taken.size {
    every earlier in 0..later {
      every x: Int, y: Int {
        not (holds(@taken[earlier], x, y) and holds(@taken[later], x, y))
      }
    }
  }

  // Nor is a tag given any part of an obstacle.
  claim every tag in @taken {
    every obstacle in @obstacles.all {
      every x: Int, y: Int { not (holds(tag, x, y) and holds(obstacle, x, y)) }
    }
  }

spec fn holds(patch: Patch, x: Int, y: Int) -> Bool {
  0 <= x - patch.left < patch.width and 0 <= y - patch.top < patch.height
}

pub fn Room.new(obstacles: [Patch] = []) -> Room {
  claim result.obstacles.all == obstacles

  Room { obstacles: Obstacles(obstacles) }
}

// Returns false if any of the patch is already taken, or is in an obstacle.
pub fn Room.reserve(edit self, patch: Patch) -> Bool {
  claim @taken == if result { old @taken + [patch] } else { old @taken }
  claim identical(@obstacles, old @obstacles)

  if @taken.any(other => other.overlaps(patch)) { return false }
  if @obstacles.overlap(patch) { return false }
  @taken.push(patch)
  true
}

// Each is listed under every square tile that it touches, so that a tag is only compared with those
// that are near it.
type Obstacles { all: ProofOnly<List<Patch>>, by_tile: Map<(Int, Int), Set<Patch>> }
  claim every obstacle in @all {
    every x: Int, y: Int {
      if holds(obstacle, x, y) { is_listed(@by_tile, tile_at(x, y), obstacle) }
    }
  }

const tile_size = 64

spec fn tile_at(x: Int, y: Int) -> (Int, Int) { (x.floor_div(tile_size), y.floor_div(tile_size)) }

spec fn is_listed(by_tile: Map<(Int, Int), Set<Patch>>, tile: (Int, Int), patch: Patch) -> Bool {
  by_tile.get(tile) is some(listed) and listed.has(patch)
}

fn Obstacles.new(patches: [Patch]) -> Obstacles {
  claim result.all == patches

  var by_tile = Map<(Int, Int), Set<Patch>>()
  for at, patch in patches {
    invariant every done in patches[..at] {
      every x: Int, y: Int {
        if holds(done, x, y) { is_listed(by_tile, tile_at(x, y), done) }
      }
    }

    list_under_tiles(edit by_tile, patch)
  }

  Obstacles { all: proof_only(patches), by_tile }
}

fn list_under_tiles(edit by_tile: Map<(Int, Int), Set<Patch>>, patch: Patch) {
  claim every tile in tiles_of(patch) { is_listed(by_tile, tile, patch) }
  claim every tile: (Int, Int), other: Patch {
    if is_listed(old by_tile, tile, other) { is_listed(by_tile, tile, other) }
  }

  for tile in tiles_of(patch) { by_tile.get_or_insert(tile, Set()).add(patch) }
}

fn Obstacles.overlap(self, patch: Patch) -> Bool {
  claim result or every obstacle in @all {
    every x: Int, y: Int { not (holds(patch, x, y) and holds(obstacle, x, y)) }
  }

  tiles_of(patch).any(tile => {
    @by_tile.get(tile) is some(near) and near.any(other => other.overlaps(patch))
  })
}

fn tiles_of(patch: Patch) -> List<(Int, Int)> {
  claim every x: Int, y: Int {
    if holds(patch, x, y) { result.has(tile_at(x, y)) }
  }

  Patch { left, top, width, height } = patch
  (first, end) = (left.floor_div(tile_size), (left + width).ceil_div(tile_size))
  (first_row, end_row) = (top.floor_div(tile_size), (top + height).ceil_div(tile_size))
  var tiles = List<(Int, Int)>()
  for row in first_row..end_row {
    invariant every r in first_row..row {
      every c in first..end { tiles.has((c, r)) }
    }

    for column in first..end { tiles.push((column, row)) }
  }

  tiles
}

test "patches may touch on any side, but not share a corner" {
  var room = Room()
  first = Patch { left: 0, top: 0, width: 3, height: 2 }
  expect room.reserve(first)
  expect not room.reserve(Patch { ..first, left: each(-2, 2), top: each(-1, 1) })
  for (left, top) in [(-3, 0), (3, 0), (0, -2), (0, 2)] {
    expect room.reserve(Patch { ..first, left, top })
  }
}

type Offset = Int where -150 <= it <= 150
type Length = Int where 1 <= it <= 150
data Sketch { left: Offset, top: Offset, width: Length, height: Length }

fn Sketch.patch(self) -> Patch {
  Patch { left: @left, top: @top, width: @width, height: @height }
}

test "a patch is refused just when it overlaps an obstacle, whichever tiles they're in" (
  sketches: List<Sketch>,
  wanted: Sketch,
) {
  obstacles = sketches.map(sketch => sketch.patch())
  var room = Room(obstacles)
  expect room.reserve(wanted.patch()) == not obstacles.any(each => each.overlaps(wanted.patch()))
}
