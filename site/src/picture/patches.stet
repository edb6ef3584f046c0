// The shape of each room's patch of the quilt. A patch covers the floor that's nearer to its room
// than to any other, so rooms fit together however they're drawn.
import shading { Vec2, vec2 }
import ../floor { point_of }
import ../rules/maze { Maze }

// A patch that has no neighbors is a disk of this radius.
pub const reach: F32 = 0.72

const most_neighbors = 8

// `neighbors` has the ways to the nearest rooms.
pub data Patch { room: u32, exit_count: F32, center: Vec2, neighbors: [Vec2; most_neighbors] }

pub fn cut(maze: Maze) -> List<Patch> {
  centers = maze.rooms.map(room => point_of(room.place))
  var squares = Map<Int, List<Vec2>>()
  for center in centers {
    squares.get_or_insert(square_of(center, 0, 0), []).push(center)
  }

  List.filled_by(centers.size, id => Patch {
    room: u32(id),
    exit_count: F32(maze.rooms[id].exits.size),
    center: centers[id],
    neighbors: neighbors_among(squares, centers[id]),
  })
}

// The floor is ruled into squares as wide as a patch. This numbers one that's near a point's.
fn square_of(point: Vec2, across: Int, down: Int) -> Int {
  square = (point / (2 * reach)).map(F32.floor)
  (square.y.to_int_clamped() + down) * 10_000 + square.x.to_int_clamped() + across
}

fn neighbors_among(squares: Map<Int, List<Vec2>>, center: Vec2) -> [Vec2; most_neighbors] {
  var ways = List<Vec2>()
  for k in 0..9 {
    others = squares.get(square_of(center, k % 3 - 1, k / 3 - 1)) else continue
    for other in others {
      if 0 < (other - center).length() < 2 * reach { ways.push(other - center) }
    }
  }

  ways.sort_by(way => way.length_squared())

  var neighbors = [vec2(4 * reach, 0); most_neighbors]
  for k in 0..min(ways.size, most_neighbors) { neighbors[k] = ways[k] }
  neighbors
}

// `depth` is how far a point is inside the nearest seam, and `along` is how far it is along it.
pub data Seam { depth: F32, along: F32 }

pub fn Patch.nearest_seam(self, point: Vec2) -> Seam {
  offset = point - @center
  var nearest = Seam {
    depth: reach - offset.length(),
    along: offset.y.atan2(offset.x + 1e-6) * reach,
  }

  for way in @neighbors {
    facing = way.normalize_or_zero()
    depth = way.length() / 2 - offset.dot(facing)
    if depth < nearest.depth { nearest = Seam { depth, along: facing.cross(offset) } }
  }

  nearest
}
