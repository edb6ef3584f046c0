// The shape of each room's patch of the quilt. A patch covers the floor that's nearer to its room
// than to any other, so rooms fit together however they're drawn.
import shading { Vec2, smoothstep, vec2 }
import ../floor { center }
import ../rules/maze { Maze }
import ../rules/room { RoomId }

// A patch that has no neighbors is a disk of this radius.
pub const reach: F32 = 0.72

const most_neighbors = 8

// `neighbors` has the ways to the nearest rooms. A way is shortened if no corridor runs along it,
// which leaves a wall between the two patches.
pub data Patch { room: u32, exit_count: F32, center: Vec2, neighbors: [Vec2; most_neighbors] }

pub fn cut(maze: Maze) -> List<Patch> {
  var squares = Map<Int, List<RoomId>>()
  for id in 0..maze.rooms.size {
    squares.get_or_insert(square_of(center(maze, id), 0, 0), []).push(RoomId(id))
  }

  List.filled_by(maze.rooms.size, id => Patch {
    room: u32(id),
    exit_count: F32(maze.rooms[id].exits.size),
    center: center(maze, id),
    neighbors: nearest_few(ways_from(RoomId(id), maze, squares)),
  })
}

// The floor is ruled into squares as wide as a patch. This numbers one that's near a point's.
fn square_of(point: Vec2, across: Int, down: Int) -> Int {
  square = (point / (2 * reach)).map(F32.floor)
  (square.y.to_int_clamped() + down) * 10_000 + square.x.to_int_clamped() + across
}

fn ways_from(id: RoomId, maze: Maze, squares: Map<Int, List<RoomId>>) -> List<Vec2> {
  here = center(maze, id)
  var ways = List<Vec2>()
  for k in 0..9 {
    others = squares.get(square_of(here, k % 3 - 1, k / 3 - 1)) else continue
    for other in others {
      way = center(maze, other) - here
      if other == id or way.length() >= 2 * reach { continue }
      is_joined = maze.rooms[id].leads_to(other) or maze.rooms[other].leads_to(id)
      ways.push(if is_joined { way } else { way - way.normalize_or_zero() * wall_between(way) })
    }
  }

  ways
}

// Rooms that only meet at a corner need next to no wall, and very close ones have no space for one.
fn wall_between(way: Vec2) -> F32 {
  0.26 * smoothstep(1.3, 1.1, way.length()) * smoothstep(0.66, 0.9, way.length())
}

fn nearest_few(take ways: List<Vec2>) -> [Vec2; most_neighbors] {
  ways.sort_by(way => way.length_squared())
  var neighbors = [vec2(4 * reach, 0); most_neighbors]
  for k in 0..min(ways.size, most_neighbors) { neighbors[k] = ways[k] }
  neighbors
}

// `depth` is how far a point is inside the nearest seam, and `along` is how far it is along it.
pub data Seam { depth: F32, along: F32 }

pub fn Patch.nearest_seam(self, point: Vec2) -> Seam {
  offset = point - @center
  var nearest = Seam {
    depth: reach - offset.length(),
    along: offset.y.atan2(offset.x + 1e-6) * reach,
  }

  for way in @neighbors {
    facing = way.normalize_or_zero()
    depth = way.length() / 2 - offset.dot(facing)
    if depth < nearest.depth { nearest = Seam { depth, along: facing.cross(offset) } }
  }

  nearest
}
