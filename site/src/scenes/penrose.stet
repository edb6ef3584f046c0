// A Penrose tiling, by de Bruijn's method. Five families of parallel lines cross the floor, and
// each crossing stands for one rhombus. The rooms are the corners, and the corridors are the sides.
import math { tau }
import shading { Vec2, direction, vec2 }
import ../rules/maze { Maze }
import ../rules/room { RoomId }
import ./layout

const radius: F32 = 17
const side: F32 = 1.1
const lines_each_way = 10

// This shift keeps three lines from ever meeting at a point.
const line_shift: F32 = 0.2

// A corner is so many sides along each family's direction.
type Corner = List<Int>

fn axis(family: Int) -> Vec2 { direction((F32(family) / 5 + 0.25) * tau) }

pub fn tiling() -> Maze {
  var maze = Maze(), ids = Map<Corner, RoomId>()
  for corners in rhombuses() {
    if corners.any(corner => point_at(corner).length() > radius) { continue }
    for corner in corners {
      if not ids.has(corner) { ids[corner] = layout.add_room(edit maze, point_at(corner)) }
    }

    for k in 0..4 { maze.join(ids[corners[k]], ids[corners[(k + 1) % 4]]) }
  }

  // The rate of twist leaves no door torn between two exits, where rounding would decide.
  layout.aim_doors(edit maze, 0.47)
  maze
}

data Line { family: Int, number: Int }

fn rhombuses() -> List<List<Corner>> {
  var lines = List<Line>()
  for family in 0..5 {
    for number in -lines_each_way..=lines_each_way { lines.push(Line { family, number }) }
  }

  lines.flat_map(
    one => lines.filter(other => other.family > one.family).map(other => rhombus(one, other))
  )
}

fn rhombus(one: Line, other: Line) -> List<Corner> {
  (a, b) = (axis(one.family), axis(other.family))
  (along_a, along_b) = (F32(one.number) - line_shift, F32(other.number) - line_shift)
  crossing = vec2(along_a * b.y - along_b * a.y, along_b * a.x - along_a * b.x) / a.cross(b)
  [(0, 0), (1, 0), (1, 1), (0, 1)].map(((past_one, past_other)) => {
    var corner =
      List.filled_by(5, family => (crossing.dot(axis(family)) + line_shift).ceil().to_int_clamped())
    corner[one.family] = one.number + past_one
    corner[other.family] = other.number + past_other
    corner
  })
}

fn point_at(corner: Corner) -> Vec2 {
  var point = Vec2.zero()
  for family, sides in corner { point += axis(family) * (F32(sides) * side) }
  point
}
