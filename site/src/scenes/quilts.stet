// Mazes that are made as in a kaleidoscope, from one wedge and its mirror images, in which the
// doors turn the other way. A door doesn't care who its visitors are, so if the crowd is poured in
// evenly, the doors stay mirror images for ever.
import math { tau }
import shading { Vec2, direction, vec2 }
import ../rules/maze { Maze }
import ../rules/room { RoomId }
import ./layout

// The wedge lies between east and the next mirror. No room may be on a mirror, since its door would
// have to turn both ways.
fn kaleidoscope(wedge: [Vec2], mirrors: Int, reach: F32) -> Maze {
  var maze = Maze()
  for point in wedge {
    for k in 0..mirrors {
      turn = direction(F32(k) / F32(mirrors) * tau)
      _ = layout.add_room(edit maze, point.rotate(turn), :clockwise)
      _ = layout.add_room(edit maze, vec2(point.x, -point.y).rotate(turn), :counterclockwise)
    }
  }

  layout.join_neighbors(edit maze, reach)
  layout.aim_doors(edit maze, 0.47)
  maze
}

// Rings of rooms round a hub, whose visitors always come in sixteens and so leave its door be.
pub fn rose() -> Maze {
  var wedge = List<Vec2>()
  for ring in 0..17 {
    radius = 1.9 + F32(ring) * 0.92
    count = (radius * tau / 16 + 0.6).to_int_clamped()
    for k in 0..count {
      wedge.push(direction((F32(k) + 0.5) / F32(count) * tau / 16) * radius)
    }
  }

  var maze = kaleidoscope(wedge, 8, 1.21)
  hub = layout.add_room(edit maze, Vec2.zero())
  for spoke in 0..16 { maze.join(hub, RoomId(spoke)) }
  maze
}

const star_side = 10

// The point that's so many rooms along each side of one of the star's eight diamonds.
pub fn star_point(one_way: Int, other_way: Int) -> Vec2 {
  (vec2(F32(one_way) + 0.5, 0) + direction(tau / 8) * (F32(other_way) + 0.5)) * 1.1
}

pub fn star() -> Maze {
  kaleidoscope(
    List.filled_by(star_side * star_side, k => star_point(k % star_side, k / star_side)),
    4,
    1.15,
  )
}

// A plain grid, 44 rooms by 28.
pub fn patchwork() -> Maze {
  kaleidoscope(List.filled_by(22 * 14, k => vec2(F32(k % 22), F32(k / 22)) + 0.5), 2, 1.1)
}

// A small diamond, for a lone walker.
pub fn garden() -> Maze {
  quarter = List.filled_by(36, k => vec2(F32(k % 6), F32(k / 6)) + 0.5)
  kaleidoscope(quarter.filter(point => point.x + point.y <= 6), 2, 1.1)
}
