// Mazes whose corridors go one way, so that the crowd flows.
import math { tau }
import shading { Vec2, direction, vec2 }
import ../floor { center }
import ../rules/maze { Maze }
import ../rules/room { RoomId }
import ./layout

const cascade_rows = 16

pub fn cascade_point(row: Int, column: Int) -> Vec2 {
  vec2((F32(column) - F32(row) / 2) * 1.15, F32(row - cascade_rows / 2) * 0.85)
}

// Galton's board: each room leads to the two below it, and the bottom row leads nowhere.
pub fn cascade() -> Maze {
  var maze = Maze(), above = List<RoomId>()
  for row in 0..=cascade_rows {
    rooms =
      List.filled_by(row + 1, column => layout.add_room(edit maze, cascade_point(row, column)))
    for column, from in above {
      maze.open(from, rooms[column])
      maze.open(from, rooms[column + 1])
    }

    above = rooms
  }

  maze
}

// Rings of rooms, in which every corridor goes clockwise. The inner rings are quicker to go round,
// so a crowd is wound into a spiral.
pub fn whirlpool() -> Maze {
  var maze = Maze()
  for ring in 0..14 {
    radius = 1.6 + F32(ring) * 0.85
    count = 5 * (radius * tau / 5).round().to_int_clamped()
    for k in 0..count {
      angle = (F32(k) + F32(ring) * 0.47) / F32(count) * tau
      _ = layout.add_room(edit maze, direction(angle) * radius)
    }
  }

  layout.join_neighbors(edit maze, 1.3)
  for from in 0..maze.rooms.size {
    for exit in copy maze.rooms[from].exits {
      if center(maze, from).cross(center(maze, exit.to)) < 0 { maze.close(RoomId(from), exit.to) }
    }
  }

  layout.aim_doors(edit maze, 0.47)
  maze
}
