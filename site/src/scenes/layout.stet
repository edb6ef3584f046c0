// What the ready-made mazes are built with.
import shading { Vec2, direction }
import ../floor { angle_of, center, place_of, point_of }
import ../rules/maze { Maze }
import ../rules/room { RoomId, Spin }

pub fn add_room(edit maze: Maze, at: Vec2, spin: Spin = :clockwise) -> RoomId {
  maze.add_room(place_of(at), spin) else panic("a ready-made maze has too many rooms")
}

pub fn join_neighbors(edit maze: Maze, reach: F32) {
  points = maze.rooms.map(room => point_of(room.place))
  for one, point in points {
    for other in 0..one {
      (across, down) = (points[other].x - point.x, points[other].y - point.y)
      if across * across + down * down < reach * reach { maze.join(RoomId(one), RoomId(other)) }
    }
  }
}

// Points the doors away from the maze's center, and then turns each on by `twist` radians for each
// pace that it is from there, which makes rings of color.
pub fn aim_doors(edit maze: Maze, twist: F32) {
  for id in 0..maze.rooms.size {
    here = center(maze, id)
    aim = direction(angle_of(here) + here.length() * twist * F32(maze.rooms[id].spin.sign))
    ways = maze.rooms[id].exits.map(exit => exit.to)
    best = ways.max_by(to => (center(maze, to) - here).normalize_or_zero().dot(aim)) else continue
    while ways[maze.rooms[id].door] != best { maze.turn_door(RoomId(id)) }
  }
}
