// What the ready-made mazes are built with.
import shading { Vec2, direction }
import ../floor { center, place_of }
import ../rules/maze { Maze }
import ../rules/room { RoomId }

pub fn add_room(edit maze: Maze, at: Vec2) -> RoomId {
  maze.add_room(place_of(at)) else panic("a ready-made maze has too many rooms")
}

// A room at each point, joined to all those within reach.
pub fn web(points: [Vec2], reach: F32) -> Maze {
  var maze = Maze()
  for point in points {
    added = add_room(edit maze, point)
    for other in 0..added {
      if (points[other] - point).length_squared() < reach * reach { maze.join(added, other) }
    }
  }

  maze
}

// Turns each door to the exit that's nearest to the angle that's wanted where it stands.
pub fn aim_doors(edit maze: Maze, wanted: fn(Vec2) -> F32) {
  for id in 0..maze.rooms.size {
    here = center(maze, id)
    aim = direction(wanted(here))
    ways = maze.rooms[id].exits.map(exit => exit.to)
    best = ways.max_by(to => (center(maze, to) - here).normalize_or_zero().dot(aim)) else continue
    while ways[maze.rooms[id].door] != best { maze.turn_door(RoomId(id)) }
  }
}
