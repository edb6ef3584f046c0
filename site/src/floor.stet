// Between the rules' whole-number places and the picture's points, which are measured in paces.
import shading { Vec2, vec2 }
import ./rules/maze { Maze }
import ./rules/place { Coordinate, Place, farthest, pace }
import ./rules/room { Room }

pub fn point_of(place: Place) -> Vec2 { vec2(F32(place.x), F32(place.y)) / F32(pace) }

// A point beyond the floor's edge gives the nearest place on it.
pub fn place_of(point: Vec2) -> Place { Place { x: coordinate(point.x), y: coordinate(point.y) } }

fn coordinate(paces: F32) -> Coordinate {
  (paces * F32(pace)).round().to_int_clamped(-farthest, farthest)
}

pub fn center(maze: Maze, id: Size) -> Vec2 { point_of(maze.rooms[id].place) }

// In radians, clockwise from east.
pub fn angle_of(way: Vec2) -> F32 { way.y.atan2(way.x) }

// The way that a room's door points, unless it has no exits.
pub fn door_angle(maze: Maze, room: Room) -> F32? {
  exit = try room.exits.get(room.door)
  angle_of(center(maze, exit.to) - point_of(room.place))
}
