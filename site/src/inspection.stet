// What a person learns by pointing at a room.
import math { tau }
import shading { fract }
import ./floor { angle_of, center }
import ./rules/maze { Maze }
import ./rules/room { RoomId }

const compass_points = [
  "east", "southeast", "south", "southwest", "west", "northwest", "north", "northeast",
]

// `degrees` is clockwise from east.
pub data Tally { degrees: Int, sent: Size, is_next: Bool }

pub fn Tally.way(self) -> Str { compass_points[(@degrees + 22) / 45 % 8] }

pub data Inspection { walkers: Size, tallies: List<Tally> }

pub fn inspect(maze: Maze, id: RoomId) -> Inspection {
  require id < maze.rooms.size
  claim result.tallies.size == maze.rooms[id].exits.size
  claim every k, tally in result.tallies {
    tally.sent == maze.rooms[id].exits[k].sent and tally.is_next == (k == maze.rooms[id].door)
  }

  room = maze.rooms[id]
  tallies = List.filled_by(room.exits.size, k => {
    turns = fract(angle_of(center(maze, room.exits[k].to) - center(maze, id)) / tau)
    Tally {
      degrees: (turns * 360).round().to_int_clamped(),
      sent: room.exits[k].sent,
      is_next: k == room.door,
    }
  })

  Inspection { walkers: maze.walkers.count(at => at == id), tallies }
}
