// Small mazes for the tests of the rules.
import ./maze { Maze }
import ./place { Place, pace }
import ./room { RoomId }

// Rooms from west to east, each joined to the next. A very long row wraps.
pub fn row_of(count: Int) -> Maze {
  var maze = Maze()
  for k in 0..count {
    _ = maze.add_room(Place { x: k % 100 * pace, y: k / 100 * pace })
    if k > 0 { maze.join(RoomId(k - 1), RoomId(k)) }
  }

  maze
}

pub type OneOfSix = u16 where it < 6
pub data Corridor { from: OneOfSix, to: OneOfSix }

// Six rooms, with any one-way corridors between them.
pub fn tangle(corridors: [Corridor]) -> Maze {
  var maze = Maze()
  for k in 0..6 {
    _ = maze.add_room(Place { x: k % 3 * pace, y: k / 3 * pace })
  }

  for corridor in corridors { maze.open(corridor.from, corridor.to) }
  maze
}
