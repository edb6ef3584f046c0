// A maze of the usual kind, with a few extra gaps so that it has loops.
import random
import shading { Vec2, vec2 }
import ../rules/maze { Maze }
import ../rules/room { RoomId }
import ./layout

const width = 23
const height = 15
const extra_gaps = 70

pub const corner = vec2(F32(width - 1), F32(height - 1)) / 2

// The seed is fixed, so it's the same labyrinth each time.
pub fn build() -> Maze {
  var maze = Maze(), dice = random.new(7)
  for id in 0..width * height {
    _ = layout.add_room(edit maze, vec2(F32(id % width), F32(id / width)) - corner)
  }

  dig(edit maze, edit dice)
  for _ in 0..extra_gaps {
    id = RoomId(dice.below(width * height))
    ways = neighbors(id)
    maze.join(id, ways[dice.below(ways.size)])
  }

  maze
}

// Tunnels into untouched rooms for as long as it can, and then backs up.
fn dig(edit maze: Maze, edit dice: random.Rng) {
  var path: List<RoomId> = [0]
  while path.last() is some(here) {
    untouched = neighbors(here).filter(id => maze.rooms[id].exits.is_empty())
    if untouched.is_empty() {
      _ = path.pop()
    } else {
      next = untouched[dice.below(untouched.size)]
      maze.join(here, next)
      path.push(next)
    }
  }
}

fn neighbors(id: Int) -> List<RoomId> {
  (column, row) = (id % width, id / width)
  beside = [(column - 1, row), (column + 1, row), (column, row - 1), (column, row + 1)]
  beside
    .filter(((x, y)) => 0 <= x < width and 0 <= y < height)
    .map(((x, y)) => RoomId(y * width + x))
}
