// The mazes that a person can start from.
import math { tau }
import shading { Vec2, direction, vec2 }
import ../floor { place_of }
import ../rules/maze { Maze }
import ../rules/state { State }
import ./penrose
import ./quilts

const crowd = 100_000

pub table Scene | title: Str {
  rose          | "Rose window"
  star          | "Lone star"
  penrose       | "Penrose"
  patchwork     | "Patchwork"
}

pub fn Scene.start(self) -> State {
  match self {
    :rose => crowded(quilts.rose(), [Vec2.zero()])
    :star => crowded(quilts.star(), ring(8, quilts.star_point(9, 9)))
    :penrose => crowded(penrose.tiling(), ring(5, vec2(0, -1.1)))
    :patchwork => crowded(quilts.patchwork(), corners(vec2(10.5, 4.5)))
  }
}

fn ring(count: Size, first: Vec2) -> List<Vec2> {
  List.filled_by(count, k => first.rotate(direction(F32(k) / F32(count) * tau)))
}

fn corners(first: Vec2) -> List<Vec2> { ring(2, first) + ring(2, vec2(first.x, -first.y)) }

// Each entrance gets an equal share of the crowd.
fn crowded(maze: Maze, entrances: [Vec2]) -> State {
  var state = State(maze)
  for entrance in entrances {
    state.apply(:pour(place_of(entrance), crowd / entrances.size))
  }

  state
}
