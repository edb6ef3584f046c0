// The mazes that a person can start from.
import math { tau }
import shading { Vec2, direction, vec2 }
import ../floor { place_of }
import ../rules/maze { Maze }
import ../rules/state { State }
import ./quilts

const crowd = 100_000

pub table Scene | title: Str    | caption: Str {
  rose          | "Rose window" | "Five crowds spread over a Penrose tiling. Nothing is random, so the quilt keeps its symmetry."
  snowflake     | "Snowflake"   | "Six crowds, and six exits to each room."
  pinwheel      | "Pinwheel"    | "Four crowds on a plain square grid."
}

pub fn Scene.start(self) -> State {
  match self {
    :rose => crowded(quilts.rose(), ring(5, vec2(0, -1.1)))
    :snowflake => crowded(quilts.snowflake(), ring(6, vec2(2, 0)))
    :pinwheel => crowded(quilts.pinwheel(), ring(4, vec2(1.5, 1.5)))
  }
}

fn ring(count: Size, first: Vec2) -> List<Vec2> {
  List.filled_by(count, k => first.rotate(direction(F32(k) / F32(count) * tau)))
}

// Each entrance gets an equal share of the crowd, rounded up.
fn crowded(maze: Maze, entrances: [Vec2]) -> State {
  var state = State(maze)
  for entrance in entrances {
    state.apply(:pour(place_of(entrance), crowd.ceil_div(entrances.size)))
  }

  state
}
