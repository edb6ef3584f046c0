// The mazes that a person can start from.
import math { tau }
import shading { Vec2, direction, vec2 }
import ../floor { place_of }
import ../picture/style { Style }
import ../rules/maze { Maze }
import ../rules/state { State }
import ../speed { Gear }
import ./currents
import ./labyrinth
import ./penrose
import ./quilts

const crowd = 100_000

// A scene opens at this speed, and this much closer than would show all of it.
pub table Scene | title: Str    | gear: Gear | zoom: F32 {
  rose          | "Rose window" | 2          | 3.6
  star          | "Lone star"   | 3          | 1
  penrose       | "Penrose"     | 2          | 3.6
  patchwork     | "Patchwork"   | 3          | 1
  labyrinth     | "Labyrinth"   | 4          | 1
  whirlpool     | "Whirlpool"   | 3          | 1
  cascade       | "Cascade"     | 2          | 1
  garden        | "Knot garden" | 3          | 1
  blank         | "Bare floor"  | 3          | 1
}

pub fn Scene.caption(self) -> Str {
  match self {
    :rose => "Each door sends its visitors down its exits in turn, and colors its room by the way it points. Nothing is left to chance, so only you can break the symmetry."
    :star => "Eight crowds set out from the points of a star. Let them mingle, and then rewind to sort them out again."
    :penrose => "A crowd spreads over a tiling that never repeats. Its rooms have from three to seven exits, and fewer at the rim."
    :patchwork => "Four crowds on a plain grid. Turn one door by hand, and watch the flaw spread."
    :labyrinth => "Two crowds set out from opposite corners. Nobody knows the way, but between them they try every turning."
    :whirlpool => "Every corridor goes one way, clockwise, and five crowds are stirred into one. Rewind to unstir them."
    :cascade => "Galton's board, without the luck. Doors that go left, right, left, right still make a bell curve. Point at the bottom row to count it."
    :garden => "One walker, who turns every door by itself. Sooner or later it falls into a tour that takes each corridor once each way."
    :blank => "Draw or weave a maze of your own, and then pour in a crowd."
  }
}

pub fn Scene.style(self) -> Style {
  match self {
    :whirlpool => Style { emphasis: :crowd }
    :labyrinth | :garden | :blank => Style { coloring: :compass }
    else => Style {}
  }
}

pub fn Scene.start(self) -> State {
  match self {
    :rose => crowded(quilts.rose(), [Vec2.zero()])
    :star => crowded(quilts.star(), ring(8, quilts.star_point(9, 9)))
    :penrose => crowded(penrose.tiling(), [Vec2.zero()])
    :patchwork => crowded(quilts.patchwork(), corners(vec2(10.5, 4.5)))
    :labyrinth => crowded(labyrinth.build(), ring(2, labyrinth.corner))
    :whirlpool => crowded(currents.whirlpool(), ring(5, vec2(9.25, 0)))
    :cascade => crowded(currents.cascade(), [currents.cascade_point(0, 0)])
    :garden => alone(quilts.garden(), vec2(0.5, 0.5))
    :blank => State(Maze())
  }
}

fn ring(count: Size, first: Vec2) -> List<Vec2> {
  List.filled_by(count, k => first.rotate(direction(F32(k) / F32(count) * tau)))
}

fn corners(first: Vec2) -> List<Vec2> { ring(2, first) + ring(2, vec2(first.x, -first.y)) }

fn alone(maze: Maze, entrance: Vec2) -> State {
  var state = State(maze)
  state.apply(:release(place_of(entrance)))
  state
}

// Each entrance gets an equal share of the crowd.
fn crowded(maze: Maze, entrances: [Vec2]) -> State {
  var state = State(maze)
  for entrance in entrances {
    state.apply(:pour(place_of(entrance), crowd / entrances.size))
  }

  state
}
