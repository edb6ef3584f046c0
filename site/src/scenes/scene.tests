import ../floor { door_angle, point_of }
import ../rules/state { room_at }

fn after_steps(scene: Scene, steps: Int) -> Maze {
  var state = scene.start()
  for _ in 0..steps { state.step() }
  state.maze
}

fn door_at(maze: Maze, point: Vec2) -> Vec2 {
  id = room_at(maze, place_of(point)) else panic("there's no room there")
  direction(door_angle(maze, maze.rooms[id]) else panic("the room has no door"))
}

// A room at the very center is left out, since its door has to point some way.
fn expect_symmetry(maze: Maze, image_of: fn(Vec2) -> Vec2) {
  for room in maze.rooms {
    point = point_of(room.place)
    if point.length() < 0.1 { continue }
    expect (door_at(maze, image_of(point)) - image_of(door_at(maze, point))).length() < 0.01
  }
}

test "a quilt keeps its symmetry as the crowd spreads" {
  (scene, folds) = each(
    (Scene.rose, 8),
    (Scene.star, 4),
    (Scene.penrose, 5),
    (Scene.patchwork, 2),
    (Scene.whirlpool, 5),
  )
  maze = after_steps(scene, each(0, 40))
  expect maze.walkers.size == 100_000
  expect_symmetry(maze, point => point.rotate(direction(tau / F32(folds))))
  if scene is not :penrose | :whirlpool { expect_symmetry(maze, point => vec2(point.x, -point.y)) }
}

test "the cascade's bins come within a few walkers of the binomial distribution" {
  maze = after_steps(:cascade, 16)
  var ways = 1
  for bin in 0..=16 {
    count = maze.walkers.count(at => at == maze.rooms.size - 17 + bin)
    expect (count - 100_000 * ways / 65_536).abs() <= 3
    ways = ways * (16 - bin) / (bin + 1)
  }
}

test "the crowd gets to every room" {
  maze = after_steps(each(Scene.labyrinth, Scene.whirlpool), 250)
  expect maze.rooms.all(room => room.exits.any(exit => exit.sent > 0))
}

test "the knot garden's walker comes to take each of its 144 corridors both ways" {
  var state = Scene.garden.start()
  for _ in 0..5000 { state.step() }
  expect state.tour_length() == 288
}
