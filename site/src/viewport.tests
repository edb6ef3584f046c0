import ./floor { place_of }
import ./picture/patches
import ./rules/samples { row_of }

test "the maze is framed until a person drags it, and a resize keeps the middle in place" {
  var viewport = Viewport()
  viewport.resize(vec2(1250, 1000))
  viewport.frame(row_of(11), 1)
  expect viewport.point_under(vec2(125, 500)) == vec2(0, 0)
  expect viewport.camera() == Camera2d { top_left: vec2(-1.25, -5), size: vec2(12.5, 10) }

  viewport.follow(Motion { x: 300.0, y: 300.0, dx: 100.0 })
  viewport.resize(vec2(400, 400))
  viewport.frame(row_of(11), 1)
  expect viewport.point_under(vec2(200, 200)) == vec2(4, 0)
}

test "framing brings the whole of every room into view, whatever the shapes of maze and canvas" (
  spots: List<(i8, i8)>,
  width: u8,
  height: u8,
) {
  var maze = Maze(), viewport = Viewport()
  for (x, y) in spots { _ = maze.add_room(place_of(vec2(F32(x), F32(y)))) }
  viewport.resize(vec2(F32(width), F32(height)) * 10 + 1)
  viewport.frame(maze, 1)
  camera = viewport.camera()
  for room in maze.rooms {
    inset = point_of(room.place) - camera.top_left
    margin = inset.min(camera.size - inset)
    expect min(margin.x, margin.y) >= patches.reach
  }
}
