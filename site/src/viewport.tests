import ./rules/samples { row_of }

test "the maze is framed until a person drags it, and a resize keeps the middle in place" {
  var viewport = Viewport()
  viewport.resize(vec2(1250, 1000))
  viewport.frame(row_of(11), 1)
  expect viewport.point_under(vec2(125, 500)) == vec2(0, 0)
  expect viewport.camera() == Camera2d { top_left: vec2(-1.25, -5), size: vec2(12.5, 10) }

  viewport.follow(Motion { x: 300.0, y: 300.0, dx: 100.0 })
  viewport.resize(vec2(400, 400))
  viewport.frame(row_of(11), 1)
  expect viewport.point_under(vec2(200, 200)) == vec2(4, 0)
}
