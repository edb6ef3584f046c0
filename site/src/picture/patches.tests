import ../rules/samples { row_of }

test "patches meet halfway between their rooms, and are round elsewhere" {
  middle = cut(row_of(3))[1]
  expect (middle.nearest_seam(vec2(1.4, 0)).depth - 0.1).abs() < 0.001
  expect (middle.nearest_seam(vec2(0.4, 0)).depth + 0.1).abs() < 0.001
  expect (middle.nearest_seam(vec2(1, 0.6)).depth - 0.12).abs() < 0.001
}

test "rooms that aren't joined have a wall between them" {
  var maze = row_of(2)
  maze.close(0, 1)
  expect cut(maze)[0].nearest_seam(vec2(0.45, 0)).depth > 0
  maze.close(1, 0)
  expect cut(maze)[0].nearest_seam(vec2(0.45, 0)).depth < 0
}
