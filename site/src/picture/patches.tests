import ../rules/samples { row_of }

test "patches meet halfway between their rooms, and are round elsewhere" {
  middle = cut(row_of(3))[1]
  expect (middle.nearest_seam(vec2(1.4, 0)).depth - 0.1).abs() < 0.001
  expect (middle.nearest_seam(vec2(0.4, 0)).depth + 0.1).abs() < 0.001
  expect (middle.nearest_seam(vec2(1, 0.6)).depth - 0.12).abs() < 0.001
}
