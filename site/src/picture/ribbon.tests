import ../rules/samples { row_of }

test "a ribbon is one unbroken loop" {
  var maze = row_of(4)
  maze.join(0, 2)
  maze.pour(0, 1)
  for _ in 0..100 { maze.step() }
  loop_of_bends = tour_bends(maze, 8)
  expect loop_of_bends.size == 8
  for k, bend in loop_of_bends {
    expect (bend.at(1) - loop_of_bends[(k + 1) % 8].at(0)).length() < 0.001
  }
}
