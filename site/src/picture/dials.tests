import ../rules/samples { row_of }

test "a dial swings clockwise after its door, and back again in a rewind" {
  var maze = row_of(3)
  maze.pour(1, 1)
  before = copy maze
  var dial = Dial(maze, maze.rooms[1], :compass)
  expect (dial.face().angle - tau / 2).abs() < 0.001 and dial.face().light == 0

  maze.step()
  dial.follow(maze, maze.rooms[1], :compass, 0.5)
  expect (dial.face().angle - tau * 0.75).abs() < 0.001
  dial.follow(maze, maze.rooms[1], :compass, 0.5)
  expect (dial.face().angle - tau).abs() < 0.001 and dial.face().light == 1

  // It rests for a frame.
  dial.follow(before, before.rooms[1], :compass, 0.5)
  expect dial.face().light == 1
  dial.follow(before, before.rooms[1], :compass, 0.5)
  expect (modulo(dial.face().angle, tau) - tau * 0.75).abs() < 0.001
}
