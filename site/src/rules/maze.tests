import ./samples { row_of, tangle, Corridor }

test "a crowd divides evenly, in the order that it arrives" {
  var maze = row_of(3)
  maze.pour(1, 5)
  maze.step()
  expect maze.walkers == [0, 2, 0, 2, 0]

  // The door remembers whose turn it is.
  maze.step()
  maze.step()
  expect maze.walkers == [2, 0, 2, 0, 2]
  expect maze.rooms[1].exits.map(exit => exit.sent) == [5, 5]
}

test "walkers stay in a room that has no way out" {
  var maze = tangle([Corridor { from: 0, to: 4 }])
  maze.pour(0, 2)
  for _ in 0..3 { maze.step() }
  expect maze.walkers == [4, 4]
}

test "removing a room moves its walkers next door, and keeps the other corridors and counts" {
  var maze = row_of(5)
  maze.pour(3, 3)
  maze.step()
  maze.pour(1, 1)
  maze.remove_room(1)
  expect maze.walkers == [1, 3, 1, 0]
  expect maze.rooms.map(room => room.exits.map(exit => exit.to)) == [[], [2], [3, 1], [2]]
  expect maze.rooms[2].exits.map(exit => exit.sent) == [1, 2]
}

test "the last room can only be removed when it's empty" {
  var maze = row_of(1)
  maze.pour(0, 1)
  maze.remove_room(0)
  expect maze.rooms.size == 1
  maze.clear_walkers()
  maze.remove_room(0)
  expect maze.rooms.is_empty()
}

test "a full maze takes no more rooms or walkers" {
  var maze = row_of(4000)
  expect maze.add_room(Place { x: 0, y: 500 }) is none
  maze.pour(0, 150_000)
  maze.pour(1, 150_000)
  expect maze.walkers.count(at => at == 1) == 50_000
}
