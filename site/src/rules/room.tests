// Rooms 1 to 4 lie east, south, west and north, and are joined out of order.
fn crossroads(spin: Spin = :clockwise) -> Room {
  var room = Room(Place { x: 0, y: 0 }, spin)
  room.open_exit(3, Place { x: -9, y: 0 })
  room.open_exit(1, Place { x: 9, y: 0 })
  room.open_exit(4, Place { x: 0, y: -9 })
  room.open_exit(2, Place { x: 0, y: 9 })
  room
}

test "a door starts at the first exit that was opened, and turns clockwise" {
  var room = crossroads()
  for expected in [3, 4, 1, 2, 3, 4] { expect room.send() == expected }
  expect room.exits.map(exit => exit.sent) == [1, 1, 2, 2]
}

test "a door can be made to turn the other way" {
  var room = crossroads(:counterclockwise)
  for expected in [3, 2, 1, 4, 3] { expect room.send() == expected }
}

test "closing the exit that the door faces turns it to the next, and starts the counts again" {
  var room = crossroads()
  _ = room.send()
  room.close_exit(4)
  expect room.exits.map(exit => exit.sent) == [0, 0, 0]
  expect room.send() == 1
}

test "closing another exit leaves the door as it was" {
  var room = crossroads()
  room.close_exit(each(1, 2, 4))
  expect room.send() == 3
}

test "a door that's turned by hand skips an exit" {
  var room = crossroads()
  _ = room.send()
  room.turn_by_hand()
  expect room.send() == 1
  expect room.exits.map(exit => exit.sent) == [1, 0, 0, 0]
}

test "an edit that changes nothing keeps the counts" {
  var room = crossroads()
  _ = room.send()
  before = copy room
  room.open_exit(1, Place { x: 9, y: 0 })
  room.close_exit(7)
  expect room == before
}
