import ./samples { row_of, tangle, Corridor, OneOfSix }

// A watch may be late, but by no more than the waits that it gave up on.
fn walk_until_tour(edit maze: Maze) -> Size {
  var watch = Watch(maze)
  deadline = 7 * first_repeat(maze).time + watch.patience
  for _ in 0..deadline {
    if watch.tour_length is some(length) { return length }
    watch.step(edit maze)
  }

  panic("no tour was found")
}

// The next rooms whose doors a lone walker will go through, in order.
fn route(start: Maze, length: Size) -> List<RoomId> {
  var maze = copy start, rooms = List<RoomId>()
  for _ in 0..length {
    rooms.push(maze.walkers[0])
    maze.step()
  }

  rooms
}

data Repeat { time: Int, length: Int }

// The slow way to find a tour, which remembers everything.
fn first_repeat(start: Maze) -> Repeat {
  var maze = copy start, seen = Map<(RoomId, List<Size>), Int>()
  loop {
    pose = (maze.walkers[0], maze.rooms.map(room => room.door))
    if seen.get(pose) is some(time) { return Repeat { time: seen.size, length: seen.size - time } }
    seen[pose] = seen.size
    maze.step()
  }
}

test "in a row of rooms, the tour goes to each end and back" {
  var maze = row_of(4)
  maze.pour(0, 1)
  expect route(maze, 6) == [0, 1, 0, 1, 2, 1]
  expect walk_until_tour(edit maze) == 6
  expect route(maze, 7) == [0, 1, 2, 3, 2, 1, 0]
}

test "coming back to a room isn't a tour while a door differs" {
  var maze = row_of(4)
  maze.pour(0, 1)
  var watch = Watch(maze)
  for _ in 0..2 { watch.step(edit maze) }
  expect maze.walkers == [0] and watch.tour_length is none
}

test "the watch finds the shortest tour in any tangle" (
  corridors: List<Corridor>,
  start: OneOfSix,
) {
  var maze = tangle(corridors)
  maze.pour(start, 1)
  expected = first_repeat(maze).length
  expect walk_until_tour(edit maze) == expected
}

test "where corridors go both ways, a tour takes each once each way" (corridors: List<Corridor>) {
  var maze = row_of(6)
  for corridor in corridors { maze.join(corridor.from, corridor.to) }
  maze.pour(0, 1)
  length = walk_until_tour(edit maze)
  rooms = route(maze, length + 1)
  expect length == maze.rooms.sum(room => room.exits.size)
  expect Set.of(List.filled_by(length, k => (rooms[k], rooms[k + 1]))).size == length
}

test "one-way corridors can make a tour far longer than the maze" {
  ways: List<List<OneOfSix>> = [[2, 3, 1, 4, 5], [0, 2, 4, 3], [1, 4, 0], [1, 0], [3, 0], [0, 2, 1]]
  var maze = tangle([])
  for from, exits in ways {
    for to in exits { maze.open(RoomId(from), to) }
  }

  maze.pour(0, 1)
  expect first_repeat(maze).length == 1831
  expect walk_until_tour(edit maze) == 1831
}
