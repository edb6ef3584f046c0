import ./samples { row_of }

fn at(x: Int, y: Int) -> Place { Place { x: x * pace, y: y * pace } }

fn plan(state: State) -> List<List<RoomId>> {
  state.maze.rooms.map(room => room.exits.map(exit => exit.to))
}

test "a corridor makes the rooms that it needs, and uses those that are there" {
  var state = State(Maze())
  state.apply(:corridor(at(0, 0), at(1, 0)))
  state.apply(:one_way(Place { x: 1200, y: 100 }, at(2, 0)))
  state.apply(:room(Place { x: 100, y: 700 }))
  expect plan(state) == [[1], [2, 0], []]
  state.apply(:cut(at(1, 0), at(0, 0)))
  expect plan(state) == [[], [2], []]
}

test "a corridor goes both ways, even if its new room is now the nearest to where it began" {
  var state = State(row_of(1))
  state.apply(:corridor(Place { x: 700, y: 0 }, at(1, 0)))
  expect plan(state) == [[1], [0]]
}

test "weaving joins neighbors, but not across corners" {
  var state = State(Maze())
  state.apply(:weave([at(0, 0), at(1, 0), at(0, 1), at(1, 1), at(0, 0)]))
  expect plan(state) == [[1, 2], [3, 0], [3, 0], [2, 1]]
}

test "footprints follow the walkers through a pour and an erasure" {
  var state = State(row_of(4))
  state.apply(:pour(at(2, 0), 2))
  state.step()
  state.apply(:pour(at(3, 0), 1))
  expect state.footprints == [[2, 2, 3]] and state.pours == [2, 1]
  state.apply(:erase(at(0, 0)))
  expect state.footprints == [[1, 1, 2]] and state.maze.walkers == [0, 2, 2]
}

test "a lone walker replaces the crowd, and an edit takes back its tour" {
  var state = State(row_of(3))
  state.apply(:pour(at(1, 0), 50))
  for _ in 0..30 { state.step() }
  expect state.tour_length() is none

  state.apply(:release(at(0, 0)))
  expect state.maze.walkers == [0]
  for _ in 0..30 { state.step() }
  expect state.tour_length() == 4

  state.apply(:corridor(at(2, 0), at(3, 0)))
  expect state.tour_length() is none
  for _ in 0..30 { state.step() }
  expect state.tour_length() == 6
}
