import ../rules/samples { row_of, tangle, Corridor, OneOfSix }

fn tour_bends(maze: Maze, length: Size) -> List<Bend> {
  var survey = Survey(maze)
  while not go_round(edit survey, length) {}
  bends_along(maze, survey.passages)
}

test "a very long tour is followed over several frames, and no further than its length" {
  var maze = row_of(2)
  maze.pour(0, 1)
  var survey = Survey(maze)
  expect List.filled_by(4, _ => go_round(edit survey, 250_000)) == [false, false, true, true]
  expect survey.steps == 250_000 and survey.passages.size == 2
}

test "a ribbon is one unbroken loop" {
  var maze = row_of(4)
  maze.join(0, 2)
  maze.pour(0, 1)
  for _ in 0..100 { maze.step() }
  loop_of_bends = tour_bends(maze, 8)
  expect loop_of_bends.size == 8
  for k, bend in loop_of_bends {
    expect (bend.at(1) - loop_of_bends[(k + 1) % 8].at(0)).length() < 0.001
  }
}

// A bend through each three rooms, with an equal share of the rainbow.
fn bends_through(maze: Maze, triples: [(Size, Size, Size)]) -> List<Bend> {
  List.filled_by(triples.size, k => {
    (from, through, to) = triples[k]
    span = (F32(k) / F32(triples.size), F32(k + 1) / F32(triples.size))
    Bend(center(maze, from), center(maze, through), center(maze, to), span)
  })
}

test "a ribbon forks where its tour takes a corridor twice and goes on by different ways" {
  var maze = tangle([])
  ways: List<(OneOfSix, OneOfSix)> = [(0, 1), (1, 4), (1, 3), (4, 3), (3, 0)]
  for (from, to) in ways { maze.open(from, to) }
  maze.pour(0, 1)

  // The tour is 0 1 4 3 0 1 3, which has seven steps, six different bends and five corridors.
  expect tour_bends(maze, 7)
    == bends_through(maze, [(0, 1, 4), (1, 4, 3), (4, 3, 0), (3, 0, 1), (0, 1, 3), (1, 3, 0)])
}

fn meets(bend: Bend, next: Bend) -> Bool { (bend.at(1) - next.at(0)).length() < 0.001 }

test "in any tangle, the ribbon has each bend that the walker takes, and no loose end" (
  corridors: List<Corridor>,
  has_ring: Bool,
) {
  // Without a ring through all the rooms, most walkers end up in a dead end.
  var maze = tangle(corridors)
  if has_ring {
    for k in 0..6 { maze.open(OneOfSix(k), OneOfSix((k + 1) % 6)) }
  }

  maze.pour(0, 1)
  length = settle(edit maze)
  ribbon = tour_bends(maze, length)

  // A second time round has to bring nothing new.
  var rooms = List<Size>(), triples = List<(Size, Size, Size)>()
  for k in 0..2 * length + 2 {
    rooms.push(maze.walkers[0])
    maze.step()
    if k < 2 { continue }
    triple = (rooms[k - 2], rooms[k - 1], rooms[k])
    if not triples.has(triple) { triples.push(triple) }
  }

  expect ribbon == bends_through(maze, triples)
  for bend in ribbon {
    expect ribbon.any(next => meets(bend, next)) and ribbon.any(last => meets(last, bend))
  }
}

// Walks until a tour is found, and returns its length.
fn settle(edit maze: Maze) -> Size {
  var watch = tour.Watch(maze)
  loop {
    if watch.tour_length is some(length) { return length }
    watch.step(edit maze)
  }
}
