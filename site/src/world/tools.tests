// What each tool does to the maze.
import shading { vec2 }
import ../pen { Tool }
import ../world { blank, canvas_size, plan, stroke }

test "a quick stroke lays a line of rooms, and one that comes back closes a loop" {
  var world = blank()
  stroke(edit world, :draw, [(0, 0), (2, 0), (2, 1), (0, 1), (0, 0)])
  expect plan(world) == [[1, 5], [0, 2], [1, 3], [2, 4], [3, 5], [0, 4]]
}

test "a stroke that strays off the floor draws along its edge, with one edit for each room" {
  var world = blank()
  stroke(edit world, :draw, [(999.3, 0), (1001.5, 0), (1001.5, 2)])
  expect plan(world) == [[1], [0, 2], [1]] and world.report().time == 3
}

test "separate strokes aren't joined" {
  var world = blank()
  stroke(edit world, :draw, [(0, 0)])
  world.obey(:tap(vec2(100, 100)))
  expect plan(world) == [[], []]
}

test "drawing over a corridor changes the ways that it goes, or else leaves nothing to undo" {
  var world = blank()
  stroke(edit world, :draw, [(0, 0), (2, 0)])
  time = world.report().time
  stroke(edit world, :draw, [(2, 0), (0, 0)])
  expect world.report().time == time
  stroke(edit world, :one_way, [(2, 0), (0, 0)])
  expect plan(world) == [[], [0], [1]]
  stroke(edit world, :draw, [(2, 0), (1, 0)])
  expect plan(world) == [[], [0, 2], [1]]
}

test "the eraser cuts a corridor that it crosses, and removes a room that it touches" {
  var world = blank()
  stroke(edit world, :draw, [(0, 0), (3, 0)])
  stroke(edit world, :erase, [(0.5, -1), (0.5, 1)])
  expect plan(world) == [[], [2], [1, 3], [2]]
  stroke(edit world, :erase, [(3, 0.1)])
  expect plan(world) == [[], [2], [1]]
}

test "weaving fills a grid" {
  var world = blank()
  stroke(edit world, :weave, [(0, 0)])
  expect plan(world).map(exits => Int(exits.size)) == [2, 3, 2, 3, 4, 3, 2, 3, 2]
}

test "a tap on bare floor does nothing" {
  var world = blank()
  stroke(edit world, :draw, [(0, 0)])
  stroke(edit world, each(Tool.pour, Tool.release, Tool.turn, Tool.erase), [(2, 2)])
  expect world.report().time == 1
}

test "pouring into a full maze, or turning a door that isn't there, leaves nothing to undo" {
  var world = blank()
  stroke(edit world, :draw, [(0, 0)])
  stroke(edit world, :turn, [(0, 0)])
  world.obey(:measure(100_000))
  for _ in 0..3 { stroke(edit world, :pour, [(0, 0)]) }
  expect world.report().time == 3
}

test "rubbing at the last room while it has walkers leaves nothing to undo" {
  var world = blank()
  stroke(edit world, :draw, [(0, 0)])
  stroke(edit world, :release, [(0, 0)])
  stroke(edit world, :erase, [(-1, 0), (1, 0)])
  expect world.report().time == 2
  world.obey(:clear_walkers)
  stroke(edit world, :erase, [(-1, 0), (1, 0)])
  expect world.report().rooms == 0
}

test "the picture is made again for an edit, an undo, another edit in its place, or a new scene" {
  var world = blank(), revisions = Set.of([world.revision()])
  stroke(edit world, :draw, [(0, 0)])
  expect revisions.add(world.revision())
  drawn = world.revision()
  world.obey(:step_back)
  world.run(1.0, canvas_size)
  expect world.revision() != drawn
  stroke(edit world, :draw, [(2, 0)])
  expect revisions.add(world.revision())
  world.obey(:open(:blank))
  expect revisions.add(world.revision())
}
