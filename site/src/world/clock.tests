// When time runs, and how fast.
import ../scenes/scene { Scene }
import ../world { World, blank, canvas_size, make_edit, stroke }

test "time stands still while there are no walkers" {
  var world = blank()
  stroke(edit world, :draw, [(0, 0), (1, 0)])
  for _ in 0..20 { world.run(0.25, canvas_size) }
  expect world.report().steps == 0
  stroke(edit world, :pour, [(0, 0)])
  world.run(0.25, canvas_size)
  expect world.report().steps == 1
}

test "time stands still once everyone has settled in a dead end" {
  var world = World(:cascade, canvas_size)
  for _ in 0..60 { world.run(1.0, canvas_size) }
  expect world.report().steps == 18
}

test "a lone walker in a dead end has no tour, and stops the clock as soon as a crowd would" {
  var world = World(:cascade, canvas_size)
  make_edit(edit world, :release(world.player.state().maze.rooms[0].place))
  for _ in 0..60 { world.run(1.0, canvas_size) }
  expect (world.report().steps, world.report().tour_length) == (18, none)
}

test "a lone walker hurries until its tour is found, unless a person has picked a speed" {
  var world = World(:rose, canvas_size)
  stroke(edit world, :release, [(0, 0)])
  expect world.gear() == 4
  for _ in 0..40 { world.run(0.25, canvas_size) }
  expect world.gear() == 11

  var by_hand = copy world
  by_hand.obey(:shift(6))
  for _ in 0..40 { by_hand.run(0.25, canvas_size) }
  expect by_hand.gear() == 6

  while world.report().tour_length is none { world.run(0.25, canvas_size) }
  expect world.gear() == 4

  world.obey(:rewind)
  for _ in 0..400 { world.run(0.25, canvas_size) }
  expect world.player.state() == Scene.rose.start() and world.gear() == 2
}
