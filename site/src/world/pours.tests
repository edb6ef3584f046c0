// Pours of any size.
import ../floor { center }
import ../request { Request }
import ../world {
  World, album_of, canvas_size, crowds, jump, paused_row, pixel_over, pour, step_back, step_forward,
  stroke, tallies, watched_drawing,
}

test "a door deals out a pour of seven" {
  var world = paused_row()
  pour(edit world, 7, 0)
  step_forward(edit world)
  expect crowds(world) == [4, 0, 3] and tallies(world, 1) == ["3 east", "4 west"]
  for _ in 0..2 { step_forward(edit world) }
  expect crowds(world) == [3, 0, 4] and tallies(world, 1) == ["7 east", "7 west"]
}

test "65,536 walkers make a row of Pascal's triangle at the foot of the cascade" {
  var world = World(:cascade, canvas_size)
  for request in [Request.pause, :clear_walkers, :measure(65_536)] { world.obey(request) }
  world.obey(:tap(pixel_over(world, center(world.player.state().maze, 0))))
  for _ in 0..16 { step_forward(edit world) }
  rising: List<Int> = [1, 16, 120, 560, 1820, 4368, 8008, 11_440]
  expect crowds(world) == List.filled(136, 0) + rising + [12_870] + rising.reversed()
}

test "pouring one into a maze that has no walkers is just like releasing it, at any speed" {
  var poured = paused_row()
  if each(true, false) { poured.obey(:shift(1)) }
  var released = copy poured
  pour(edit poured, 1, 0)
  stroke(edit released, :release, [(0, 0)])
  poured.obey(:play)
  released.obey(:play)
  for _ in 0..20 {
    poured.run(0.25, canvas_size)
    released.run(0.25, canvas_size)
    expect poured.player.state() == released.player.state() and poured.gear() == released.gear()
  }

  expect poured.report().tour_length == 4

  // A second one joins the first, and doesn't send it home.
  pour(edit poured, 1, 0)
  expect (poured.report().walkers, poured.report().tour_length) == (2, none)
}

test "a typed pour is one edit, of as many as there's room for" {
  var world = paused_row()
  pour(edit world, 150_000, -1)
  pour(edit world, 60_000, 1)
  expect crowds(world) == [150_000, 0, 50_000] and world.report().time == 5
  expect world.player.state().pours == [150_000, 50_000]
  step_back(edit world)
  expect crowds(world) == [150_000, 0, 0]
}

test "with no size to pour, a tap does nothing, and doesn't even raise the question" {
  var world = watched_drawing()
  jump(edit world, 1)
  album = album_of(world)
  pour(edit world, none, 0)
  expect album_of(world) == album and (world.report().time, world.report().question) == (1, none)
}

test "a size that's typed just as the question comes up isn't lost" {
  var world = watched_drawing()
  jump(edit world, 1)
  world.obey(:forget_future)
  expect world.report().question == 11
  for request in [Request.measure(7), :forget] { world.obey(request) }
  stroke(edit world, :pour, [(0, 0)])
  expect crowds(world) == [7]
}
