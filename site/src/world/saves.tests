// Saving a world, and opening it again.
import shading { vec2 }
import ../floor { place_of }
import ../pen { PourSize }
import ../picture/style { Style }
import ../request { Request }
import ../rules/state { room_at }
import ../save { Save }
import ../scenes/scene { Scene }
import ../world {
  Report, Scribble, World, album_of, blank, canvas_size, crowds, download, is_opening, jump,
  paused_row, pour, reopened, rewind, run_to_step, run_until_notice, saved, scribble_on, scribbled,
  step_forward, stroke, tallies, try_file, watched_drawing,
}

const crowds_at_step_20: List<Int> = [1762, 0, 3204, 0, 2403, 0, 1482, 0, 761, 0, 388, 0]

test "a saved row of rooms opens with its crowds and counts, and rewinds as it did" {
  var first = watched_drawing()
  (name, made) = download(edit first)
  expect name == "bare-floor-step-20.maze"

  var world = reopened(made)
  report = world.report()
  expect (report.scene, report.motion, report.time, report.end) == (:blank, :paused, 33, 33)
  expect report.steps == 20 and crowds(world) == crowds_at_step_20
  expect tallies(world, 1) == ["27002 east", "27003 west"]

  step_forward(edit world)
  expect crowds(world)[1] == 3364
  rewind(edit world)
  expect (world.report().time, world.report().motion) == (12, :paused_at_drawing)
  rewind(edit world)
  expect (world.report().time, world.report().rooms) == (0, 0)
}

test "what was rewound is saved too, and playing it again isn't unsaved drawing" {
  var first = watched_drawing()
  for _ in 0..2 { rewind(edit first) }
  var world = reopened(saved(edit first))
  expect (world.report().rooms, world.report().end) == (0, 33)
  stroke(edit world, :draw, [(0, 2)])
  expect world.report().question == 12
  world.obey(:keep)
  jump(edit world, 33)
  expect crowds(world) == crowds_at_step_20 and not world.report().has_drawing
}

test "a save that's made during a jump has the time where it arrives, and the colors" {
  var first = World(:patchwork, canvas_size)
  style = Style { emphasis: :quilt, coloring: :compass }
  first.obey(:restyle(style))
  for (step, x) in [(5, 1), (9, 2)] {
    run_to_step(edit first, step)
    stroke(edit first, :turn, [(F32(x), 0)])
  }

  run_to_step(edit first, 14)
  first.obey(:jump(8))
  (name, made) = download(edit first)
  expect first.report().is_jumping and name == "patchwork-step-7.maze"

  world = reopened(made)
  report = world.report()
  expect (report.time, report.end, report.steps, report.style) == (8, 16, 7, style)
  expect album_of(world) == album_of(first)
}

test "a saved walker finds its tour at the same step as it would have" {
  (step, tour_length) = each((1388, none), (1500, some(288)))
  var first = World(:garden, canvas_size)
  run_to_step(edit first, 1500)
  jump(edit first, step)
  var world = reopened(saved(edit first))
  expect world.report().tour_length == tour_length
  step_forward(edit world)
  expect world.report().tour_length == 288
}

test "drawing is unsaved until Save, whatever is copied, and again after the next room" {
  var world = watched_drawing()
  world.obey(:copy_link)
  expect world.report().has_drawing
  world.obey(:save)
  stroke(edit world, :pour, [(0, 0)])
  expect not world.report().has_drawing and world.report().motion == :playing
  stroke(edit world, :draw, [(0, 2)])
  expect world.report().has_drawing
}

test "a long run makes a small file, whose opening shows its progress" {
  set_time_limit(10m)
  var first = World(:rose, canvas_size)
  first.obey(:shift(8))
  run_to_step(edit first, 5000)
  jump(edit first, 5000)
  file = saved(edit first).to_file()
  expect file.size < 1000

  var world = watched_drawing(), shown = List<Int?>()
  world.obey(:begin_opening(file))
  while world.take_notices().is_empty() {
    world.run(0.25, canvas_size)
    shown.push(world.report().percent_opened)
  }

  expect shown.filter_map(percent => percent).size == shown.size - 2 and shown[192] == 49

  world.obey(:finish_opening)
  expect world.report().steps == 5000 and world.player.state() == first.player.state()
  jump(edit world, 0)
  expect world.player.state() == Scene.rose.start()
}

test "a full maze with a full crowd opens the same at every time" {
  set_time_limit(5m)
  var first = blank()
  for line in 0..21 {
    stroke(edit first, :weave, [(-31, F32(3 * line)), (30, F32(3 * line))])
  }

  first.obey(:measure(100_000))
  for x in [0, 5] { stroke(edit first, :pour, [(F32(x), 3)]) }
  run_to_step(edit first, 10)
  expect room_at(first.player.state().maze, place_of(vec2(0, 3))) is some(id)
    and crowds(first)[id] > 0
  stroke(edit first, :erase, [(0, 3)])
  run_to_step(edit first, 20)

  world = reopened(saved(edit first))
  expect (world.report().walkers, world.report().rooms) == (200_000, 3999)
  expect world.player.state().pours == [100_000, 100_000]
  var (was, now) = (copy first.player.timeline, copy world.player.timeline)
  expect was.go_to(0, 0) and now.go_to(0, 0) and now.end == was.end
  while now.time < now.end {
    was.advance()
    now.advance()
    expect now.present == was.present
  }
}

test "pours of any size are saved, and open the same" {
  sizes: List<PourSize> = each([1, 1, 7, 199_990, 200_000], [200_000])
  var first = paused_row()
  for size in sizes {
    pour(edit first, size, 0)
    step_forward(edit first)
  }

  world = reopened(saved(edit first))
  expect world.report().walkers == 200_000 and album_of(world) == album_of(first)
}

test "whatever is scribbled and rewound, its save opens the same at every time" (
  scribbles: [Scribble; 6],
  later: [Scribble; 2],
  backs: [u8; 2],
) {
  set_time_limit(2m)
  var first = scribbled(each(Scene.blank, Scene.garden), scribbles)
  jump(edit first, backs[0] % (first.report().end + 1))
  for scribble in later {
    scribble_on(edit first, scribble)
    first.obey(:play)
    first.run(1.0, canvas_size)
  }

  first.obey(:jump(backs[1] % (first.report().end + 1)))
  var world = reopened(saved(edit first))
  expect album_of(world) == album_of(first) and world.report().time == first.report().time

  first.obey(:keep)
  rewind(edit first)
  rewind(edit world)
  expect world.report().time == first.report().time
}

test "a save that's refused or abandoned costs nothing, whatever is tried while it opens" (
  attempt: Scribble,
  control: u8,
) {
  set_time_limit(2m)
  var world = watched_drawing()
  world.obey(:jump(5))
  world.obey(:play)
  (report, album) = (world.report(), album_of(world))

  // The cascade's clock stops at step 18, so the longer of these is refused at its very end.
  end = each(18, 19)
  var cascade = World(:cascade, canvas_size)
  world.obey(:begin_opening(Save { ..saved(edit cascade), end }.to_file()))
  controls: List<Request> = [
    :play, :pause, :rewind, :step_forward, :step_back, :jump(1), :forget_future, :forget,
    :clear_walkers, :nudge_tool(vec2(0, 4)), :finish_opening,
  ]
  scribble_on(edit world, attempt)
  world.obey(controls[control % controls.size])
  expect world.report().motion == :paused
  _ = run_until_notice(edit world)
  expect is_opening(world) == (end == 18)

  world.obey(:abandon_opening)
  world.obey(:finish_opening)
  expect world.report() == Report { ..report, tool: attempt.tool } and album_of(world) == album
}

test "opening something else abandons the first" {
  var world = watched_drawing(), other = World(:garden, canvas_size)
  file = saved(edit world).to_file()
  world.obey(:begin_opening(file))
  if each(true, false) {
    world.obey(:open(:garden))
  } else {
    expect try_file(edit world, saved(edit other).to_file()) is :ready
  }

  for _ in 0..3 { world.run(0.0, canvas_size) }
  world.obey(:finish_opening)
  expect world.player.state() == Scene.garden.start()
}
