// Rewinding, and the question that comes before much drawing is forgotten.
import shading { vec2 }
import extra/gestures
import ../request { Request }
import ../rules/state { State }
import ../scenes/scene { Scene }
import ../world {
  Scribble, World, album_of, canvas_size, forget_unasked, jump, plan, rewind, run_to_step,
  run_until_paused, scribble_on, scribbled, stroke, watched_drawing,
}

// This goes by what the event after `time` did, and not by what kind it was.
fn is_drawn_at(album: [State], time: Int) -> Bool {
  album[time + 1].edits > album[time].edits and album[time + 1].maze.rooms != album[time].maze.rooms
}

test "whatever is scribbled, two rewinds take it all back, and playing does it again" (
  scribbles: [Scribble; 8],
) {
  var world = scribbled(:blank, scribbles)
  (latest, end) = (copy world.player.state(), world.report().end)
  for _ in 0..2 { rewind(edit world) }
  expect world.player.state() == Scene.blank.start()

  for _ in 0..end {
    world.obey(:step_forward)
    world.run(1.0, canvas_size)
  }

  expect world.player.state() == latest
}

test "a rewind from anywhere stops short of drawing, unless it begins there, and two reach the start" (
  scribbles: [Scribble; 6],
  back: u8,
  has_arrived: Bool,
  is_pressed_on_the_way: Bool,
) {
  set_time_limit(2m)
  var world = scribbled(each(Scene.blank, Scene.garden), scribbles)
  album = album_of(world)
  from = album.size - 1 - Int(back) % album.size
  var stop = from
  while stop > 0 and not is_drawn_at(album, stop - 1) { stop -= 1 }
  if stop == from { stop = 0 }

  world.obey(:jump(from))
  if has_arrived { run_until_paused(edit world) }
  world.obey(:rewind)
  while is_pressed_on_the_way and world.report().time > stop {
    world.obey(:rewind)
    world.run(0.3, canvas_size)
  }

  run_until_paused(edit world)
  expect world.report().time == stop and world.player.state() == album[stop]
  expect (world.report().motion == :paused_at_drawing) == (stop > 0)
  rewind(edit world)
  expect world.player.state() == album[0] and world.report().motion == :paused
}

test "a rewind pauses at the later of two turned doors, and the next passes both" {
  var world = World(:patchwork, canvas_size)
  for (step, x) in [(5, 1), (9, 2)] {
    run_to_step(edit world, step)
    stroke(edit world, :turn, [(F32(x), 0)])
  }

  turned = copy world.player.state()
  run_to_step(edit world, 14)
  expect world.report().time == 16
  rewind(edit world)
  expect (world.report().time, world.report().steps) == (11, 9) and world.player.state() == turned
  rewind(edit world)
  expect world.report().time == 0
}

test "a rewind doesn't pause for a pour" {
  var world = World(:rose, canvas_size)
  run_to_step(edit world, 3)
  stroke(edit world, :pour, [(0, 0)])
  run_to_step(edit world, 8)
  expect world.report().time == 9
  rewind(edit world)
  expect world.report().time == 0
  stroke(edit world, :pour, [(0, 0)])
  expect (world.report().question, world.report().end) == (none, 1)
}

// ## The question

test "a drawing that's kept plays just as it did" {
  var world = watched_drawing()
  album = album_of(world)
  for _ in 0..2 { rewind(edit world) }
  stroke(edit world, :draw, [(0, 2), (3, 2)])
  expect world.report().question == 12
  world.obey(:keep)
  expect (world.report().rooms, world.report().end) == (0, 33)

  world.obey(:play)
  while world.report().time < 33 {
    world.run(0.25, canvas_size)
    expect world.player.state() == album[world.report().time]
  }
}

test "an edit during a jump is judged from the maze in view, and the question ends the jump" {
  var world = watched_drawing()
  jump(edit world, 1)
  world.obey(:jump(33))
  stroke(edit world, :draw, [(0, 2)])
  world.run(1.0, canvas_size)
  expect (world.report().question, world.report().time) == (11, 1)
  world.obey(:forget)
  expect (world.report().rooms, world.report().end) == (1, 1)
}

test "a stroke that was stopped by the question isn't joined to the next" {
  var world = watched_drawing()
  jump(edit world, 1)

  // It goes out of the one room, or into it.
  (y, dy) = each((650.0, 200.0), (450.0, -200.0))
  world.obey(:pick(:draw))
  world.obey(:drag(gestures.Motion { x: 450.0, y, dy }))
  world.obey(:forget)
  world.obey(:tap(vec2(100, 100)))
  expect plan(world) == [[], []]
}

test "any edit, or the scissors, asks just if ten or more drawing edits would be forgotten" (
  scribbles: [Scribble; 4],
  attempt: Scribble,
  back: u8,
  control: u8,
  is_agreed: Bool,
) {
  set_time_limit(2m)
  var world = scribbled(:garden, scribbles)
  stroke(edit world, :draw, [(-9, 9), (9, 9)])
  for scribble in scribbles { scribble_on(edit world, scribble) }
  album = album_of(world)
  (end, from) = (album.size - 1, album.size - 1 - Int(back) % album.size)
  at_stake = List.filled_by(end - from, k => from + k).count(time => is_drawn_at(album, time))
  jump(edit world, from)
  world.obey([Request.pause, Request.play, Request.rewind][control % 3])

  // With nothing ahead of it, the same attempt shows whether it's an edit at all.
  var unopposed = copy world
  forget_unasked(edit unopposed)
  button = each(none, some(Request.clear_walkers), some(Request.forget_future))
  if button is some(request) {
    world.obey(request)
    unopposed.obey(request)
  } else {
    scribble_on(edit world, attempt)
    scribble_on(edit unopposed, attempt)
  }

  would_forget = button is not none or unopposed.report().time > from
  if would_forget and at_stake >= 10 {
    world.run(1.0, canvas_size)
    expect world.report().question == at_stake and album_of(world) == album
    world.obey(if is_agreed { :forget } else { :keep })
    expect album_of(world) == (if is_agreed { album[..=from] } else { album[..] })
    expect world.report().time == from and world.report().motion == :paused
  } else {
    expect album_of(world) == (if would_forget { album_of(unopposed) } else { album })
  }

  expect world.report().question is none
}
