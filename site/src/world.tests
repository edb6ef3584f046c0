// Helpers for the tests that give a world its requests directly. Those are in world/, by subject.
import ./pen { PourSize }
import ./rules/state { State }

// A hundred pixels to a pace.
pub const canvas_size = vec2(900, 900)

// ## Making requests

// A tool that doesn't make strokes is tapped at each point.
pub fn stroke(edit world: World, tool: Tool, points: [(F32, F32)]) {
  world.obey(:pick(tool))
  pixels = points.map(((x, y)) => vec2(x, y) * 100 + 450)
  for k, pixel in pixels {
    if k > 0 and tool.makes_strokes {
      way = pixel - pixels[k - 1]
      world.obey(:drag(gestures.Motion { x: pixel.x, y: pixel.y, dx: way.x, dy: way.y }))
    } else {
      world.obey(:tap(pixel))
    }
  }

  world.obey(:lift)
}

pub fn pour(edit world: World, size: PourSize?, x: F32) {
  world.obey(:measure(size))
  stroke(edit world, :pour, [(x, 0)])
}

pub data Scribble { tool: Tool, from: (i8, i8), to: (i8, i8) }

pub fn scribble_on(edit world: World, scribble: Scribble) {
  points = [scribble.from, scribble.to].map(((x, y)) => (F32(x) / 40, F32(y) / 40))
  stroke(edit world, scribble.tool, points)
}

// ## Moving time

pub fn run_until_paused(edit world: World) {
  while not world.report().motion.is_paused() or world.report().is_jumping {
    world.run(1.0, canvas_size)
  }
}

pub fn run_to_step(edit world: World, step: Size) {
  world.obey(:play)
  while world.report().steps < step { world.run(0.05, canvas_size) }
}

pub fn jump(edit world: World, time: Size) {
  world.obey(:jump(time))
  run_until_paused(edit world)
}

pub fn step_forward(edit world: World) {
  world.obey(:step_forward)
  run_until_paused(edit world)
}

pub fn step_back(edit world: World) {
  world.obey(:step_back)
  run_until_paused(edit world)
}

pub fn rewind(edit world: World) {
  world.obey(:rewind)
  run_until_paused(edit world)
}

// ## Saving and opening

pub fn download(edit world: World) -> (Text, Save) {
  world.obey(:save)
  [:download(name, made)] = world.take_notices() else panic("nothing was saved")
  (name, made)
}

pub fn saved(edit world: World) -> Save { download(edit world).1 }

// Runs until the save that's opening is ready or refused.
pub fn run_until_notice(edit world: World) -> Notice {
  while world.notices.is_empty() { world.run(0.25, canvas_size) }
  [notice] = world.take_notices() else panic("there was more than one notice")
  notice
}

pub fn try_file(edit world: World, file: [u8]) -> Notice {
  world.obey(:begin_opening(file))
  run_until_notice(edit world)
}

pub fn reopened(made: Save) -> World {
  var world = World(:garden, canvas_size)
  expect try_file(edit world, made.to_file()) is :ready
  world.obey(:finish_opening)
  world
}

// ## Worlds to start from

pub fn blank() -> World { World(:blank, canvas_size) }

pub fn paused_row() -> World {
  var world = blank()
  world.obey(:pause)
  stroke(edit world, :draw, [(-1, 0), (1, 0)])
  world
}

// A row of twelve rooms, a pour and twenty steps.
pub fn watched_drawing() -> World {
  var world = blank()
  stroke(edit world, :draw, [(0, 0), (11, 0)])
  stroke(edit world, :pour, [(0, 0)])
  run_to_step(edit world, 20)
  expect world.report().time == 33
  world
}

pub fn scribbled(scene: Scene, scribbles: [Scribble]) -> World {
  var world = World(scene, canvas_size)
  world.obey(:measure(100))
  for scribble in scribbles {
    scribble_on(edit world, scribble)
    world.run(1.0, canvas_size)
  }

  world
}

// ## Reading a world

// The rooms that each room leads to.
pub fn plan(world: World) -> List<List<Int>> {
  world.player.state().maze.rooms.map(room => room.exits.map(exit => Int(exit.to)).sorted())
}

// How many walkers are in each room.
pub fn crowds(world: World) -> List<Int> {
  maze = world.player.state().maze
  List.filled_by(maze.rooms.size, id => Int(maze.walkers.count(at => at == id)))
}

pub fn tallies(world: World, id: RoomId) -> List<Text> {
  inspect(world.player.state().maze, id).tallies.map(tally => "{tally.sent} {tally.way()}")
}

// The state at every time on the slider.
pub fn album_of(world: World) -> List<State> {
  var timeline = copy world.player.timeline, album = List<State>()
  for time in 0..=timeline.end {
    expect timeline.go_to(time, 1_000_000_000)
    album.push(timeline.present)
  }

  album
}

pub fn pixel_over(world: World, point: Vec2) -> Vec2 {
  camera = world.viewport.camera()
  (point - camera.top_left) / camera.size * world.viewport.size
}

// ## Reaching inside

// Makes an edit with no tool, so the view goes on framing the maze.
pub fn make_edit(edit world: World, change: Edit) { world.apply(change) }

pub fn forget_unasked(edit world: World) { world.player.forget_future() }

pub fn is_opening(world: World) -> Bool { world.opening is not none }
