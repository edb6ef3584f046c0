import ./rules/state { State }

// A hundred pixels to a pace.
const canvas_size = vec2(900, 900)

fn blank() -> World { World(:blank, canvas_size) }

// A tool that doesn't make strokes is tapped at each point.
fn stroke(edit world: World, tool: Tool, points: [(F32, F32)]) {
  world.obey(:pick(tool))
  pixels = points.map(((x, y)) => vec2(x, y) * 100 + 450)
  for k, pixel in pixels {
    if k > 0 and tool.makes_strokes {
      way = pixel - pixels[k - 1]
      world.obey(:drag(gestures.Motion { x: pixel.x, y: pixel.y, dx: way.x, dy: way.y }))
    } else {
      world.obey(:tap(pixel))
    }
  }

  world.obey(:lift)
}

fn plan(world: World) -> List<List<Int>> {
  world.player.state().maze.rooms.map(room => room.exits.map(exit => Int(exit.to)).sorted())
}

test "a quick stroke lays a line of rooms, and one that comes back closes a loop" {
  var world = blank()
  stroke(edit world, :draw, [(0, 0), (2, 0), (2, 1), (0, 1), (0, 0)])
  expect plan(world) == [[1, 5], [0, 2], [1, 3], [2, 4], [3, 5], [0, 4]]
}

test "a stroke that strays off the floor draws along its edge, with one edit for each room" {
  var world = blank()
  stroke(edit world, :draw, [(999.3, 0), (1001.5, 0), (1001.5, 2)])
  expect plan(world) == [[1], [0, 2], [1]] and world.report().time == 3
}

test "separate strokes aren't joined" {
  var world = blank()
  stroke(edit world, :draw, [(0, 0)])
  world.obey(:tap(vec2(100, 100)))
  expect plan(world) == [[], []]
}

test "drawing over a corridor changes the ways that it goes, or else leaves nothing to undo" {
  var world = blank()
  stroke(edit world, :draw, [(0, 0), (2, 0)])
  time = world.report().time
  stroke(edit world, :draw, [(2, 0), (0, 0)])
  expect world.report().time == time
  stroke(edit world, :one_way, [(2, 0), (0, 0)])
  expect plan(world) == [[], [0], [1]]
  stroke(edit world, :draw, [(2, 0), (1, 0)])
  expect plan(world) == [[], [0, 2], [1]]
}

test "the eraser cuts a corridor that it crosses, and removes a room that it touches" {
  var world = blank()
  stroke(edit world, :draw, [(0, 0), (3, 0)])
  stroke(edit world, :erase, [(0.5, -1), (0.5, 1)])
  expect plan(world) == [[], [2], [1, 3], [2]]
  stroke(edit world, :erase, [(3, 0.1)])
  expect plan(world) == [[], [2], [1]]
}

test "weaving fills a grid" {
  var world = blank()
  stroke(edit world, :weave, [(0, 0)])
  expect plan(world).map(exits => Int(exits.size)) == [2, 3, 2, 3, 4, 3, 2, 3, 2]
}

test "a tap on bare floor does nothing" {
  var world = blank()
  stroke(edit world, :draw, [(0, 0)])
  stroke(edit world, each(Tool.pour, Tool.release, Tool.turn, Tool.erase), [(2, 2)])
  expect world.report().time == 1
}

test "pouring into a full maze, or turning a door that isn't there, leaves nothing to undo" {
  var world = blank()
  stroke(edit world, :draw, [(0, 0)])
  stroke(edit world, :turn, [(0, 0)])
  world.obey(:measure(100_000))
  for _ in 0..3 { stroke(edit world, :pour, [(0, 0)]) }
  expect world.report().time == 3
}

test "rubbing at the last room while it has walkers leaves nothing to undo" {
  var world = blank()
  stroke(edit world, :draw, [(0, 0)])
  stroke(edit world, :release, [(0, 0)])
  stroke(edit world, :erase, [(-1, 0), (1, 0)])
  expect world.report().time == 2
  world.obey(:clear_walkers)
  stroke(edit world, :erase, [(-1, 0), (1, 0)])
  expect world.report().rooms == 0
}

test "time stands still while there are no walkers" {
  var world = blank()
  stroke(edit world, :draw, [(0, 0), (1, 0)])
  for _ in 0..20 { world.run(0.25, canvas_size) }
  expect world.report().steps == 0
  stroke(edit world, :pour, [(0, 0)])
  world.run(0.25, canvas_size)
  expect world.report().steps == 1
}

test "time stands still once everyone has settled in a dead end" {
  var world = World(:cascade, canvas_size)
  for _ in 0..60 { world.run(1.0, canvas_size) }
  expect world.report().steps == 18
}

test "a lone walker in a dead end has no tour, and stops the clock as soon as a crowd would" {
  var world = World(:cascade, canvas_size)
  world.apply(:release(world.player.state().maze.rooms[0].place))
  for _ in 0..60 { world.run(1.0, canvas_size) }
  expect (world.report().steps, world.report().tour_length) == (18, none)
}

test "the picture is made again for an edit, an undo, another edit in its place, or a new scene" {
  var world = blank(), revisions = Set.of([world.revision()])
  stroke(edit world, :draw, [(0, 0)])
  expect revisions.add(world.revision())
  drawn = world.revision()
  world.obey(:step_back)
  world.run(1.0, canvas_size)
  expect world.revision() != drawn
  stroke(edit world, :draw, [(2, 0)])
  expect revisions.add(world.revision())
  world.obey(:open(:blank))
  expect revisions.add(world.revision())
}

test "a maze that's nudged before its first frame is still in view" {
  var world = blank()
  world.obey(:open(:garden))
  world.obey(:pan(gestures.Motion { x: 450.0, y: 450.0, dx: 10.0 }))
  world.run(0.0, canvas_size)
  expect world.viewport.point_under(canvas_size / 2).length() < 1
}

test "a drag doesn't zoom in on a maze that's very wide" {
  var world = blank()
  for x in [-300, 300] { stroke(edit world, :draw, [(F32(x), 0)]) }
  world.obey(:show_all)
  world.run(0.0, canvas_size)
  whole = world.viewport.camera().size
  world.obey(:pan(gestures.Motion { x: 450.0, y: 450.0, dx: 1.0 }))
  expect world.viewport.camera().size == whole
}

test "a drag moves the floor just as far as the pointer, whatever is in view" (dx: i8, dy: i8) {
  var world = blank()
  world.obey(:open(each(Scene.blank, Scene.garden)))
  width = each(0, 30, 900)
  if width > 0 {
    world.apply(:room(place_of(vec2(F32(width), 0))))
    world.apply(:room(place_of(vec2(F32(-width), 0))))
  }

  // The view that a person has seen, or would have if there had been time for a frame.
  var seen = copy world
  seen.run(0.0, canvas_size)
  if width > 0 or each(true, false) { world.run(0.0, canvas_size) }

  world.obey(:pan(gestures.Motion { x: 450.0, y: 450.0, dx: F64(dx), dy: F64(dy) }))
  world.run(0.0, canvas_size)
  for pixel in [vec2(0, 0), canvas_size] {
    moved = world.viewport.point_under(pixel + vec2(F32(dx), F32(dy)))
    expect (moved - seen.viewport.point_under(pixel)).length() < 0.001
  }
}

data Scribble { tool: Tool, from: (i8, i8), to: (i8, i8) }

fn scribble_on(edit world: World, scribble: Scribble) {
  points = [scribble.from, scribble.to].map(((x, y)) => (F32(x) / 40, F32(y) / 40))
  stroke(edit world, scribble.tool, points)
}

fn scribbled(scene: Scene, scribbles: [Scribble]) -> World {
  var world = World(scene, canvas_size)
  world.obey(:measure(100))
  for scribble in scribbles {
    scribble_on(edit world, scribble)
    world.run(1.0, canvas_size)
  }

  world
}

fn run_until_paused(edit world: World) {
  while not world.report().motion.is_paused() or world.report().is_jumping {
    world.run(1.0, canvas_size)
  }
}

fn rewind(edit world: World) {
  world.obey(:rewind)
  run_until_paused(edit world)
}

test "whatever is scribbled, two rewinds take it all back, and playing does it again" (
  scribbles: [Scribble; 8],
) {
  var world = scribbled(:blank, scribbles)
  (latest, end) = (copy world.player.state(), world.report().end)
  for _ in 0..2 { rewind(edit world) }
  expect world.player.state() == Scene.blank.start()

  for _ in 0..end {
    world.obey(:step_forward)
    world.run(1.0, canvas_size)
  }

  expect world.player.state() == latest
}

// The state at every time on the slider.
fn album_of(world: World) -> List<State> {
  var timeline = copy world.player.timeline, album = List<State>()
  for time in 0..=timeline.end {
    expect timeline.go_to(time, 1_000_000_000)
    album.push(timeline.present)
  }

  album
}

// This goes by what the event after `time` did, and not by what kind it was.
fn is_drawn_at(album: [State], time: Int) -> Bool {
  album[time + 1].edits > album[time].edits and album[time + 1].maze.rooms != album[time].maze.rooms
}

test "a rewind from anywhere stops short of drawing, unless it begins there, and two reach the start" (
  scribbles: [Scribble; 6],
  back: u8,
  has_arrived: Bool,
  is_pressed_on_the_way: Bool,
) {
  set_time_limit(2m)
  var world = scribbled(each(Scene.blank, Scene.garden), scribbles)
  album = album_of(world)
  from = album.size - 1 - Int(back) % album.size
  var stop = from
  while stop > 0 and not is_drawn_at(album, stop - 1) { stop -= 1 }
  if stop == from { stop = 0 }

  world.obey(:jump(from))
  if has_arrived { run_until_paused(edit world) }
  world.obey(:rewind)
  while is_pressed_on_the_way and world.report().time > stop {
    world.obey(:rewind)
    world.run(0.3, canvas_size)
  }

  run_until_paused(edit world)
  expect world.report().time == stop and world.player.state() == album[stop]
  expect (world.report().motion == :paused_at_drawing) == (stop > 0)
  rewind(edit world)
  expect world.player.state() == album[0] and world.report().motion == :paused
}

fn run_to_step(edit world: World, step: Size) {
  world.obey(:play)
  while world.report().steps < step { world.run(0.05, canvas_size) }
}

test "a rewind pauses at the later of two turned doors, and the next passes both" {
  var world = World(:patchwork, canvas_size)
  for (step, x) in [(5, 1), (9, 2)] {
    run_to_step(edit world, step)
    stroke(edit world, :turn, [(F32(x), 0)])
  }

  turned = copy world.player.state()
  run_to_step(edit world, 14)
  expect world.report().time == 16
  rewind(edit world)
  expect (world.report().time, world.report().steps) == (11, 9) and world.player.state() == turned
  rewind(edit world)
  expect world.report().time == 0
}

test "a rewind doesn't pause for a pour" {
  var world = World(:rose, canvas_size)
  run_to_step(edit world, 3)
  stroke(edit world, :pour, [(0, 0)])
  run_to_step(edit world, 8)
  expect world.report().time == 9
  rewind(edit world)
  expect world.report().time == 0
  stroke(edit world, :pour, [(0, 0)])
  expect (world.report().question, world.report().end) == (none, 1)
}

// A row of twelve rooms, a pour and twenty steps.
fn watched_drawing() -> World {
  var world = blank()
  stroke(edit world, :draw, [(0, 0), (11, 0)])
  stroke(edit world, :pour, [(0, 0)])
  run_to_step(edit world, 20)
  expect world.report().time == 33
  world
}

test "a drawing that's kept plays just as it did" {
  var world = watched_drawing()
  album = album_of(world)
  for _ in 0..2 { rewind(edit world) }
  stroke(edit world, :draw, [(0, 2), (3, 2)])
  expect world.report().question == 12
  world.obey(:keep)
  expect (world.report().rooms, world.report().end) == (0, 33)

  world.obey(:play)
  while world.report().time < 33 {
    world.run(0.25, canvas_size)
    expect world.player.state() == album[world.report().time]
  }
}

test "an edit during a jump is judged from the maze in view, and the question ends the jump" {
  var world = watched_drawing()
  world.obey(:jump(1))
  run_until_paused(edit world)
  world.obey(:jump(33))
  stroke(edit world, :draw, [(0, 2)])
  world.run(1.0, canvas_size)
  expect (world.report().question, world.report().time) == (11, 1)
  world.obey(:forget)
  expect (world.report().rooms, world.report().end) == (1, 1)
}

test "a stroke that was stopped by the question isn't joined to the next" {
  var world = watched_drawing()
  world.obey(:jump(1))
  run_until_paused(edit world)

  // It goes out of the one room, or into it.
  (y, dy) = each((650.0, 200.0), (450.0, -200.0))
  world.obey(:pick(:draw))
  world.obey(:drag(gestures.Motion { x: 450.0, y, dy }))
  world.obey(:forget)
  world.obey(:tap(vec2(100, 100)))
  expect plan(world) == [[], []]
}

test "any edit, or the scissors, asks just if ten or more drawing edits would be forgotten" (
  scribbles: [Scribble; 4],
  attempt: Scribble,
  back: u8,
  control: u8,
  is_agreed: Bool,
) {
  set_time_limit(2m)
  var world = scribbled(:garden, scribbles)
  stroke(edit world, :draw, [(-9, 9), (9, 9)])
  for scribble in scribbles { scribble_on(edit world, scribble) }
  album = album_of(world)
  (end, from) = (album.size - 1, album.size - 1 - Int(back) % album.size)
  at_stake = List.filled_by(end - from, k => from + k).count(time => is_drawn_at(album, time))
  world.obey(:jump(from))
  run_until_paused(edit world)
  world.obey([Request.pause, Request.play, Request.rewind][control % 3])

  // With nothing ahead of it, the same attempt shows whether it's an edit at all.
  var unopposed = copy world
  unopposed.player.forget_future()
  button = each(none, some(Request.clear_walkers), some(Request.forget_future))
  if button is some(request) {
    world.obey(request)
    unopposed.obey(request)
  } else {
    scribble_on(edit world, attempt)
    scribble_on(edit unopposed, attempt)
  }

  would_forget = button is not none or unopposed.report().time > from
  if would_forget and at_stake >= 10 {
    world.run(1.0, canvas_size)
    expect world.report().question == at_stake and album_of(world) == album
    world.obey(if is_agreed { :forget } else { :keep })
    expect album_of(world) == (if is_agreed { album[..=from] } else { album[..] })
    expect world.report().time == from and world.report().motion == :paused
  } else {
    expect album_of(world) == (if would_forget { album_of(unopposed) } else { album })
  }

  expect world.report().question is none
}

test "a lone walker hurries until its tour is found, unless a person has picked a speed" {
  var world = World(:rose, canvas_size)
  stroke(edit world, :release, [(0, 0)])
  expect world.gear() == 4
  for _ in 0..40 { world.run(0.25, canvas_size) }
  expect world.gear() == 11

  var by_hand = copy world
  by_hand.obey(:shift(6))
  for _ in 0..40 { by_hand.run(0.25, canvas_size) }
  expect by_hand.gear() == 6

  while world.report().tour_length is none { world.run(0.25, canvas_size) }
  expect world.gear() == 4

  world.obey(:rewind)
  for _ in 0..400 { world.run(0.25, canvas_size) }
  expect world.player.state() == Scene.rose.start() and world.gear() == 2
}

// ## Saves

fn download(edit world: World) -> (Text, Save) {
  world.obey(:save)
  [:download(name, made)] = world.take_notices() else panic("nothing was saved")
  (name, made)
}

fn saved(edit world: World) -> Save { download(edit world).1 }

// Runs until the save is ready or refused.
fn try_file(edit world: World, file: [u8]) -> Notice {
  world.obey(:begin_opening(file))
  while world.notices.is_empty() { world.run(0.25, canvas_size) }
  [notice] = world.take_notices() else panic("there was more than one notice")
  notice
}

fn reopened(made: Save) -> World {
  var world = World(:garden, canvas_size)
  expect try_file(edit world, made.to_file()) is :ready
  world.obey(:finish_opening)
  world
}

fn jump(edit world: World, time: Size) {
  world.obey(:jump(time))
  run_until_paused(edit world)
}

fn step_forward(edit world: World) {
  world.obey(:step_forward)
  run_until_paused(edit world)
}

fn crowds(world: World) -> List<Int> {
  maze = world.player.state().maze
  List.filled_by(maze.rooms.size, id => Int(maze.walkers.count(at => at == id)))
}

const crowds_at_step_20: List<Int> = [1762, 0, 3204, 0, 2403, 0, 1482, 0, 761, 0, 388, 0]

test "a saved row of rooms opens with its crowds and counts, and rewinds as it did" {
  var first = watched_drawing()
  (name, made) = download(edit first)
  expect name == "bare-floor-step-20.maze"

  var world = reopened(made)
  report = world.report()
  expect (report.scene, report.motion, report.time, report.end) == (:blank, :paused, 33, 33)
  expect report.steps == 20 and crowds(world) == crowds_at_step_20
  expect inspect(world.player.state().maze, 1).tallies.map(tally => "{tally.sent} {tally.way()}")
    == ["27002 east", "27003 west"]

  step_forward(edit world)
  expect crowds(world)[1] == 3364
  rewind(edit world)
  expect (world.report().time, world.report().motion) == (12, :paused_at_drawing)
  rewind(edit world)
  expect (world.report().time, world.report().rooms) == (0, 0)
}

test "what was rewound is saved too, and playing it again isn't unsaved drawing" {
  var first = watched_drawing()
  for _ in 0..2 { rewind(edit first) }
  var world = reopened(saved(edit first))
  expect (world.report().rooms, world.report().end) == (0, 33)
  stroke(edit world, :draw, [(0, 2)])
  expect world.report().question == 12
  world.obey(:keep)
  jump(edit world, 33)
  expect crowds(world) == crowds_at_step_20 and not world.report().has_drawing
}

test "a save that's made during a jump has the time where it arrives, and the colors" {
  var first = World(:patchwork, canvas_size)
  style = Style { emphasis: :quilt, coloring: :compass }
  first.obey(:restyle(style))
  for (step, x) in [(5, 1), (9, 2)] {
    run_to_step(edit first, step)
    stroke(edit first, :turn, [(F32(x), 0)])
  }

  run_to_step(edit first, 14)
  first.obey(:jump(8))
  (name, made) = download(edit first)
  expect first.report().is_jumping and name == "patchwork-step-7.maze"

  world = reopened(made)
  report = world.report()
  expect (report.time, report.end, report.steps, report.style) == (8, 16, 7, style)
  expect album_of(world) == album_of(first)
}

test "a saved walker finds its tour at the same step as it would have" {
  (step, tour_length) = each((1388, none), (1500, some(288)))
  var first = World(:garden, canvas_size)
  run_to_step(edit first, 1500)
  jump(edit first, step)
  var world = reopened(saved(edit first))
  expect world.report().tour_length == tour_length
  step_forward(edit world)
  expect world.report().tour_length == 288
}

test "drawing is unsaved until Save, whatever is copied, and again after the next room" {
  var world = watched_drawing()
  world.obey(:copy_link)
  expect world.report().has_drawing
  world.obey(:save)
  stroke(edit world, :pour, [(0, 0)])
  expect not world.report().has_drawing and world.report().motion == :playing
  stroke(edit world, :draw, [(0, 2)])
  expect world.report().has_drawing
}

test "a long run makes a small file, whose opening shows its progress" {
  set_time_limit(10m)
  var first = World(:rose, canvas_size)
  first.obey(:shift(8))
  run_to_step(edit first, 5000)
  jump(edit first, 5000)
  file = saved(edit first).to_file()
  expect file.size < 1000

  var world = watched_drawing(), shown = List<Int?>()
  world.obey(:begin_opening(file))
  while world.notices.is_empty() {
    world.run(0.25, canvas_size)
    shown.push(world.report().percent_opened)
  }

  expect shown.filter_map(percent => percent).size == shown.size - 2 and shown[192] == 49

  world.obey(:finish_opening)
  expect world.report().steps == 5000 and world.player.state() == first.player.state()
  jump(edit world, 0)
  expect world.player.state() == Scene.rose.start()
}

test "a full maze with a full crowd opens the same at every time" {
  set_time_limit(5m)
  var first = blank()
  for line in 0..21 {
    stroke(edit first, :weave, [(-31, F32(3 * line)), (30, F32(3 * line))])
  }

  first.obey(:measure(100_000))
  for x in [0, 5] { stroke(edit first, :pour, [(F32(x), 3)]) }
  run_to_step(edit first, 10)
  expect room_at(first.player.state().maze, place_of(vec2(0, 3))) is some(id)
    and crowds(first)[id] > 0
  stroke(edit first, :erase, [(0, 3)])
  run_to_step(edit first, 20)

  world = reopened(saved(edit first))
  expect (world.report().walkers, world.report().rooms) == (200_000, 3999)
  expect world.player.state().pours == [100_000, 100_000]
  var (was, now) = (copy first.player.timeline, copy world.player.timeline)
  expect was.go_to(0, 0) and now.go_to(0, 0) and now.end == was.end
  while now.time < now.end {
    was.advance()
    now.advance()
    expect now.present == was.present
  }
}

test "whatever is scribbled and rewound, its save opens the same at every time" (
  scribbles: [Scribble; 6],
  later: [Scribble; 2],
  backs: [u8; 2],
) {
  set_time_limit(2m)
  var first = scribbled(each(Scene.blank, Scene.garden), scribbles)
  jump(edit first, backs[0] % (first.report().end + 1))
  for scribble in later {
    scribble_on(edit first, scribble)
    first.obey(:play)
    first.run(1.0, canvas_size)
  }

  first.obey(:jump(backs[1] % (first.report().end + 1)))
  var world = reopened(saved(edit first))
  expect album_of(world) == album_of(first) and world.report().time == first.report().time

  first.obey(:keep)
  rewind(edit first)
  rewind(edit world)
  expect world.report().time == first.report().time
}

test "a save that's refused or abandoned costs nothing, whatever is tried while it opens" (
  attempt: Scribble,
  control: u8,
) {
  set_time_limit(2m)
  var world = watched_drawing()
  world.obey(:jump(5))
  world.obey(:play)
  (report, album) = (world.report(), album_of(world))

  // The cascade's clock stops at step 18, so the longer of these is refused at its very end.
  end = each(18, 19)
  var cascade = World(:cascade, canvas_size)
  world.obey(:begin_opening(Save { ..saved(edit cascade), end }.to_file()))
  controls: List<Request> = [
    :play, :pause, :rewind, :step_forward, :step_back, :jump(1), :forget_future, :forget,
    :clear_walkers, :nudge(vec2(0, 4), true), :finish_opening,
  ]
  scribble_on(edit world, attempt)
  world.obey(controls[control % controls.size])
  expect world.report().motion == :paused
  while world.opening is some(next) and not next.is_ready { world.run(1.0, canvas_size) }
  expect (world.opening is none) == (end == 19)

  world.obey(:abandon_opening)
  world.obey(:finish_opening)
  expect world.report() == Report { ..report, tool: attempt.tool } and album_of(world) == album
}

test "opening something else abandons the first" {
  var world = watched_drawing(), other = World(:garden, canvas_size)
  file = saved(edit world).to_file()
  world.obey(:begin_opening(file))
  if each(true, false) {
    world.obey(:open(:garden))
  } else {
    expect try_file(edit world, saved(edit other).to_file()) is :ready
  }

  for _ in 0..3 { world.run(0.0, canvas_size) }
  world.obey(:finish_opening)
  expect world.player.state() == Scene.garden.start()
}

// ## Pours of any size

fn paused_row() -> World {
  var world = blank()
  world.obey(:pause)
  stroke(edit world, :draw, [(-1, 0), (1, 0)])
  world
}

fn pour(edit world: World, size: PourSize?, x: F32) {
  world.obey(:measure(size))
  stroke(edit world, :pour, [(x, 0)])
}

fn tallies(world: World, id: RoomId) -> List<Text> {
  inspect(world.player.state().maze, id).tallies.map(tally => "{tally.sent} {tally.way()}")
}

test "a door deals out a pour of seven" {
  var world = paused_row()
  pour(edit world, 7, 0)
  step_forward(edit world)
  expect crowds(world) == [4, 0, 3] and tallies(world, 1) == ["3 east", "4 west"]
  for _ in 0..2 { step_forward(edit world) }
  expect crowds(world) == [3, 0, 4] and tallies(world, 1) == ["7 east", "7 west"]
}

test "65,536 walkers make a row of Pascal's triangle at the foot of the cascade" {
  var world = World(:cascade, canvas_size)
  for request in [Request.pause, :clear_walkers, :measure(65_536)] { world.obey(request) }
  world.touch(center(world.player.state().maze, 0))
  for _ in 0..16 { step_forward(edit world) }
  rising: List<Int> = [1, 16, 120, 560, 1820, 4368, 8008, 11_440]
  expect crowds(world) == List.filled(136, 0) + rising + [12_870] + rising.reversed()
}

test "pouring one into a maze that has no walkers is just like releasing it, at any speed" {
  var poured = paused_row()
  if each(true, false) { poured.obey(:shift(1)) }
  var released = copy poured
  pour(edit poured, 1, 0)
  stroke(edit released, :release, [(0, 0)])
  poured.obey(:play)
  released.obey(:play)
  for _ in 0..20 {
    poured.run(0.25, canvas_size)
    released.run(0.25, canvas_size)
    expect poured.player.state() == released.player.state() and poured.gear() == released.gear()
  }

  expect poured.report().tour_length == 4

  // A second one joins the first, and doesn't send it home.
  pour(edit poured, 1, 0)
  expect (poured.report().walkers, poured.report().tour_length) == (2, none)
}

test "a typed pour is one edit, of as many as there's room for" {
  var world = paused_row()
  pour(edit world, 150_000, -1)
  pour(edit world, 60_000, 1)
  expect crowds(world) == [150_000, 0, 50_000] and world.report().time == 5
  expect world.player.state().pours == [150_000, 50_000]
  world.obey(:step_back)
  run_until_paused(edit world)
  expect crowds(world) == [150_000, 0, 0]
}

test "with no size to pour, a tap does nothing, and doesn't even raise the question" {
  var world = watched_drawing()
  jump(edit world, 1)
  album = album_of(world)
  pour(edit world, none, 0)
  expect album_of(world) == album and (world.report().time, world.report().question) == (1, none)
}

test "a size that's typed just as the question comes up isn't lost" {
  var world = watched_drawing()
  jump(edit world, 1)
  world.obey(:forget_future)
  expect world.report().question == 11
  for request in [Request.measure(7), :forget] { world.obey(request) }
  stroke(edit world, :pour, [(0, 0)])
  expect crowds(world) == [7]
}

test "pours of any size are saved, and open the same" {
  sizes: List<PourSize> = each([1, 1, 7, 199_990, 200_000], [200_000])
  var first = paused_row()
  for size in sizes {
    pour(edit first, size, 0)
    step_forward(edit first)
  }

  world = reopened(saved(edit first))
  expect world.report().walkers == 200_000 and album_of(world) == album_of(first)
}

// ## The room that's chosen

fn pixel_over(world: World, point: Vec2) -> Vec2 {
  camera = world.viewport.camera()
  (point - camera.top_left) / camera.size * world.viewport.size
}

// Follows a room from one time to another, an event at a time. Once it has gone, it's lost.
fn traced(album: [State], id: Size, from: Size, to: Size) -> RoomId? {
  place = album[from].maze.rooms[id].place
  for time in min(from, to)..=max(from, to) {
    if not album[time].maze.rooms.any(room => room.place == place) { return none }
  }

  RoomId(try album[to].maze.rooms.find_where(room => room.place == place))
}

type Distraction =
  | pan(dx: i8, dy: i8, is_closer: Bool)
  | show_all
  | pick(Tool)
  | resize(u8)
  | jump(u8)
  | play
  | rewind
  | step_back

test "whatever happens but another touch, the counts are of the room that a finger chose, or none" (
  scribbles: [Scribble; 3],
  back: u8,
  which: u8,
  distractions: [Distraction; 8],
) {
  set_time_limit(2m)

  // Erasing renumbers the rooms, and weaving again makes new ones just where the old ones were.
  var world = blank(), size = canvas_size
  for tool in [Tool.weave, :pour, :erase, :weave] {
    stroke(edit world, tool, [(-1, 0), (1, 0)])
    world.run(1.0, size)
  }

  for scribble in scribbles { scribble_on(edit world, scribble) }
  chosen_at = world.report().end - Int(back) % world.report().end
  jump(edit world, chosen_at)
  maze = copy world.player.state().maze
  if maze.rooms.is_empty() { return }
  (id, album) = (which % maze.rooms.size, album_of(world))
  world.obey(:choose(pixel_over(world, center(maze, id))))

  for distraction in distractions {
    match distraction {
      :pan(dx, dy, is_closer) => {
        scale = if is_closer { 1.5 } else { 0.7 }
        world.obey(:pan(gestures.Motion { x: 0.0, y: 0.0, dx: F64(dx), dy: F64(dy), scale }))
      }
      :show_all => world.obey(:show_all)
      :pick(tool) => world.obey(:pick(tool))
      :resize(less) => size = canvas_size - vec2(0, 2 * F32(less))
      :jump(time) => world.obey(:jump(time % (world.report().end + 1)))
      :play => world.obey(:play)
      :rewind => world.obey(:rewind)
      :step_back => world.obey(:step_back)
    }

    world.run(1.0, size)
    now = world.player.state().maze

    // Only steps come after the album's end, and they change no room's number.
    room = traced(album, id, chosen_at, min(world.player.timeline.time, album.size - 1))
    expect world.report().inspection == room.map(found => inspect(now, found))
    if world.tool() != :weave {
      expect world.cursor()?.center == room.map(found => center(now, found))
    }
  }
}

test "a room that's made where the chosen one was erased is another room" {
  var world = blank()
  for tool in [Tool.weave, :erase, :weave] { stroke(edit world, tool, [(0, 0)]) }
  (chosen_at, shown) = each((1, [false, true, false, false]), (3, [false, false, false, true]))
  jump(edit world, chosen_at)
  world.obey(:choose(canvas_size / 2))
  for time in 0..=3 {
    jump(edit world, time)
    expect (world.report().inspection is not none) == shown[time]
  }
}

test "a finger chooses the room that it draws, and not the neighbor of one that it erases" {
  var world = blank()
  world.obey(:choose(canvas_size / 2))
  stroke(edit world, :draw, [(0, 0)])
  expect world.report().inspection == Inspection { walkers: 0, tallies: [] }

  // Once the first room has gone, the finger is near enough to be in the second.
  stroke(edit world, :draw, [(0, 0), (1, 0)])
  world.obey(:choose(vec2(483, 450)))
  stroke(edit world, :erase, [(0.33, 0)])
  expect world.report().rooms == 1 and world.report().inspection is none
}

test "a mouse shows what's under it, and a finger's room comes back when it leaves" {
  var world = paused_row()
  world.obey(:choose(canvas_size / 2))
  moves: List<(Vec2?, Int?)> = [(vec2(350, 450), 1), (vec2(9, 9), none), (none, 2)]
  for (pixel, exits) in moves {
    world.obey(:hover(pixel))
    expect world.report().inspection.map(room => Int(room.tallies.size)) == exits
  }

  world.obey(:open(:patchwork))
  expect world.report().inspection is none
}

test "no two rooms of a ready-made maze have the same name" {
  world = World(each(Scene.all), canvas_size)
  timeline = world.player.timeline
  for id, room in timeline.present.maze.rooms {
    expect RoomName.at(timeline, room.place)?.find_in(timeline) == RoomId(id)
  }
}

test "a mouse chooses a room only with Look, and a finger that's held on one keeps it" {
  var world = paused_row()
  for (tool, x, exits) in [
    (Tool.pour, 0, 0),
    (:look, 0, 2),
    (:pour, 1, 2),
    (:look, 1, 1),
    (:look, 3, 0),
  ] {
    stroke(edit world, tool, [(F32(x), 0)])
    expect (world.report().inspection?.tallies.size else 0) == exits
  }

  // The floor slips a pace before the finger is lifted.
  world.obey(:choose(canvas_size / 2))
  world.obey(:pan(gestures.Motion { x: 0.0, y: 0.0, dx: 100.0 }))
  world.obey(:tap(canvas_size / 2))
  expect world.report().inspection?.tallies.size == 2
}
