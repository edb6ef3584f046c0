// Which room has its counts on show.
import shading { Vec2, vec2 }
import extra/gestures
import ../aim { Gesture, finger_requests }
import ../floor { center }
import ../inspection { Inspection, inspect }
import ../pen { Tool }
import ../room_name { RoomName }
import ../rules/room { RoomId }
import ../rules/state { State }
import ../scenes/scene { Scene }
import ../world {
  Scribble, World, album_of, blank, canvas_size, jump, paused_row, pixel_over, scribble_on, stroke,
}

test "a mouse shows what's under it, and a finger's room comes back when it leaves" {
  var world = paused_row()
  world.obey(:choose(canvas_size / 2))
  moves: List<(Vec2?, Int?)> = [(vec2(350, 450), 1), (vec2(9, 9), none), (none, 2)]
  for (pixel, exits) in moves {
    world.obey(:hover(pixel))
    expect world.report().inspection.map(room => Int(room.tallies.size)) == exits
  }

  world.obey(:open(:patchwork))
  expect world.report().inspection is none
}

test "a mouse chooses a room only with Look, and a finger that's held on one keeps it" {
  var world = paused_row()
  for (tool, x, exits) in [
    (Tool.pour, 0, 0),
    (:look, 0, 2),
    (:pour, 1, 2),
    (:look, 1, 1),
    (:look, 3, 0),
  ] {
    stroke(edit world, tool, [(F32(x), 0)])
    expect (world.report().inspection?.tallies.size else 0) == exits
  }

  // The floor slips a pace before the finger is lifted.
  world.obey(:choose(canvas_size / 2))
  world.obey(:pan(gestures.Motion { x: 0.0, y: 0.0, dx: 100.0 }))
  world.obey(:tap(canvas_size / 2))
  expect world.report().inspection?.tallies.size == 2
}

test "if the floor slips under a finger, its tap shows the room that the tool is used on" {
  (tool, exits) = each((Tool.pour, 1), (Tool.look, 2))
  var world = paused_row()
  world.obey(:pick(tool))
  slip = gestures.Motion { x: 0.0, y: 0.0, dx: 100.0 }
  for gesture in [Gesture.press, :pan(slip), :tap, :leave] {
    for request in finger_requests(gesture, canvas_size / 2, tool) { world.obey(request) }
  }

  expect world.report().inspection?.tallies.size == exits
}

test "a finger chooses the room that it draws, and not the neighbor of one that it erases" {
  var world = blank()
  world.obey(:choose(canvas_size / 2))
  stroke(edit world, :draw, [(0, 0)])
  expect world.report().inspection == Inspection { walkers: 0, tallies: [] }

  // Once the first room has gone, the finger is near enough to be in the second.
  stroke(edit world, :draw, [(0, 0), (1, 0)])
  world.obey(:choose(vec2(483, 450)))
  stroke(edit world, :erase, [(0.33, 0)])
  expect world.report().rooms == 1 and world.report().inspection is none
}

test "a room that's made where the chosen one was erased is another room" {
  var world = blank()
  for tool in [Tool.weave, :erase, :weave] { stroke(edit world, tool, [(0, 0)]) }
  (chosen_at, shown) = each((1, [false, true, false, false]), (3, [false, false, false, true]))
  jump(edit world, chosen_at)
  world.obey(:choose(canvas_size / 2))
  for time in 0..=3 {
    jump(edit world, time)
    expect (world.report().inspection is not none) == shown[time]
  }
}

test "no two rooms of a ready-made maze have the same name" {
  world = World(each(Scene.all), canvas_size)
  timeline = world.player.timeline
  for id, room in timeline.present.maze.rooms {
    expect RoomName.at(timeline, room.place)?.find_in(timeline) == RoomId(id)
  }
}

// Follows a room from one time to another, an event at a time. Once it has gone, it's lost.
fn traced(album: [State], id: Size, from: Size, to: Size) -> RoomId? {
  place = album[from].maze.rooms[id].place
  for time in min(from, to)..=max(from, to) {
    if not album[time].maze.rooms.any(room => room.place == place) { return none }
  }

  RoomId(try album[to].maze.rooms.find_where(room => room.place == place))
}

type Distraction =
  | pan(dx: i8, dy: i8, is_closer: Bool)
  | show_all
  | pick(Tool)
  | resize(u8)
  | jump(u8)
  | play
  | rewind
  | step_back

test "whatever happens but another touch, the counts are of the room that a finger chose, or none" (
  scribbles: [Scribble; 3],
  back: u8,
  which: u8,
  distractions: [Distraction; 8],
) {
  set_time_limit(2m)

  // Erasing renumbers the rooms, and weaving again makes new ones just where the old ones were.
  var world = blank(), size = canvas_size
  for tool in [Tool.weave, :pour, :erase, :weave] {
    stroke(edit world, tool, [(-1, 0), (1, 0)])
    world.run(1.0, size)
  }

  for scribble in scribbles { scribble_on(edit world, scribble) }
  chosen_at = world.report().end - Int(back) % world.report().end
  jump(edit world, chosen_at)
  maze = copy world.player.state().maze
  if maze.rooms.is_empty() { return }
  (id, album) = (which % maze.rooms.size, album_of(world))
  world.obey(:choose(pixel_over(world, center(maze, id))))

  for distraction in distractions {
    match distraction {
      :pan(dx, dy, is_closer) => {
        scale = if is_closer { 1.5 } else { 0.7 }
        world.obey(:pan(gestures.Motion { x: 0.0, y: 0.0, dx: F64(dx), dy: F64(dy), scale }))
      }
      :show_all => world.obey(:show_all)
      :pick(tool) => world.obey(:pick(tool))
      :resize(less) => size = canvas_size - vec2(0, 2 * F32(less))
      :jump(time) => world.obey(:jump(time % (world.report().end + 1)))
      :play => world.obey(:play)
      :rewind => world.obey(:rewind)
      :step_back => world.obey(:step_back)
    }

    world.run(1.0, size)
    now = world.player.state().maze

    // Only steps come after the album's end, and they change no room's number.
    room = traced(album, id, chosen_at, min(world.player.timeline.time, album.size - 1))
    expect world.report().inspection == room.map(found => inspect(now, found))
    if world.tool() != :weave {
      expect world.cursor()?.center == room.map(found => center(now, found))
    }
  }
}
