import ../floor { door_angle, point_of }
import ../rules/state { room_at }

test "a quilt keeps its symmetry as the crowd spreads" {
  set_time_limit(60s)
  (scene, folds) = each((Scene.rose, 5), (Scene.snowflake, 6), (Scene.pinwheel, 4))
  var state = scene.start()
  expect 100_000 <= state.maze.walkers.size < 100_000 + folds
  for _ in 0..each(0, 12) { state.step() }

  turn = tau / F32(folds)
  for room in state.maze.rooms {
    twin = room_at(state.maze, place_of(point_of(room.place).rotate(direction(turn))))
      else panic("no twin")
    if state.maze.rooms[twin].place == room.place { continue }
    angle = door_angle(state.maze, room) else panic("no door")
    twin_angle = door_angle(state.maze, state.maze.rooms[twin]) else panic("no door")
    expect (direction(angle + turn) - direction(twin_angle)).length() < 0.01
  }
}
