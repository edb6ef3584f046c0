// Keeps track of one room while time goes either way.
import ./rules/place { Place }
import ./rules/room { RoomId }
import ./rules/state { room_at }
import ./rules/timeline { Timeline }

// Erasing renumbers the rooms, but none ever moves. A new room can be made just where another was,
// so `erasures` has how many had been erased there before it.
pub data RoomName { place: Place, erasures: Size }

// The name of the room that this place is in.
pub fn RoomName.at(timeline: Timeline, aimed_at: Place) -> RoomName? {
  maze = timeline.present.maze
  place = maze.rooms[try room_at(maze, aimed_at)].place
  RoomName { place, erasures: erasures_at(timeline, place) }
}

// Returns none before the room is made, and after it's erased.
pub fn RoomName.find_in(self, timeline: Timeline) -> RoomId? {
  id = try timeline.present.maze.rooms.find_where(room => room.place == @place)
  if erasures_at(timeline, @place) == @erasures { RoomId(id) } else { none }
}

// The eraser's edit has its room's very own place.
fn erasures_at(timeline: Timeline, place: Place) -> Size {
  timeline.edits.count(
    (time, change) => time < timeline.time and change is :erase(erased) and erased == place
  )
}
