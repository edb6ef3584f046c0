// Where a person is pointing, and so which room has its counts on show.
//
// A mouse shows the room that's under it, and so do the keys. At any other time the chosen room
// shows, for as long as it exists. A finger chooses the room that it touches or draws, and a mouse
// the one that it clicks with Look.
import shading { Vec2 }
import extra/gestures { Motion }
import ./floor { place_of }
import ./pen { Tool }
import ./request { Request }
import ./room_name { RoomName }
import ./rules/room { RoomId }
import ./rules/state { room_at }
import ./rules/timeline { Timeline }
import ./viewport { Viewport }

// ## What the page asks for

// What a mouse or a finger has just done. A `drag` uses the tool, and a `pan` only moves the view.
pub type Gesture = press | move | drag(Motion) | pan(Motion) | tap | leave

pub fn mouse_requests(gesture: Gesture, pixel: Vec2) -> List<Request> {
  match gesture {
    :press | :move => [:hover(pixel)]
    :drag(motion) => [:hover(pixel), :drag(motion)]
    :pan(motion) => [:hover(pixel), :pan(motion)]
    :tap => [:tap(pixel)]
    :leave => [:hover(none)]
  }
}

pub fn finger_requests(gesture: Gesture, pixel: Vec2, tool: Tool) -> List<Request> {
  match gesture {
    :press => [:choose(pixel)]
    // The choice comes second, since the floor may have moved with the finger.
    :drag(motion) => [:drag(motion), :choose(pixel)]
    :pan(motion) => [:pan(motion)]
    :tap if tool == :look => [:tap(pixel)]
    // The tool is used where the finger is now, and the view may have moved since it came down.
    :tap => [:choose(pixel), :tap(pixel)]
    :move | :leave => []
  }
}

// ## What the world keeps

// A mouse stays at its pixel when the view moves, but a finger leaves its mark on the floor.
type Pointer = mouse(pixel: Vec2) | finger(point: Vec2)

pub type Aim { pointer: Pointer? = none, pub readonly chosen: RoomName? = none }

pub fn Aim.new() -> Aim { Aim {} }

pub spec fn Aim.is_hovering(self) -> Bool { @pointer is some(:mouse(_)) }

// There's no pixel once the mouse has left the maze.
pub fn Aim.hover(edit self, pixel: Vec2?) { @pointer = pixel.map(at => Pointer.mouse(at)) }

pub fn Aim.choose_by_finger(edit self, timeline: Timeline, point: Vec2) {
  @pointer = :finger(point)
  @chosen = RoomName.at(timeline, place_of(point))
}

// A mouse has to leave a room to scroll its counts, so it can choose one too. A finger has already
// made its choice, when it came down.
pub fn Aim.tap_with_look(edit self, timeline: Timeline, point: Vec2) {
  if @pointer is not some(:finger(_)) { @chosen = RoomName.at(timeline, place_of(point)) }
}

// A finger that's drawing gets to its room before the room is made.
pub fn Aim.notice_new_room(edit self, timeline: Timeline) {
  if @pointer is some(:finger(tip)) { @choose_by_finger(timeline, tip) }
}

// The point of the floor that the mouse is over, or that a finger last touched.
pub fn Aim.point(self, viewport: Viewport) -> Vec2? {
  match try @pointer {
    :mouse(pixel) => viewport.point_under(pixel)
    :finger(point) => point
  }
}

pub fn Aim.room_on_show(self, timeline: Timeline, viewport: Viewport) -> RoomId? {
  if @pointer is some(:mouse(pixel)) {
    room_at(timeline.present.maze, place_of(viewport.point_under(pixel)))
  } else {
    (try @chosen).find_in(timeline)
  }
}
