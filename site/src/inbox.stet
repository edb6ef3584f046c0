// Requests wait here for their turn. One drag over a large maze can be seconds of work, so a stroke
// is made a point at a time, over as many frames as it needs.
import shading { Vec2 }
import ./effort
import ./request { Request }
import ./world { World }

// `stroke` has what's left of the strokes that came before all of `requests`.
pub type Inbox { stroke: Deque<Request> = Deque(), requests: Deque<Request> = Deque() }

pub fn Inbox.new() -> Inbox { Inbox {} }

pub fn Inbox.add(edit self, request: Request) { @requests.push_back(request) }

pub fn Inbox.is_empty(self) -> Bool { @stroke.is_empty() and @requests.is_empty() }

// The page calls this for each frame. The clock waits until every request has been obeyed, so that
// a stroke does just what it would have done all at once. But an edit waits for the steps that were
// asked for before it.
pub fn Inbox.run(edit self, edit world: World, seconds: F64, size: Vec2) {
  var spent = 0
  while spent < effort.for_requests and @next(world) is some(request) {
    if world.waits_for_steps(request) {
      if request is :stroke_point(_) {
        @stroke.push_front(request)
      } else {
        @requests.push_front(request)
      }

      world.hurry_steps()
      spent += effort.of_hurrying
    } else {
      spent += obey(edit world, request)
    }
  }

  if @is_empty() { world.run(seconds, size) }
}

// A stroke's points are fixed on the floor as soon as it's heard of, so that moving the view can go
// ahead of it.
fn Inbox.next(edit self, world: World) -> Request? {
  while @requests.first() is some(request) {
    match request.turn {
      :ahead => return @requests.pop_front()
      :ahead_unless_stepping if not world.player.is_stepping() => return @requests.pop_front()
      :as_stroke if request is :drag(motion) and world.tool().makes_strokes => {
        for point in world.points_along(motion) { @stroke.push_back(:stroke_point(point)) }
      }
      :end_of_stroke => @stroke.push_back(request)
      :in_order | :ahead_unless_stepping | :as_stroke => break
      :after_steps | :after_steps_unless_look | :after_steps_if_stroke => break
    }

    @requests.pop_front()
  }

  if @stroke.is_empty() { @requests.pop_front() } else { @stroke.pop_front() }
}

// Obeys a request, and returns roughly the most that it can have cost.
fn obey(edit world: World, request: Request) -> Int {
  proved require not world.waits_for_steps(request)

  (rooms, edits) = (world.player.state().maze.rooms.size, world.player.state().edits)
  world.obey(request)
  effort.of_request(world.tool(), rooms, edits, world.player.state())
}
