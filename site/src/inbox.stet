// Requests wait here for their turn. One drag over a large maze can be seconds of work, so a stroke
// is made a point at a time, over as many frames as it needs.
import shading { Vec2 }
import ./request { Request }
import ./rules/timeline { effort_of }
import ./world { World }

// This takes about a twentieth of a second. Moving one walker of a crowd costs 1.
const effort_per_frame = 5_000_000

// Roughly the most that the player does at once, which is in a jump.
const effort_of_hurrying = 1_000_000

// `stroke` has what's left of the strokes that came before all of `requests`.
pub type Inbox { stroke: Deque<Request> = Deque(), requests: Deque<Request> = Deque() }

pub fn Inbox.new() -> Inbox { Inbox {} }

pub fn Inbox.add(edit self, request: Request) { @requests.push_back(request) }

pub fn Inbox.is_empty(self) -> Bool { @stroke.is_empty() and @requests.is_empty() }

// The page calls this for each frame. The clock waits until every request has been obeyed, so that
// a stroke does just what it would have done all at once. But an edit waits for the steps that were
// asked for before it.
pub fn Inbox.run(edit self, edit world: World, seconds: F64, size: Vec2) {
  var spent = 0
  while spent < effort_per_frame and @next(world) is some(request) {
    if world.waits_for_steps(request) {
      if request is :stroke_point(_) {
        @stroke.push_front(request)
      } else {
        @requests.push_front(request)
      }

      world.hurry_steps()
      spent += effort_of_hurrying
    } else {
      spent += obey(edit world, request)
    }
  }

  if @is_empty() { world.run(seconds, size) }
}

// A stroke's points are fixed on the floor as soon as it's heard of, so that moving the view can go
// ahead of it.
fn Inbox.next(edit self, world: World) -> Request? {
  while @requests.first() is some(request) {
    match request.turn {
      :ahead => return @requests.pop_front()
      :ahead_unless_stepping if not world.player.is_stepping() => return @requests.pop_front()
      :as_stroke if request is :drag(motion) and world.tool().makes_strokes => {
        for point in world.points_along(motion) { @stroke.push_back(:stroke_point(point)) }
      }
      :end_of_stroke => @stroke.push_back(request)
      :in_order | :ahead_unless_stepping | :as_stroke => break
      :after_steps | :after_steps_unless_look | :after_steps_if_stroke => break
    }

    @requests.pop_front()
  }

  if @stroke.is_empty() { @requests.pop_front() } else { @stroke.pop_front() }
}

// Obeys a request, and returns roughly the most that it can have cost.
fn obey(edit world: World, request: Request) -> Int {
  proved require not world.waits_for_steps(request)

  (rooms, edits) = (world.player.state().maze.rooms.size, world.player.state().edits)
  world.obey(request)
  state = world.player.state()

  // A tool looks through all the rooms, and the eraser through the corridors too. An edit looks
  // through the earlier ones, of which a save can have a million. Erasing a room renumbers every
  // exit, walker and footprint.
  searching = 200 + rooms * (if world.tool() == :erase { 8 } else { 3 })
  editing = if state.edits != edits { effort_of(state, true) + 2 * edits } else { 0 }
  renumbering = if state.maze.rooms.size < rooms {
    30 * rooms + 2 * state.maze.walkers.size
  } else {
    0
  }

  searching + editing + renumbering
}
