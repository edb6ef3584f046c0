import shading { vec2 }
import extra/gestures { Motion }
import ./floor { place_of }
import ./pen { Tool }
import ./rules/state { Edit }

const canvas_size = vec2(1008, 700)

// A pace is four pixels, and the middle of the floor is in the middle of the view.
fn zoomed_right_out() -> World {
  var world = World(:blank, canvas_size)
  world.obey(:pan(Motion { x: 504.0, y: 350.0, scale: 0.001 }))
  expect world.viewport.camera().size.x == 252
  world
}

fn drag(from: (F64, F64), to: (F64, F64)) -> Request {
  :drag(Motion {
    x: 504.0 + 4.0 * to.0,
    y: 350.0 + 4.0 * to.1,
    dx: 4.0 * (to.0 - from.0),
    dy: 4.0 * (to.1 - from.1),
  })
}

// A square that's 64 rooms wide, with 100 walkers going round it.
fn woven(lines: Int) -> World {
  var world = zoomed_right_out()
  world.obey(:pick(:weave))
  for line in 0..lines {
    y = F64(3 * (line - lines / 2))
    world.obey(drag((-31.0, y), (30.0, y)))
  }

  for request in [Request.pick(:pour), :measure(100), :tap(canvas_size / 2)] { world.obey(request) }
  world
}

test "an erase across 4,000 rooms takes a few in each frame, and just what it would all at once" {
  set_time_limit(5m)
  var world = woven(21), inbox = Inbox()
  expect world.report().rooms == 4000
  var at_once = copy world
  for request in [Request.pick(:erase), drag((-126.0, -9.0), (126.0, 9.0)), :lift] {
    inbox.add(request)
    at_once.obey(request)
  }

  at_once.run(0.25, canvas_size)
  while not inbox.is_empty() {
    time = world.report().time
    inbox.run(edit world, 0.25, canvas_size)
    expect world.report().time - time <= 25
  }

  expect world.player.state() == at_once.player.state()
  maze = world.player.state().maze
  expect (maze.rooms.size, maze.rooms.sum(room => room.exits.size)) == (3948, 15402)
}

test "the view and Pause answer in the middle of a long stroke" {
  var world = woven(4), inbox = Inbox()
  for request in [Request.pick(:erase), drag((-126.0, 0.0), (126.0, 0.0)), :lift] {
    inbox.add(request)
  }

  inbox.run(edit world, 0.25, canvas_size)
  for request in [Request.pause, :pan(Motion { x: 0.0, y: 0.0, dx: 40.0 })] { inbox.add(request) }
  inbox.run(edit world, 0.25, canvas_size)
  expect not inbox.is_empty() and world.report().motion == :paused
  expect world.viewport.point_under(canvas_size / 2) == vec2(-10, 0)
}

type Act =
  | stroke(Tool, from: (i8, i8), to: (i8, i8))
  | tap(Tool)
  | pan(i8)
  | play
  | pause
  | rewind
  | back(u8)
  | scissors
  | keep
  | forget

fn requests_for(act: Act) -> List<Request> {
  match act {
    :stroke(tool, from, to) => [
      :pick(tool),
      drag((F64(from.0), F64(from.1) / 20.0), (F64(to.0), F64(to.1) / 20.0)),
      :lift,
    ]
    :tap(tool) => [:pick(tool), :tap(canvas_size / 2), :lift]
    :pan(dx) => [:pan(Motion { x: 0.0, y: 0.0, dx: F64(dx) })]
    :play => [:play]
    :pause => [:pause]
    :rewind => [:rewind]
    :back(time) => [:jump(time)]
    :scissors => [:forget_future]
    :keep => [:keep]
    :forget => [:forget]
  }
}

test "requests that wait their turn do just what they would all at once" (bursts: [[Act; 3]; 3]) {
  set_time_limit(5m)
  var world = woven(2), inbox = Inbox()
  var at_once = copy world
  for burst in bursts {
    for request in burst.flat_map(requests_for) {
      inbox.add(request)
      at_once.obey(request)
    }

    at_once.run(0.25, canvas_size)
    while not inbox.is_empty() { inbox.run(edit world, 0.25, canvas_size) }
    expect world.report() == at_once.report() and world.player.state() == at_once.player.state()
  }
}

test "Save and Copy link wait for the end of a long stroke" {
  var world = woven(4), inbox = Inbox(), frames = 0
  erase = drag((-126.0, 0.0), (126.0, 0.0))
  for request in [Request.pause, :pick(:erase), erase, :lift, :copy_link, :save] {
    inbox.add(request)
  }

  while not inbox.is_empty() {
    inbox.run(edit world, 0.25, canvas_size)
    frames += 1
  }

  [:copy_link(copied), :download(_, saved)] =
    world.take_notices() else panic("something else was sent")
  expect frames > 1 and copied == saved
  expect saved.end == world.report().end and not world.report().has_drawing
}

fn settle(edit inbox: Inbox, edit world: World) {
  inbox.run(edit world, 0.25, canvas_size)
  while not inbox.is_empty() or world.report().motion is :stepping(_) or world.report().is_jumping {
    inbox.run(edit world, 0.25, canvas_size)
  }
}

// Whatever could make an edit, or forget one.
type Attempt = tap(Tool) | stroke(Tool, to: i8) | keys(Tool) | clear_walkers | scissors

fn requests_of(attempt: Attempt) -> List<Request> {
  match attempt {
    :tap(tool) => [:pick(tool), :tap(canvas_size / 2), :lift]
    :stroke(tool, to) => [:pick(tool), drag((0.0, 0.0), (F64(to) / 40.0, 2.0)), :lift]
    :keys(tool) => [:pick(tool), :nudge_tool(vec2(0, 4)), :lift]
    :clear_walkers => [:clear_walkers]
    :scissors => [:forget_future]
  }
}

// A press of a step button, and whether there's a frame before whatever comes next.
data Press { is_back: Bool, has_frame: Bool }

test "an edit that follows presses of the step buttons does just what it would after a wait" (
  start: u8,
  presses: [Press; 5],
  attempt: Attempt,
  is_jumping: Bool,
  is_then_played: Bool,
) {
  // The past has twelve drawing edits, a pour and four steps. The room in the middle of the view is
  // the third, so the presses can make it, take it away, or cross the line for the question.
  var world = zoomed_right_out(), inbox = Inbox()
  for request in [drag((-2.0, 0.0), (9.1, 0.0)), :pick(:pour), :measure(7), :tap(canvas_size / 2)] {
    world.obey(request)
  }

  for _ in 0..4 { world.run(0.5, canvas_size) }
  for request in [Request.shift(0), :jump(start % 18)] { world.obey(request) }
  if not is_jumping { settle(edit inbox, edit world) }

  var waited = copy world, patient = Inbox()
  for press in presses {
    request: Request = if press.is_back { :step_back } else { :step_forward }
    inbox.add(request)
    patient.add(request)
    if press.has_frame {
      inbox.run(edit world, 0.25, canvas_size)
      patient.run(edit waited, 0.25, canvas_size)
    }
  }

  settle(edit patient, edit waited)
  edits = waited.player.state().edits
  for request in requests_of(attempt) {
    inbox.add(request)
    waited.obey(request)
  }

  // Play can go ahead of a stroke, but mustn't call off the steps that the stroke is waiting for.
  if is_then_played and waited.player.state().edits > edits {
    inbox.add(:play)
    inbox.add(:pause)
  }

  settle(edit inbox, edit world)

  // A click with Look is no edit, and chooses from the rooms that are in view at the time.
  var expected = waited.report()
  if attempt == :tap(:look) { expected.inspection = world.report().inspection }
  expect world.report() == expected and world.player.state() == waited.player.state()
  expect world.player.timeline.edits == waited.player.timeline.edits
}

test "looking round, or an edit that's ignored while a save opens, doesn't hurry a step" {
  var world = woven(1), inbox = Inbox()
  for request in [Request.shift(0), :pause, :save, :step_forward] { world.obey(request) }
  [:download(_, saved)] = world.take_notices() else panic("nothing was saved")
  requests: List<Request> = each(
    [:pick(:look), :tap(canvas_size / 2), drag((0.0, 0.0), (3.0, 0.0)), :lift],
    [:begin_opening(saved.to_file()), :tap(canvas_size / 2), :abandon_opening],
  )
  for request in requests { inbox.add(request) }
  inbox.run(edit world, 0.25, canvas_size)
  expect inbox.is_empty() and world.player.is_stepping() and world.player.progress < 0.1
}

test "a click that waits some frames for a crowd's steps lands where it was aimed, before Play" {
  var world = World(:rose, canvas_size), inbox = Inbox(), frames = 0
  pixel = vec2(700, 350)
  aimed_at = place_of(world.viewport.point_under(pixel))
  for _ in 0..30 { inbox.add(:step_forward) }
  for request in [Request.tap(pixel), :lift, :play] { inbox.add(request) }
  while not inbox.is_empty() {
    inbox.run(edit world, 0.0, canvas_size)
    frames += 1
  }

  expect frames > 1 and world.report().motion == :playing
  expect world.player.timeline.edits.get(30) == Edit.pour(aimed_at, 10_000)
}
