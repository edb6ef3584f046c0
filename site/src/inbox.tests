import shading { vec2 }
import extra/gestures { Motion }
import ./pen { Tool }

const canvas_size = vec2(1008, 700)

// A pace is four pixels, and the middle of the floor is in the middle of the view.
fn zoomed_right_out() -> World {
  var world = World(:blank, canvas_size)
  world.obey(:pan(Motion { x: 504.0, y: 350.0, scale: 0.001 }))
  expect world.viewport.camera().size.x == 252
  world
}

fn drag(from: (F64, F64), to: (F64, F64)) -> Request {
  :drag(Motion {
    x: 504.0 + 4.0 * to.0,
    y: 350.0 + 4.0 * to.1,
    dx: 4.0 * (to.0 - from.0),
    dy: 4.0 * (to.1 - from.1),
  })
}

// A square that's 64 rooms wide, with 100 walkers going round it.
fn woven(lines: Int) -> World {
  var world = zoomed_right_out()
  world.obey(:pick(:weave))
  for line in 0..lines {
    y = F64(3 * (line - lines / 2))
    world.obey(drag((-31.0, y), (30.0, y)))
  }

  for request in [Request.pick(:pour), :measure(100), :tap(canvas_size / 2)] { world.obey(request) }
  world
}

test "an erase across 4,000 rooms takes a few in each frame, and just what it would all at once" {
  set_time_limit(5m)
  var world = woven(21), inbox = Inbox()
  expect world.report().rooms == 4000
  var at_once = copy world
  for request in [Request.pick(:erase), drag((-126.0, -9.0), (126.0, 9.0)), :lift] {
    inbox.add(request)
    at_once.obey(request)
  }

  at_once.run(0.25, canvas_size)
  while not inbox.is_empty() {
    time = world.report().time
    inbox.run(edit world, 0.25, canvas_size)
    expect world.report().time - time <= 25
  }

  expect world.player.state() == at_once.player.state()
  maze = world.player.state().maze
  expect (maze.rooms.size, maze.rooms.sum(room => room.exits.size)) == (3948, 15402)
}

test "the view and Pause answer in the middle of a long stroke" {
  var world = woven(4), inbox = Inbox()
  for request in [Request.pick(:erase), drag((-126.0, 0.0), (126.0, 0.0)), :lift] {
    inbox.add(request)
  }

  inbox.run(edit world, 0.25, canvas_size)
  for request in [Request.pause, :pan(Motion { x: 0.0, y: 0.0, dx: 40.0 })] { inbox.add(request) }
  inbox.run(edit world, 0.25, canvas_size)
  expect not inbox.is_empty() and world.report().motion == :paused
  expect world.viewport.point_under(canvas_size / 2) == vec2(-10, 0)
}

type Act =
  | stroke(Tool, from: (i8, i8), to: (i8, i8))
  | tap(Tool)
  | pan(i8)
  | play
  | pause
  | rewind
  | back(u8)
  | scissors
  | keep
  | forget

fn requests_for(act: Act) -> List<Request> {
  match act {
    :stroke(tool, from, to) => [
      :pick(tool),
      drag((F64(from.0), F64(from.1) / 20.0), (F64(to.0), F64(to.1) / 20.0)),
      :lift,
    ]
    :tap(tool) => [:pick(tool), :tap(canvas_size / 2), :lift]
    :pan(dx) => [:pan(Motion { x: 0.0, y: 0.0, dx: F64(dx) })]
    :play => [:play]
    :pause => [:pause]
    :rewind => [:rewind]
    :back(time) => [:jump(time)]
    :scissors => [:forget_future]
    :keep => [:keep]
    :forget => [:forget]
  }
}

test "requests that wait their turn do just what they would all at once" (bursts: [[Act; 3]; 3]) {
  set_time_limit(5m)
  var world = woven(2), inbox = Inbox()
  var at_once = copy world
  for burst in bursts {
    for request in burst.flat_map(requests_for) {
      inbox.add(request)
      at_once.obey(request)
    }

    at_once.run(0.25, canvas_size)
    while not inbox.is_empty() { inbox.run(edit world, 0.25, canvas_size) }
    expect world.report() == at_once.report() and world.player.state() == at_once.player.state()
  }
}

test "Save and Copy link wait for the end of a long stroke" {
  var world = woven(4), inbox = Inbox(), frames = 0
  erase = drag((-126.0, 0.0), (126.0, 0.0))
  for request in [Request.pause, :pick(:erase), erase, :lift, :copy_link, :save] {
    inbox.add(request)
  }

  while not inbox.is_empty() {
    inbox.run(edit world, 0.25, canvas_size)
    frames += 1
  }

  [:copy_link(copied), :download(_, saved)] =
    world.take_notices() else panic("something else was sent")
  expect frames > 1 and copied == saved
  expect saved.end == world.report().end and not world.report().has_drawing
}
