// Moving the view.
import shading { vec2 }
import extra/gestures
import ../floor { place_of }
import ../scenes/scene { Scene }
import ../world { blank, canvas_size, make_edit, stroke }

test "a maze that's nudged before its first frame is still in view" {
  var world = blank()
  world.obey(:open(:garden))
  world.obey(:pan(gestures.Motion { x: 450.0, y: 450.0, dx: 10.0 }))
  world.run(0.0, canvas_size)
  expect world.viewport.point_under(canvas_size / 2).length() < 1
}

test "a drag doesn't zoom in on a maze that's very wide" {
  var world = blank()
  for x in [-300, 300] { stroke(edit world, :draw, [(F32(x), 0)]) }
  world.obey(:show_all)
  world.run(0.0, canvas_size)
  whole = world.viewport.camera().size
  world.obey(:pan(gestures.Motion { x: 450.0, y: 450.0, dx: 1.0 }))
  expect world.viewport.camera().size == whole
}

test "a drag moves the floor just as far as the pointer, whatever is in view" (dx: i8, dy: i8) {
  var world = blank()
  world.obey(:open(each(Scene.blank, Scene.garden)))
  width = each(0, 30, 900)
  if width > 0 {
    make_edit(edit world, :room(place_of(vec2(F32(width), 0))))
    make_edit(edit world, :room(place_of(vec2(F32(-width), 0))))
  }

  // The view that a person has seen, or would have if there had been time for a frame.
  var seen = copy world
  seen.run(0.0, canvas_size)
  if width > 0 or each(true, false) { world.run(0.0, canvas_size) }

  world.obey(:pan(gestures.Motion { x: 450.0, y: 450.0, dx: F64(dx), dy: F64(dy) }))
  world.run(0.0, canvas_size)
  for pixel in [vec2(0, 0), canvas_size] {
    moved = world.viewport.point_under(pixel + vec2(F32(dx), F32(dy)))
    expect (moved - seen.viewport.point_under(pixel)).length() < 0.001
  }
}
