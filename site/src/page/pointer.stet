// Tells strokes and taps, which use a tool, from the gestures that move the view.
import shading { vec2 }
import extra/gestures
import ../aim { Gesture, finger_requests, mouse_requests }
import ./stage { ask }

var pointers = gestures.Pointers.new()

// A second finger or another button moves the view, whatever the tool.
var uses_tool = false

fn pass_on(event: PointerEvent, gesture: Gesture) {
  pixel = vec2(F32(event.x), F32(event.y))
  requests = if event.touch {
    finger_requests(gesture, pixel, stage.report.tool)
  } else {
    mouse_requests(gesture, pixel)
  }

  for request in requests { ask(request) }
}

pub fn press(event: PointerEvent) {
  @pointers.press(event)
  @uses_tool = event.button == 0 and @pointers.count() == 1
  pass_on(event, :press)
}

pub fn move(event: PointerEvent) {
  motion = @pointers.move(event) else return pass_on(event, :move)
  pass_on(event, if @uses_tool { :drag(motion) } else { :pan(motion) })
}

pub fn lift(event: PointerEvent) {
  is_tap = @pointers.lift(event)
  if is_tap and @uses_tool { pass_on(event, :tap) }
  ask(:lift)
}

pub fn cancel(event: PointerEvent) {
  @pointers.cancel(event)
  ask(:lift)
}

// Nothing that's down now will draw or tap.
pub fn let_go() { @pointers = gestures.Pointers.new() }

pub fn leave(event: PointerEvent) { pass_on(event, :leave) }

pub fn turn_wheel(event: PointerEvent) { ask(:pan(gestures.wheel(event, always_zooms: true))) }
