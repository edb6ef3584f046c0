// Tells strokes and taps, which use a tool, from the gestures that move the view.
import shading { Vec2, vec2 }
import extra/gestures
import ./stage { ask }

var pointers = gestures.Pointers.new()

// A second finger or another button moves the view, whatever the tool.
var uses_tool = false

fn pixel(x: F64, y: F64) -> Vec2 { vec2(F32(x), F32(y)) }

fn aim(event: PointerEvent) {
  ask(if event.touch { :choose(pixel(event.x, event.y)) } else { :hover(pixel(event.x, event.y)) })
}

pub fn press(event: PointerEvent) {
  @pointers.press(event)
  aim(event)
  @uses_tool = event.button == 0 and @pointers.count() == 1
}

pub fn move(event: PointerEvent) {
  if not event.touch { aim(event) }
  motion = @pointers.move(event) else return
  ask(if @uses_tool { :drag(motion) } else { :pan(motion) })

  // This comes second, since the floor may have moved with the finger.
  if event.touch and @uses_tool { aim(event) }
}

pub fn lift(event: PointerEvent) {
  is_tap = @pointers.lift(event)
  if is_tap and @uses_tool {
    // The tool is used where the finger is now, and the view may have moved since it came down.
    if event.touch and stage.report.tool != :look { aim(event) }
    ask(:tap(pixel(event.x, event.y)))
  }

  ask(:lift)
}

pub fn cancel(event: PointerEvent) {
  @pointers.cancel(event)
  ask(:lift)
}

// Nothing that's down now will draw or tap.
pub fn let_go() { @pointers = gestures.Pointers.new() }

// A finger can't hover, so the room that it last touched stays chosen.
pub fn leave(event: PointerEvent) {
  if not event.touch { ask(:hover(none)) }
}

pub fn turn_wheel(event: PointerEvent) { ask(:pan(gestures.wheel(event, always_zooms: true))) }
