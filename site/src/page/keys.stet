// The keys that stand in for a pointer while the maze has the focus. They aim at the middle of the
// view, and the arrows slide the floor under it.
import shading { Vec2, vec2 }
import extra/gestures
import ./stage { ask }

pub const instructions =
  "Arrows move, and + and - zoom. Enter uses the tool, and arrows with Shift held drag it."

// A stroke goes on until Shift is let go.
var is_dragging = false

table way_of(key: Str) -> Vec2? {
  "ArrowLeft"  => vec2(-1, 0)
  "ArrowRight" => vec2(1, 0)
  "ArrowUp"    => vec2(0, -1)
  "ArrowDown"  => vec2(0, 1)
  else         => none
}

// `size` is the canvas's.
pub fn press(event: KeyEvent, size: Vec2) {
  if event.ctrl or event.alt or event.meta { return }
  if way_of(event.key) is some(way) {
    @is_dragging = event.shift
    ask(if event.shift { :nudge_tool(way) } else { :nudge(way) })
  } else if event.key == "Enter" {
    // A key that's held would pour again and again.
    if not event.repeat { ask(:tap(size / 2)) }
    ask(:lift)
  } else if event.key != "0" and gestures.key(event, size.x, size.y) is some(zoom) {
    ask(:pan(zoom))
  } else {
    return
  }

  event.prevent_default()
  ask(:hover(size / 2))
}

pub fn end_drag() {
  if replace(edit @is_dragging, false) { ask(:lift) }
}
