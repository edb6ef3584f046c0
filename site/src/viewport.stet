// The part of the floor that's in view. It frames the maze by itself until a person takes over.
import shading { Camera2d, Vec2, vec2 }
import extra/gestures { Motion, Placement }
import ./floor { point_of }
import ./rules/maze { Maze }

// A small maze is shown with space to draw round it.
const least_extent: F32 = 9

// `size` is the canvas's, in CSS pixels.
pub type Viewport {
  placement: Placement = Placement {},
  pub readonly size: Vec2 = vec2(1, 1),
  is_framing: Bool = true,
}

pub fn Viewport.new() -> Viewport { Viewport {} }

// Whatever is in the middle stays there.
pub fn Viewport.resize(edit self, size: Vec2) {
  @placement.x += F64(size.x - @size.x) / 2.0
  @placement.y += F64(size.y - @size.y) / 2.0
  @size = size
}

pub fn Viewport.hold_still(edit self) { @is_framing = false }

pub fn Viewport.resume_framing(edit self) { @is_framing = true }

pub fn Viewport.follow(edit self, motion: Motion) {
  @hold_still()

  // Framing may have gone past the limits on zooming.
  scale = @placement.scale
  @placement.follow(motion, min_scale: min(scale, 4.0), max_scale: max(scale, 400.0))
}

// Moves the middle of the view this many paces over the floor. Returns how a pointer would have to
// move, in the new view, to go the same way.
pub fn Viewport.slide(edit self, way: Vec2) -> Motion {
  (middle, pixels) = (@size / 2, way * F32(@placement.scale))
  motion = Motion { x: middle.x, y: middle.y, dx: pixels.x, dy: pixels.y }
  @follow(Motion { ..motion, dx: -motion.dx, dy: -motion.dy })
  motion
}

// A zoom of 1 shows the whole maze.
pub fn Viewport.frame(edit self, maze: Maze, zoom: F32) {
  if not @is_framing { return }
  (low, high) = bounds(maze)
  fit = @size / (high - low + 2.5).max(vec2(least_extent, least_extent))
  scale = min(fit.x, fit.y) * zoom
  origin = (@size - (low + high) * scale) / 2
  @placement = Placement { x: origin.x, y: origin.y, scale }
}

fn bounds(maze: Maze) -> (Vec2, Vec2) {
  first = maze.rooms.first() else return (Vec2.zero(), Vec2.zero())
  var low = point_of(first.place), high = low
  for room in maze.rooms {
    (low, high) = (low.min(point_of(room.place)), high.max(point_of(room.place)))
  }

  (low, high)
}

pub fn Viewport.point_under(self, pixel: Vec2) -> Vec2 {
  (x, y) = @placement.point_under(pixel.x, pixel.y)
  vec2(F32(x), F32(y))
}

pub fn Viewport.camera(self) -> Camera2d {
  Camera2d { top_left: @point_under(Vec2.zero()), size: @size / F32(@placement.scale) }
}
