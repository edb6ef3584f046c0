// The smooth path that a lone walker's route is drawn along.
import gpu
import graphics { RenderPass }
import shading { Rgba, Vec2, mix }

// The path keeps this far to the right, so that the two ways along a corridor lie side by side.
const lane_offset: F32 = 0.19
const segments = 14

// A cubic curve through one room, from the middle of a corridor to the middle of the next. It's
// part of a longer path, which runs from 0 to 1, and `span` says which part.
pub data Bend { points: [Vec2; 4], flare: Vec2, span: (F32, F32) }

pub fn Bend.new(from: Vec2, through: Vec2, to: Vec2, span: (F32, F32)) -> Bend {
  (inward, outward) = ((through - from).normalize_or_zero(), (to - through).normalize_or_zero())
  start = from.mix(through, 0.5) + inward.perpendicular() * lane_offset
  end = through.mix(to, 0.5) + outward.perpendicular() * lane_offset

  // A path that turns back flares out, and loops right round the door.
  pull = if from == to { (through - from).length() * 0.95 } else { (end - start).length() * 0.39 }
  flare = if from == to { inward.perpendicular() * 0.5 } else { Vec2.zero() }
  Bend { points: [start, start + inward * pull, end - outward * pull, end], flare, span }
}

pub fn Bend.at(self, t: F32) -> Vec2 {
  (a, b, c) =
    (@points[0].mix(@points[1], t), @points[1].mix(@points[2], t), @points[2].mix(@points[3], t))
  a.mix(b, t).mix(b.mix(c, t), t) + @flare * ((0.5 - t) * (4 * t * (1 - t)).powi(2))
}

// A point on a band. `across` runs from -1 to 1, and `along` is how far it is along the whole path.
pub data Thread { across: F32, along: F32 }

pub fn draw_band(
  edit pass: RenderPass,
  bends: gpu.Buffer<Bend>,
  half_width: F32,
  color: pure fn(Thread) -> Rgba,
) {
  camera = pass.camera
  pass.draw(
    :triangle_strip,
    2 * (segments + 1),
    bends.size,
    :alpha,
    (number, instance) => {
      bend = bends.items()[instance]
      (t, across) = (F32(number >> 1) / F32(segments), F32(number & 1) * 2 - 1)
      side = (bend.at(t + 0.02) - bend.at(t - 0.02)).normalize_or_zero().perpendicular()
      corner = bend.at(t) + side * (across * half_width)
      (camera.project(corner), Thread { across, along: mix(bend.span.0, bend.span.1, t) })
    },
    (_, thread, _) => color(thread),
  )
}
