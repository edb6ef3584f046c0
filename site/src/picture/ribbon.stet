// Draws a tour as a satin ribbon, which goes once through the rainbow on its way round.
import gpu
import graphics { RenderPass }
import shading { Rgba, mix, smoothstep, transparent }
import ../floor { center }
import ../rules/maze { Maze }
import ../rules/tour { Passage }
import ./bends { Bend, Thread }
import ./brush { coverage }
import ./palette

const half_width: F32 = 0.095
const shadow_width: F32 = 0.06
const seconds_to_unroll: F32 = 3

// `unrolled` is the part of the ribbon that's been laid so far.
pub type Ribbon { bends: gpu.Buffer<Bend>, pub readonly unrolled: F32 = 0 }

pub fn Ribbon.new(maze: Maze, length: Size) -> Ribbon {
  Ribbon { bends: gpu.Buffer.of(tour_bends(maze, length)) }
}

// With one-way corridors, a tour may take the same bend thousands of times. It's drawn only once.
fn tour_bends(maze: Maze, length: Size) -> List<Bend> {
  passages = tour.passages(maze, length)
  List.filled_by(passages.size, k => {
    Passage { from, through, to } = passages[k]
    span = (F32(k) / F32(passages.size), F32(k + 1) / F32(passages.size))
    Bend(center(maze, from), center(maze, through), center(maze, to), span)
  })
}

pub fn Ribbon.unroll(edit self, seconds: F32) {
  @unrolled = min(@unrolled + seconds / seconds_to_unroll, 1)
}

pub fn Ribbon.draw(self, edit pass: RenderPass, pixel_size: F32) {
  (reach, unrolled) = (half_width + shadow_width, @unrolled)
  bends.draw_band(edit pass, @bends, reach, thread => {
    if thread.along > unrolled {
      transparent
    } else {
      satin(thread, (thread.across * reach).abs(), pixel_size)
    }
  })
}

// The shadow at its edges shows which part lies on top where the ribbon crosses itself.
fn satin(thread: Thread, from_middle: F32, pixel_size: F32) -> Rgba {
  sheen = smoothstep(half_width, 0, from_middle)
  color = palette.rainbow(thread.along) * mix(0.7, 1, sheen) + sheen * sheen * 0.1
  cloth = coverage(from_middle - half_width, pixel_size)
  shadow = smoothstep(half_width + shadow_width, half_width, from_middle) * 0.85
  palette.ink.mix(color, cloth).with_alpha(max(cloth, shadow))
}
