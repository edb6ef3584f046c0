// Draws a tour as a satin ribbon, which goes once through the rainbow on its way round.
import gpu
import graphics { RenderPass }
import shading { Rgba, mix, smoothstep, transparent }
import ../floor { center }
import ../rules/maze { Maze }
import ../rules/tour { Passage, Survey }
import ./bends { Bend, Thread }
import ./brush { coverage }
import ./palette

const half_width: F32 = 0.095
const shadow_width: F32 = 0.06
const seconds_to_unroll: F32 = 3

// A tour that's longer than this is followed over several frames.
const steps_per_frame = 100_000

// There are no `bends` until the survey has been right round. `unrolled` is the part of the ribbon
// that's been laid so far.
pub type Ribbon {
  pub readonly survey: Survey,
  length: Size,
  bends: gpu.Buffer<Bend>? = none,
  pub readonly unrolled: F32,
}
  claim tour.repeats_after(@survey.maze, @length) and @survey.steps <= @length
  claim (@bends is not none) == (@survey.steps == @length)
  // Whatever is drawn has a bend for each passage of the whole tour.
  claim if @bends is some(path) { @survey.is_complete() and path.size == @survey.passages.size }

// `length` is the tour's.
pub fn Ribbon.new(maze: Maze, length: Size, is_laid: Bool = false) -> Ribbon {
  proved require tour.repeats_after(maze, length)
  claim identical(result.survey.maze, maze)

  Ribbon { survey: Survey(maze), length, unrolled: if is_laid { 1 } else { 0 } }
}

// `seconds` is the time since the last frame.
pub fn Ribbon.follow(edit self, maze: Maze, seconds: F32) {
  claim identical(@survey.maze, old @survey.maze) and @length == old @length
  claim @bends is not none or @survey.steps > old @survey.steps

  if @bends is not none {
    @unrolled = min(@unrolled + seconds / seconds_to_unroll, 1)
  } else if go_round(edit @survey, @length) {
    proof tour.once_round_is_enough(@survey)
    @bends = gpu.Buffer.of(bends_along(maze, @survey.passages))
  }
}

// Does a frame's work, and returns whether the survey has been round.
fn go_round(edit survey: Survey, length: Size) -> Bool {
  for _ in 0..min(length - survey.steps, steps_per_frame) { survey.step() }
  survey.steps == length
}

// With one-way corridors, a tour may take the same bend thousands of times. It's drawn only once.
fn bends_along(maze: Maze, passages: [Passage]) -> List<Bend> {
  List.filled_by(passages.size, k => {
    Passage { from, through, to } = passages[k]
    span = (F32(k) / F32(passages.size), F32(k + 1) / F32(passages.size))
    Bend(center(maze, from), center(maze, through), center(maze, to), span)
  })
}

pub fn Ribbon.draw(self, edit pass: RenderPass, pixel_size: F32) {
  path = @bends else return
  (reach, unrolled) = (half_width + shadow_width, @unrolled)
  bends.draw_band(edit pass, path, reach, thread => {
    if thread.along > unrolled {
      transparent
    } else {
      satin(thread, (thread.across * reach).abs(), pixel_size)
    }
  })
}

// The shadow at its edges shows which part lies on top where the ribbon crosses itself.
fn satin(thread: Thread, from_middle: F32, pixel_size: F32) -> Rgba {
  sheen = smoothstep(half_width, 0, from_middle)
  color = palette.rainbow(thread.along) * mix(0.7, 1, sheen) + sheen * sheen * 0.1
  cloth = coverage(from_middle - half_width, pixel_size)
  shadow = smoothstep(half_width + shadow_width, half_width, from_middle) * 0.85
  palette.ink.mix(color, cloth).with_alpha(max(cloth, shadow))
}
