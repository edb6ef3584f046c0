// Draws a lone walker as a comet, whose tail is its last few steps.
import gpu
import graphics { RenderPass }
import shading { Quad, Vec2, exp, smoothstep, step }
import ../floor { center }
import ../rules/state { State }
import ./bends { Bend }
import ./palette

const tail_steps = 24

fn position_before(state: State, steps_ago: Size) -> Vec2 {
  center(state.maze, state.walkers_before(steps_ago)[0])
}

// The oldest bend comes first.
fn trail(state: State) -> List<Bend> {
  List.filled_by(tail_steps, k => {
    age = tail_steps - 1 - k
    span = (F32(k) / F32(tail_steps), F32(k + 1) / F32(tail_steps))
    Bend(
      position_before(state, age + 2),
      position_before(state, age + 1),
      position_before(state, age),
      span,
    )
  })
}

pub fn draw(edit pass: RenderPass, state: State, progress: F32, pixel_size: F32) {
  path = trail(state)
  front = 1 - (1 - progress) / F32(tail_steps)
  bends.draw_band(edit pass, gpu.Buffer.of(path), 0.05 + pixel_size, thread => {
    freshness = smoothstep(front - 0.95, front, thread.along) * step(thread.along, front)
    palette.linen.with_alpha(freshness * freshness * smoothstep(1, 0.3, thread.across.abs()))
  })

  draw_head(edit pass, path[tail_steps - 1].at(progress), 0.09 + 3 * pixel_size)
}

fn draw_head(edit pass: RenderPass, at: Vec2, radius: F32) {
  pass.draw_quads(
    gpu.Buffer.of([at]),
    :add,
    head => Quad.square(head, radius * 6),
    (pixel, head) => {
      away = (pixel.position_2d() - head).length() / radius
      (
        palette.linen * smoothstep(1.1, 0.9, away) * 2 + palette.brass * exp(-away) * 1.5
      ).with_alpha(smoothstep(6, 3, away))
    },
  )
}
