// Marks that help a person to draw: dots on the floor, and a ring round what a tool would touch.
import gpu
import graphics { RenderPass }
import shading { Quad, Vec2, round, smoothstep }
import ./brush { coverage, line_coverage }
import ./palette

pub data Ring { center: Vec2, radius: F32 }

pub fn draw_floor(edit pass: RenderPass, pixel_size: F32) {
  pass.fill(pixel => {
    point = pixel.position_2d()
    dot = coverage((point - point.map(round)).length() - 0.02, pixel_size)
    palette.night.mix(palette.plain_cloth, dot * smoothstep(0.04, 0.01, pixel_size))
  })
}

pub fn draw_ring(edit pass: RenderPass, ring: Ring, pixel_size: F32) {
  pass.draw_quads(
    gpu.Buffer.of([ring]),
    :alpha,
    it => Quad.square(it.center, it.radius + 4 * pixel_size),
    (pixel, it) => {
      away = (pixel.position_2d() - it.center).length() - it.radius
      color = palette.ink.mix(palette.linen, line_coverage(away, 1.2 * pixel_size, pixel_size))
      color.with_alpha(line_coverage(away, 2.5 * pixel_size, pixel_size))
    },
  )
}
