// Draws the revolving doors. Each has a brass wing for every exit, and a pale pointer.
import gpu
import graphics { RenderPass }
import math { tau }
import shading { Quad, Rgba, Vec2, direction, fract, mix, smoothstep }
import ../floor { angle_of }
import ./brush { coverage, line_coverage, seen_facing }
import ./dials { Face }
import ./palette
import ./patches { Patch }

const radius: F32 = 0.15

pub fn draw(
  edit pass: RenderPass,
  patches: gpu.Buffer<Patch>,
  faces: gpu.Buffer<Face>,
  pixel_size: F32,
) {
  pass.draw_quads(
    patches,
    :alpha,
    patch => Quad.square(patch.center, radius * 1.2 + pixel_size),
    (pixel, patch) => door_color(patch, faces.items()[patch.room], pixel.position_2d(), pixel_size),
  )
}

fn door_color(patch: Patch, face: Face, point: Vec2, pixel_size: F32) -> Rgba {
  at = seen_facing(point - patch.center, direction(face.angle))
  wing_count = max(patch.exit_count, 1)
  from_wing = (fract(angle_of(at + 1e-6) / tau * wing_count) - 0.5) * tau / wing_count * at.length()
  wings = line_coverage(from_wing, 0.006, pixel_size)
  rim = line_coverage(at.length() - radius, 0.008, pixel_size)
  pointer =
    coverage(max(at.y.abs() - (radius - at.x) * 0.26, min(-at.x, at.length() - 0.04)), pixel_size)

  shine = mix(0.25, 1, face.light)
  color = palette.ink
    .mix(palette.brass * shine * 0.7, max(wings, rim))
    .mix(palette.linen * shine, pointer)

  // Walkers show dimly between the wings. A door that's only a few pixels wide is left out.
  opacity = mix(0.97, 1, max(pointer, max(wings, rim))) * smoothstep(0.032, 0.02, pixel_size)
  disk = coverage(at.length() - radius - 0.012, pixel_size)
  color.with_alpha(if patch.exit_count > 0 { disk * opacity } else { 0 })
}
