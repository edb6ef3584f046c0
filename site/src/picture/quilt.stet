// Draws each room as a padded patch of cloth, with a pale wedge that points the way its door does.
import gpu
import graphics { RenderPass }
import math { tau }
import shading { Quad, Rgb, Rgba, Vec2, direction, fract, mix, sign, sin, smoothstep }
import ../floor { angle_of }
import ./brush { coverage, line_coverage, seen_facing }
import ./dials { Face }
import ./palette
import ./patches { Patch, Seam }

pub fn draw(
  edit pass: RenderPass,
  pieces: gpu.Buffer<Patch>,
  faces: gpu.Buffer<Face>,
  brightness: F32,
  pixel_size: F32,
) {
  pass.draw_quads(
    pieces,
    :alpha,
    patch => Quad.square(patch.center, patches.reach),
    (pixel, patch) => {
      color = try patch_color(patch, faces.items()[patch.room], pixel.position_2d(), pixel_size)
      (color.rgb() * brightness).with_alpha(color.a)
    },
  )
}

fn patch_color(patch: Patch, face: Face, point: Vec2, pixel_size: F32) -> Rgba? {
  seam = patch.nearest_seam(point)
  if seam.depth < -pixel_size { return none }

  ahead = seen_facing(point - patch.center, direction(face.angle))
  wedge = coverage((ahead.y.abs() - ahead.x) * 0.7, pixel_size) * min(patch.exit_count, 1)
  dyed = face.old_color.mix(face.color, wipe(face.wiped, ahead))
  cloth = (dyed * 0.72).mix(dyed * 1.1 + 0.012, wedge)
  padding = mix(0.7, 1, smoothstep(0, 0.16, seam.depth))
  sewn = with_stitches(cloth * padding * weave(point, pixel_size), seam, pixel_size)
  (sewn * mix(0.34, 1, face.light)).with_alpha(coverage(0.008 - seam.depth, pixel_size))
}

// 1 where the new color has been laid. That's behind the door's pointer as it turns.
fn wipe(wiped: F32, ahead: Vec2) -> F32 {
  behind = fract(-angle_of(ahead + 1e-6) * sign(wiped) / tau)
  smoothstep(0, 0.06, wiped.abs() * 1.06 - behind)
}

// Fine detail fades out before it's small enough to shimmer.
fn weave(point: Vec2, pixel_size: F32) -> F32 {
  1 + sin(point.x * 150) * sin(point.y * 150) * 0.1 * smoothstep(0.014, 0.007, pixel_size)
}

fn with_stitches(cloth: Rgb, seam: Seam, pixel_size: F32) -> Rgb {
  dash = smoothstep(-0.5, 0.1, sin(seam.along * 70))
  thread = line_coverage(seam.depth - 0.055, 0.005, pixel_size) * dash
  cloth.mix(palette.linen, thread * 0.35 * smoothstep(0.035, 0.018, pixel_size))
}
