// Small helpers for shaders.
import shading { Vec2, saturate }

// How much of a pixel is inside a shape, given its distance outside the edge and the pixel's size.
pub fn coverage(distance: F32, pixel_size: F32) -> F32 { saturate(0.5 - distance / pixel_size) }

// The same for a line, which gets fainter once it's thinner than a pixel.
pub fn line_coverage(distance: F32, half_width: F32, pixel_size: F32) -> F32 {
  coverage(distance.abs() - half_width, pixel_size)
    - coverage(distance.abs() + half_width, pixel_size)
}

// A point as it's seen by someone who faces this way: x is ahead, and y is to the right.
pub fn seen_facing(point: Vec2, facing: Vec2) -> Vec2 {
  Vec2 { x: point.dot(facing), y: facing.cross(point) }
}
