// The colors of the cloth, and of the walkers.
import math { tau }
import shading { Rgb, fract, srgb }
import ../floor { angle_of, point_of }
import ../rules/room { Room }

pub const night = srgb(0x0d0b1a)
pub const ink = srgb(0x090714)
pub const linen = srgb(0xfff3dc)
pub const brass = srgb(0xe8c27a)

// A room that has no exits has no door, and so no color.
pub const plain_cloth = srgb(0x4a4660)

const wheel: List<Rgb> = [
  0xe9b44c, 0xd9622b, 0xa31f48, 0x5c2070, 0x232b85, 0x155c9c, 0x148f8a, 0x9cc5a1,
].map(hex => srgb(u32(hex)))

// A door's direction can be measured from the way out of the maze's center, which makes a
// symmetric maze look it, or from east.
pub table Coloring | label: Str {
  kaleidoscope     | "Color by in, out and round"
  compass          | "Color by the compass"
}

// The color of a room whose door points at this angle.
pub fn Coloring.cloth(self, room: Room, angle: F32) -> Rgb {
  turned = match self {
    :kaleidoscope => (angle - angle_of(point_of(room.place))) * F32(room.spin.sign)
    :compass => angle
  }

  blend_round(wheel, turned / tau)
}

// The colors of the rooms whose doors point some way.
pub data Meaning { key way: Text, colors: List<Rgb> }

// Round has two, and which of them is clockwise depends on the way that the room's door turns.
pub fn Coloring.meanings(self) -> List<Meaning> {
  match self {
    :kaleidoscope => [meaning("in", [0.5]), meaning("out", [0]), meaning("round", [0.25, 0.75])]
    :compass => [
      meaning("north", [0.75]),
      meaning("east", [0]),
      meaning("south", [0.25]),
      meaning("west", [0.5]),
    ]
  }
}

fn meaning(way: Str, turns: [F32]) -> Meaning {
  Meaning { way, colors: turns.map(part => blend_round(wheel, part)) }
}

const dyes: List<Rgb> = [
  0xffc247, 0x47dcff, 0xff5c9d, 0xa8ff60, 0xb98cff, 0xff8440, 0x4dffc3, 0x709cff,
].map(hex => srgb(u32(hex)))

// Each pour has its own color, so that crowds can be seen to mix, and to unmix.
pub fn dye(pour: Size) -> Rgb { dyes[pour % dyes.size] }

const spectrum: List<Rgb> =
  [0xffc93c, 0xff7f3f, 0xff4d7e, 0xc45cff, 0x5c8aff, 0x2fd6e8, 0x6fe87a].map(hex => srgb(u32(hex)))

pub fn rainbow(turns: F32) -> Rgb { blend_round(spectrum, turns) }

// The color that's this many turns round a ring of colors.
fn blend_round(colors: [Rgb], turns: F32) -> Rgb {
  along = fract(turns) * F32(colors.size)
  before = along.floor().to_int_clamped(0, colors.size - 1)
  after = if before + 1 == colors.size { 0 } else { before + 1 }
  colors[before].mix(colors[after], along - F32(before))
}
