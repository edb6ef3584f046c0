// Draws the corridors as dark grooves between the doors.
import gpu
import graphics { RenderPass }
import shading { Quad, Rgba, Vec2, mix, smoothstep }
import ../floor { center }
import ../rules/maze { Maze }
import ../rules/room { most_rooms }
import ./brush { coverage, line_coverage, seen_facing }
import ./palette

const half_width: F32 = 0.05

pub data Groove { from: Vec2, to: Vec2, is_one_way: Bool }

pub fn grooves(maze: Maze) -> List<Groove> {
  // A room in a save can have thousands of exits, which is too many to look through for each.
  var ways = Set<Int>()
  for id, room in maze.rooms {
    for exit in room.exits { _ = ways.add(id * most_rooms + exit.to) }
  }

  var found = List<Groove>()
  for id, room in maze.rooms {
    for exit in room.exits {
      is_one_way = not ways.has(Int(exit.to) * most_rooms + id)
      if is_one_way or id < exit.to {
        found.push(Groove { from: center(maze, id), to: center(maze, exit.to), is_one_way })
      }
    }
  }

  found
}

pub fn draw(edit pass: RenderPass, all: gpu.Buffer<Groove>, pixel_size: F32) {
  pass.draw_quads(
    all,
    :alpha,
    groove => Quad.stroke(groove.from, groove.to, 0.1 + pixel_size),
    (pixel, groove) => groove.color_at(pixel.position_2d(), pixel_size),
  )
}

fn Groove.color_at(self, point: Vec2, pixel_size: F32) -> Rgba {
  at = seen_facing(point - @from.mix(@to, 0.5), (@to - @from).normalize_or_zero())

  // From far away, dark grooves would hide the quilt.
  closeness = smoothstep(0.04, 0.012, pixel_size)
  floor = line_coverage(at.y, half_width, pixel_size) * mix(0.4, 0.85, closeness)
  curb = line_coverage(at.y.abs() - half_width, 0.004, pixel_size) * 0.12
  arrow = if @is_one_way {
    line_coverage(at.x + at.y.abs() - 0.04, 0.018, pixel_size)
      * coverage(at.y.abs() - 0.09, pixel_size) * mix(0.3, 1, closeness)
  } else {
    0
  }

  palette.ink.mix(palette.brass, max(arrow, curb)).with_alpha(max(floor, arrow))
}
