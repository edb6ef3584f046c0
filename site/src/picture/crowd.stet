// Draws every walker as a spark.
//
// In a step, the walkers go through their doors one after another, and each pour is shown doing
// that. A walker takes a whole step to reach its next door. So at any instant, those at the front
// of a pour are on their latest leg, and the rest are still finishing the one before.
import gpu
import graphics { Frame, RenderPass, Sampler, Texture }
import math { pi, tau }
import shading {
  Camera2d, Rgba, Vec2, Vec4, direction, exp, log2, mix, random, sin, smoothstep, sqrt, transparent,
  vec2,
}
import ../floor { center }
import ../rules/maze { Maze }
import ../rules/room { Room, RoomId }
import ../rules/state { State }
import ./palette

// The walkers at a door take up an area that's in proportion to their number.
data Huddle { center: Vec2, radius: F32 }

// Which room each walker is in after some step, and each room's huddle.
type Stop { rooms: gpu.Buffer<u32>, huddles: gpu.Buffer<Huddle> }

fn Stop.new(maze: Maze, walkers: [RoomId]) -> Stop {
  var counts = List.filled(maze.rooms.size, u32(0))
  for at in walkers { counts[at] += 1 }
  huddles = List.filled_by(counts.size, id => Huddle {
    center: center(maze, id),
    radius: huddle_radius(maze.rooms[id], F32(counts[id])),
  })

  Stop { rooms: gpu.Buffer.of(walkers.map(at => u32(at))), huddles: gpu.Buffer.of(huddles) }
}

// Those in a dead end have time to spread out.
fn huddle_radius(room: Room, count: F32) -> F32 {
  min(if room.exits.is_empty() { 0.06 + sqrt(count) * 0.0035 } else { sqrt(count) * 0.0024 }, 0.55)
}

fn Stop.huddle_of(self, walker: Size) -> Huddle { @huddles.items()[@rooms.items()[walker]] }

pub type Crowd {
  earlier: Stop,
  last: Stop,
  next: Stop,
  tickets: gpu.Buffer<u32>,
  steps: Size,
  spark_radius: F32,
}

pub fn Crowd.new(state: State) -> Crowd {
  tickets = tickets_for(state.pours)

  // The fewer walkers there are to a room, the larger each is drawn.
  density = F32(tickets.size) / F32(max(state.maze.rooms.size, 1))
  Crowd {
    earlier: stop_before(state, 2),
    last: stop_before(state, 1),
    next: stop_before(state, 0),
    tickets: gpu.Buffer.of(tickets),
    steps: state.steps,
    spark_radius: 0.007 + 0.07 / sqrt(density + 1),
  }
}

// A walker's ticket is a packed color, whose alpha is how far back it is in its pour.
fn tickets_for(pours: [Int]) -> List<u32> {
  var tickets = List<u32>()
  for pour, count in pours {
    start = tickets.size

    // A small pour has nobody in most of its 255 parts, and there may be 200,000 such pours.
    while tickets.size < start + count {
      part = (tickets.size - start) * 255 / count
      ticket = palette.dye(pour).with_alpha(F32(part) / 255).to_bytes()
      tickets.grow_by(start + (count * (part + 1)).ceil_div(255) - tickets.size, ticket)
    }
  }

  tickets
}

fn Crowd.ticket(self, walker: Size) -> Rgba { Rgba.from_bytes(@tickets.items()[walker]) }

fn stop_before(state: State, steps_ago: Size) -> Stop {
  Stop(state.maze, state.walkers_before(steps_ago))
}

// Catches up with steps in either direction, but not with edits.
pub fn Crowd.follow(edit self, state: State) {
  if state.steps == @steps + 1 {
    swap(edit @earlier, edit @last)
    @last = replace(edit @next, stop_before(state, 0))
    @steps = state.steps
  } else if state.steps != @steps {
    self = Crowd(state)
  }
}

// Walkers keep to the right, and bulge out of a corridor that's busy.
fn Crowd.position(self, walker: Size, progress: F32) -> Vec2 {
  since_door = progress - @ticket(walker).a
  last = @last.huddle_of(walker)
  (from, to, along) = if since_door >= 0 {
    (last, @next.huddle_of(walker), since_door)
  } else {
    (@earlier.huddle_of(walker), last, since_door + 1)
  }

  seat = direction(random(3 *% walker) * tau) * sqrt(random(3 *% walker +% 1))
  right = (to.center - from.center).normalize_or_zero().perpendicular()
  bulge = sin(along * pi) * (0.025 + from.radius * 0.6 * random(3 *% walker +% 2))
  from.center.mix(to.center, along) + seat * mix(from.radius, to.radius, along) + right * bulge
}

data Corner { offset: Vec2, light: Rgba }

// Each spark is cut from one triangle. One that's smaller than a pixel is drawn larger and fainter.
fn Crowd.corner(
  self,
  number: Size,
  progress: F32,
  camera: Camera2d,
  pixel_size: F32,
) -> (Vec4, Corner) {
  walker = Int(u32.wrap(number) / 3)
  offset = direction(F32(u32.wrap(number) % 3) * tau / 3) * 2
  radius = max(@spark_radius, pixel_size)
  light = @ticket(walker).rgb().opaque() * (@spark_radius / radius).pow(1.5)
  (camera.project(@position(walker, progress) + offset * radius), Corner { offset, light })
}

// Adds up the sparks. A pixel's alpha is how many cover it, and its color is the sum of theirs.
pub fn Crowd.expose(self, edit frame: Frame, camera: Camera2d, progress: F32) -> Texture {
  pixel_size = camera.size.y / F32(frame.height)
  frame.render_to_texture(
    frame.width,
    frame.height,
    transparent,
    sampler: Sampler { repeats: false },
    (edit pass) => {
      pass.draw(
        :triangles,
        3 * @tickets.size,
        1,
        :sum,
        (number, _) => @corner(number, progress, camera, pixel_size),
        (_, corner, _) => corner.light * smoothstep(1, 0.4, corner.offset.length()),
      )
    },
  )
}

// Lays the sparks over the quilt, which is shaded round them so that they stand out. They keep
// their average color until they're thick enough to glow white.
pub fn draw(edit pass: RenderPass, exposure: Texture, pixel_size: F32) {
  pass.fill_with_alpha(:premultiplied, pixel => {
    sum = exposure.sample(pixel.uv)
    haze = blurred(exposure, pixel.uv, 0.2 / pixel_size)
    cover = 1 - exp(sum.a * -1.6 - haze.a * 3.5)
    glow = haze.rgb() * haze.rgb() / (haze.a + 0.6) * 0.35
    light = (sum.rgb() * 2.2 + sum.a * 0.05) / sqrt(1 + sum.a) + glow
    light.map(amount => 1 - exp(-amount)).with_alpha(cover)
  })
}

fn blurred(texture: Texture, uv: Vec2, pixels: F32) -> Rgba {
  reach = vec2(pixels / F32(texture.width), pixels / F32(texture.height))
  var sum = transparent
  for k in 0..7 {
    sum += texture.sample(uv + direction(F32(k) * tau / 7) * reach, mip_level: log2(max(pixels, 1)))
  }

  sum / 7
}
