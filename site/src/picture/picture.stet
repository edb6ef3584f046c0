// Draws a state, and keeps on the GPU whatever lasts from one frame to the next.
import browser
import gpu
import graphics { Frame }
import shading { Camera2d, mix, smoothstep }
import ../rules/state { State }
import ./comet
import ./corridors { Groove }
import ./crowd { Crowd }
import ./dials { Dial }
import ./doors
import ./guides { Ring }
import ./palette { Coloring }
import ./patches { Patch }
import ./quilt
import ./ribbon { Ribbon }
import ./style { Emphasis }

pub type Picture {
  coloring: Coloring,
  dials: List<Dial>,
  patches: gpu.Buffer<Patch>,
  grooves: gpu.Buffer<Groove>,
  crowd: Crowd?,
  ribbon: Ribbon?,
}

// A picture follows steps, but has to be made again after an edit. If the state has just come from
// a save, any ribbon is there from the start.
pub fn Picture.new(state: State, coloring: Coloring, is_from_save: Bool = false) -> Picture {
  claim if result.ribbon is some(laid) { identical(laid.survey.maze, state.maze) }

  maze = state.maze
  Picture {
    coloring,
    dials: maze.rooms.map(room => Dial(maze, room, coloring)),
    patches: gpu.Buffer.of(patches.cut(maze)),
    grooves: gpu.Buffer.of(corridors.grooves(maze)),
    crowd: if maze.walkers.size > 1 { Crowd(state) } else { none },
    ribbon: if is_from_save and state.tour_length() is some(length) {
      Ribbon(maze, length, is_laid: true)
    } else {
      none
    },
  }
}

// `seconds` is the time since the last frame.
pub fn Picture.follow(edit self, state: State, seconds: F32, seconds_per_swing: F32) {
  if edit @crowd is some(walkers) { walkers.follow(state) }
  for id, edit dial in @dials {
    dial.follow(state.maze, state.maze.rooms[id], @coloring, seconds / seconds_per_swing)
  }

  @follow_tour(state, seconds)
}

fn Picture.follow_tour(edit self, state: State, seconds: F32) {
  // There's a ribbon just when there's a tour, and a new one is of the tour that's in view.
  claim (@ribbon is none) == (state.tour_length() is none)
  claim if old @ribbon is none and @ribbon is some(laid) { identical(laid.survey.maze, state.maze) }

  length = state.tour_length() else {
    @ribbon = none
    return
  }

  if @ribbon is none { @ribbon = Ribbon(state.maze, length) }
  if edit @ribbon is some(laid) { laid.follow(state.maze, seconds) }
}

// `progress` is how much of the state's latest step to show.
pub data Shot { camera: Camera2d, progress: F32, emphasis: Emphasis, cursor: Ring? }

pub fn Picture.draw(self, canvas: HTMLCanvasElement, state: State, shot: Shot) {
  var frame = Frame.new(canvas)
  pixel_size = shot.camera.size.y / F32(frame.height)
  faces = gpu.Buffer.of(@dials.map(dial => dial.face()))
  sparks = if @crowd is some(walkers) and shot.emphasis != :quilt {
    some(walkers.expose(edit frame, shot.camera, shot.progress))
  } else {
    none
  }

  // The quilt dims to set off a ribbon.
  unrolled = if shot.emphasis == :quilt { 0 } else { @ribbon?.unrolled else 0 }
  brightness = mix(shot.emphasis.cloth_brightness, 0.14, smoothstep(0, 0.3, unrolled))
  frame.render_to_screen(palette.night, (edit pass) => {
    pass.camera = shot.camera
    guides.draw_floor(edit pass, pixel_size)
    quilt.draw(edit pass, @patches, faces, brightness, pixel_size)
    corridors.draw(edit pass, @grooves, pixel_size)
    if sparks is some(exposure) { crowd.draw(edit pass, exposure, pixel_size) }
    doors.draw(edit pass, @patches, faces, pixel_size)
    if @ribbon is some(laid) and unrolled > 0 { laid.draw(edit pass, pixel_size) }
    if state.maze.walkers.size == 1 { comet.draw(edit pass, state, shot.progress, pixel_size) }
    if shot.cursor is some(ring) { guides.draw_ring(edit pass, ring, pixel_size) }
  })
}
