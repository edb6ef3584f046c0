// Draws a state, and keeps on the GPU whatever lasts from one frame to the next.
import browser
import gpu
import graphics { Frame }
import shading { Camera2d }
import ../rules/state { State }
import ./corridors { Groove }
import ./crowd { Crowd }
import ./dials { Dial }
import ./doors
import ./palette { Coloring }
import ./patches { Patch }
import ./quilt

pub type Picture {
  coloring: Coloring,
  dials: List<Dial>,
  patches: gpu.Buffer<Patch>,
  grooves: gpu.Buffer<Groove>,
  crowd: Crowd,
}

// A picture follows steps, but has to be made again after an edit.
pub fn Picture.new(state: State, coloring: Coloring) -> Picture {
  maze = state.maze
  Picture {
    coloring,
    dials: maze.rooms.map(room => Dial(maze, room, coloring)),
    patches: gpu.Buffer.of(patches.cut(maze)),
    grooves: gpu.Buffer.of(corridors.grooves(maze)),
    crowd: Crowd(state),
  }
}

// `swing` is the part of a door's swing that this frame takes.
pub fn Picture.follow(edit self, state: State, swing: F32) {
  @crowd.follow(state)
  for id, edit dial in @dials {
    dial.follow(state.maze, state.maze.rooms[id], @coloring, swing)
  }
}

pub fn Picture.draw(self, canvas: HTMLCanvasElement, camera: Camera2d, progress: F32) {
  var frame = Frame.new(canvas)
  pixel_size = camera.size.y / F32(frame.height)
  faces = gpu.Buffer.of(@dials.map(dial => dial.face()))
  sparks = @crowd.expose(edit frame, camera, progress)
  frame.render_to_screen(palette.night, (edit pass) => {
    pass.camera = camera
    quilt.draw(edit pass, @patches, faces, pixel_size)
    corridors.draw(edit pass, @grooves, pixel_size)
    crowd.draw(edit pass, sparks, pixel_size)
    doors.draw(edit pass, @patches, faces, pixel_size)
  })
}
