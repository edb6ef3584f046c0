// How each door looks as it moves. A busy door turns thousands of notches in a second, which would
// only be a flicker. So a dial swings smoothly to where its door was, and then looks again.
import math { tau }
import shading { Rgb, mix, modulo, smoothstep }
import ../floor { door_angle, point_of }
import ../rules/maze { Maze }
import ../rules/room { Room }
import ./palette { Coloring }

// `light` is 0 until a walker has been through the door, and then 1.
pub data Face { angle: F32, color: Rgb, light: F32, wings: F32 }

// `progress` runs from 0 to 1 in each swing. `passed` is how many had used the door when it began.
pub type Dial { from: Face, to: Face, progress: F32 = 1, passed: Int }

pub fn Dial.new(maze: Maze, room: Room, coloring: Coloring) -> Dial {
  face = face_of(maze, room, coloring)
  Dial { from: face, to: face, passed: passed(room) }
}

fn passed(room: Room) -> Int { room.exits.sum(exit => exit.sent) }

fn face_of(maze: Maze, room: Room, coloring: Coloring) -> Face {
  angle = door_angle(maze, room)
    else return Face { angle: 0, color: palette.plain_cloth, light: 0, wings: 0 }
  Face {
    angle,
    color: coloring.cloth(point_of(room.place), angle),
    light: if passed(room) > 0 { 1 } else { 0 },
    wings: F32(room.exits.size),
  }
}

// `swing` is the part of a swing that one frame takes.
pub fn Dial.follow(edit self, maze: Maze, room: Room, coloring: Coloring, swing: F32) {
  if @progress == 1 and passed(room) != @passed {
    target = face_of(maze, room, coloring)
    from = Face { ..@to, angle: modulo(@to.angle, tau) }
    turn = turn_between(from.angle, target.angle, passed(room) - @passed)
    self = Dial {
      from,
      to: Face { ..target, angle: from.angle + turn },
      progress: 0,
      passed: passed(room),
    }
  }

  @progress = min(@progress + swing, 1)
}

// Doors turn clockwise, unless time is running backward. One that ends where it began has been all
// the way round.
fn turn_between(from: F32, to: F32, notches: Int) -> F32 {
  slack: F32 = 0.01
  if notches > 0 {
    modulo(to - from - slack, tau) + slack
  } else {
    -modulo(from - to - slack, tau) - slack
  }
}

pub fn Dial.face(self) -> Face {
  eased = smoothstep(0, 1, @progress)
  Face {
    angle: mix(@from.angle, @to.angle, eased),
    color: @from.color.mix(@to.color, eased),
    light: mix(@from.light, @to.light, eased),
    wings: @to.wings,
  }
}
