// How each door looks as it moves. A busy door turns thousands of notches in a second, which would
// only be a flicker. So a dial swings smoothly to where its door was, and then looks again.
import math { tau }
import shading { Rgb, mix, modulo, smoothstep }
import ../floor { door_angle }
import ../rules/maze { Maze }
import ../rules/room { Room }
import ./palette { Coloring }

// A dial rests after each swing until its progress comes to this, so that the quilt can be seen.
const rested: F32 = 1.5

// `light` is 0 until a walker has been through the door, and then 1.
data Look { angle: F32, color: Rgb, light: F32 }

// `progress` runs from 0 to 1 in each swing. `passed` is how many had used the door when it began.
pub type Dial { from: Look, to: Look, progress: F32 = rested, passed: Int }

// What the shaders need of a dial. In a swing, `color` is wiped over `old_color` like the hand of a
// clock. `wiped` is how far it has got, which is negative if it goes counterclockwise.
pub data Face { angle: F32, color: Rgb, old_color: Rgb, wiped: F32, light: F32 }

pub fn Dial.new(maze: Maze, room: Room, coloring: Coloring) -> Dial {
  look = look_of(maze, room, coloring)
  Dial { from: look, to: look, passed: passed(room) }
}

fn passed(room: Room) -> Int { room.exits.sum(exit => exit.sent) }

fn look_of(maze: Maze, room: Room, coloring: Coloring) -> Look {
  angle = door_angle(maze, room) else return Look { angle: 0, color: palette.plain_cloth, light: 0 }
  Look { angle, color: coloring.cloth(room, angle), light: if passed(room) > 0 { 1 } else { 0 } }
}

// `swing` is the part of a swing that one frame takes.
pub fn Dial.follow(edit self, maze: Maze, room: Room, coloring: Coloring, swing: F32) {
  if @progress == rested and passed(room) != @passed {
    target = look_of(maze, room, coloring)
    from = Look { ..@to, angle: modulo(@to.angle, tau) }
    turn = turn_between(from.angle, target.angle, (passed(room) - @passed) * room.spin.sign)
    self = Dial {
      from,
      to: Look { ..target, angle: from.angle + turn },
      progress: 0,
      passed: passed(room),
    }
  }

  @progress = min(@progress + swing, rested)
}

// `notches` is negative for a counterclockwise turn. A door that ends where it began has been all
// the way round.
fn turn_between(from: F32, to: F32, notches: Int) -> F32 {
  slack: F32 = 0.01
  if notches > 0 {
    modulo(to - from - slack, tau) + slack
  } else {
    -modulo(from - to - slack, tau) - slack
  }
}

pub fn Dial.face(self) -> Face {
  eased = smoothstep(0, 1, @progress)
  Face {
    angle: mix(@from.angle, @to.angle, eased),
    color: @to.color,
    old_color: @from.color,
    wiped: if @to.angle < @from.angle { -eased } else { eased },
    light: mix(@from.light, @to.light, eased),
  }
}
