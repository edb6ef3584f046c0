// All that goes on behind the page. It takes a person's requests, and reports what to tell them.
import shading { Vec2, mix, smoothstep }
import extra/gestures
import ./player { Motion, Player }
import ./scenes/scene { Scene }
import ./speed { Gear }
import ./viewport { Viewport }

// A scene that opens close up pulls back over this many steps.
const opening_steps: F32 = 36

pub type Request =
  | open(Scene)
  | play
  | pause
  | rewind
  | step_forward
  | step_back
  | jump(Size)
  | shift(Gear)
  | pan(gestures.Motion)
  | show_all

pub type World {
  pub readonly player: Player,
  pub readonly viewport: Viewport = Viewport(),
  pub readonly scene: Scene,
  pub readonly gear: Gear,
  opening_zoom: F32,
  changes: Int = 0,
}

pub fn World.new(scene: Scene) -> World {
  World { player: Player(scene.start()), scene, gear: scene.gear, opening_zoom: scene.zoom }
}

// This differs whenever anything but steps has changed the maze.
pub fn World.revision(self) -> (Int, Int) { (@changes, @player.state().edits) }

pub fn World.obey(edit self, request: Request) {
  match request {
    :open(scene) => self = World { ..World(scene), changes: @changes + 1 }
    :play => @player.play()
    :pause => @player.pause()
    :rewind => @player.rewind()
    :step_forward => @player.step_forward()
    :step_back => @player.step_back()
    :jump(time) => @player.jump(time)
    :shift(gear) => @gear = gear
    :pan(motion) => @viewport.follow(motion)
    :show_all => {
      @opening_zoom = 1
      @viewport.resume_framing()
    }
  }
}

// The page calls this for each frame, with the canvas's size.
pub fn World.run(edit self, seconds: F64, size: Vec2) {
  @gear = min(@gear, speed.top_gear(@player.state().maze.walkers.size))
  @player.run(seconds * speed.rate(@gear))

  opened = smoothstep(0, opening_steps, F32(@player.state().steps) + F32(@player.progress))
  @viewport.resize(size)
  @viewport.frame(@player.state().maze, 1 / mix(1 / @opening_zoom, 1, opened))
}

pub data Report {
  scene: Scene = :rose,
  motion: Motion = :paused,
  gear: Gear = 2,
  time: Size = 0,
  end: Size = 0,
  steps: Size = 0,
  rooms: Size = 0,
  walkers: Size = 0,
}

pub fn World.report(self) -> Report {
  state = @player.state()
  Report {
    scene: @scene,
    motion: @player.motion,
    gear: @gear,
    time: if @player.motion is :jumping(to) { to } else { @player.timeline.time },
    end: @player.timeline.end,
    steps: state.steps,
    rooms: state.maze.rooms.size,
    walkers: state.maze.walkers.size,
  }
}
