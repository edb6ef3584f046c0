// Keeps a picture of the world, and draws it on the canvas.
import browser
import graphics
import ../picture/palette { Coloring }
import ../picture/picture { Picture, Shot }
import ../speed
import ../world { World }
import ./gpu_watch

// What a picture was made from. It's made again when any of that changes.
data Source { revision: (Int, Int), coloring: Coloring, gpus_lost: Int }

pub type Easel { source: Source? = none, picture: Picture? = none }

pub fn Easel.new() -> Easel { Easel {} }

var is_next_from_save = false

// The next picture that's made will have any ribbon from the start, and not unroll it.
pub fn expect_save() { @is_next_from_save = true }

pub fn Easel.paint(edit self, canvas: HTMLCanvasElement, world: World, seconds: F64) {
  state = world.player.state()
  source = current_source(world)
  if @source != source {
    is_from_save = replace(edit easel.is_next_from_save, false)
    (@source, @picture) = (source, Picture(state, source.coloring, is_from_save: is_from_save))
  }

  if edit @picture is some(picture) {
    graphics.resize_to_display(canvas)
    picture.follow(state, F32(seconds), F32(speed.swing_seconds(world.gear())))
    picture.draw(canvas, state, Shot {
      camera: world.viewport.camera(),
      progress: F32(world.player.progress),
      emphasis: world.style.emphasis,
      cursor: world.cursor(),
    })
  }
}

fn current_source(world: World) -> Source {
  Source { revision: world.revision(), coloring: world.style.coloring, gpus_lost: gpu_watch.losses }
}
