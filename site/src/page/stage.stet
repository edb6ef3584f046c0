// Runs the world and draws it. The world is too large for a var, which is copied when it changes.
// So it lives in a task, which takes requests from the controls and leaves a report for them.
import browser
import gpu
import graphics
import shading { Vec2, vec2 }
import ../inbox { Inbox }
import ../picture/palette { Coloring }
import ../picture/picture { Picture, Shot }
import ../request { Request }
import ../speed
import ../world { Notice, Report, World }
import ./keys
import ./opener
import ./pointer
import ./sharing

pub var report = Report {}
var requests: List<Request> = []
var screen: HTMLCanvasElement? = none
var has_gpu: Bool? = none
var gpus_lost = 0

pub fn ask(request: Request) {
  if @has_gpu != false or not request.needs_gpu { @requests.push(request) }
}

// A browser may take its GPU away, as after a long sleep, and then have none for a while.
task find_gpu {
  loop {
    @has_gpu = await gpu.start()
    if @has_gpu == true {
      await gpu.lost()
      @has_gpu = none
      @gpus_lost += 1
    }

    await sleep(2s)
  }
}

// What a picture was made from. It's made again when any of that changes.
data Source { revision: (Int, Int), coloring: Coloring, gpus_lost: Int }

type Easel { source: Source? = none, picture: Picture? = none, expects_save: Bool = false }

fn Easel.paint(edit self, canvas: HTMLCanvasElement, world: World, seconds: F64) {
  state = world.player.state()
  source = current_source(world)
  if @source != source {
    is_from_save = replace(edit @expects_save, false)
    (@source, @picture) = (source, Picture(state, source.coloring, is_from_save: is_from_save))
  }

  if edit @picture is some(picture) {
    graphics.resize_to_display(canvas)
    picture.follow(state, F32(seconds), F32(speed.swing_seconds(world.gear())))
    picture.draw(canvas, state, Shot {
      camera: world.viewport.camera(),
      progress: F32(world.player.progress),
      emphasis: world.style.emphasis,
      cursor: world.cursor(),
    })
  }
}

fn current_source(world: World) -> Source {
  Source { revision: world.revision(), coloring: world.style.coloring, gpus_lost: @gpus_lost }
}

fn size_of(canvas: HTMLCanvasElement) -> Vec2 {
  vec2(F32(max(canvas.client_width, 1)), F32(max(canvas.client_height, 1)))
}

fn hold_for_less_motion(edit inbox: Inbox) {
  if Window.matches_media("(prefers-reduced-motion: reduce)") { inbox.add(:pause) }
}

task play {
  run while @screen is some(canvas)

  var last_frame = await Window.next_frame()
  var world = World(:rose, size_of(canvas)), inbox = Inbox(), easel = Easel {}
  hold_for_less_motion(edit inbox)
  loop {
    now = await Window.next_frame()

    // A hidden tab gets no frames, so the gap is limited.
    seconds = min(now - last_frame, 250.0) / 1000.0
    last_frame = now

    // The clock waits for the GPU, but a question can still be answered and a drawing saved if that
    // never comes back.
    has_work = @requests.any(request => not request.needs_gpu) or not inbox.is_empty()
    if @has_gpu != true and not has_work { continue }

    for request in replace(edit @requests, []) {
      inbox.add(request)
      if request is :open(_) { hold_for_less_motion(edit inbox) }
      if request is :finish_opening { easel.expects_save = true }
    }

    inbox.run(edit world, if @has_gpu == true { seconds } else { 0.0 }, size_of(canvas))
    if @has_gpu == true { easel.paint(canvas, world, seconds) }
    @report = world.report()
    for notice in world.take_notices() { pass_on(notice) }
  }
}

fn pass_on(notice: Notice) {
  match notice {
    :download(name, saved) => sharing.download(name, saved)
    :copy_link(saved) => sharing.copy_link(saved)
    :refused => opener.refuse()
    :ready => opener.offer_save()
  }
}

pub view Stage() {
  <canvas
    role="application"
    tabindex="0"
    aria-describedby="keys"
    aria-label="A maze of rooms, each colored by the way that its door points, with walkers in its corridors."
    class.drawing={@report.tool.makes_strokes}
    on.mount={@screen = element}
    on.keydown={if @screen is some(canvas) { keys.press(event, size_of(canvas)) }}
    on.keyup={if event.key == "Shift" { keys.end_drag() }}
    on.blur={keys.end_drag()}
    on.pointerdown={pointer.press(event)}
    on.pointermove={pointer.move(event)}
    on.pointerup={pointer.lift(event)}
    on.pointercancel={pointer.cancel(event)}
    on.pointerleave={pointer.leave(event)}
    on.wheel.prevent={pointer.turn_wheel(event)}
    on.contextmenu.prevent={}
  ></canvas>
  <div class="sight"><p id="keys">{keys.instructions}</p></div>
  if @has_gpu == false { <p class="notice">"This page needs WebGPU."</p> }
}
