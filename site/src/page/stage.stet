// Runs the world and draws it. The world is too large for a var, which is copied when it changes.
// So it lives in a task, which takes requests from the controls and leaves a report for them.
import browser
import shading { Vec2, vec2 }
import ../inbox { Inbox }
import ../request { Request }
import ../scenes/scene { Scene }
import ../world { Notice, Report, World }
import ./easel { Easel }
import ./gpu_watch
import ./keys
import ./opener
import ./pointer
import ./sharing

pub var report = Report {}
var requests: List<Request> = []
var screen: HTMLCanvasElement? = none

pub fn ask(request: Request) {
  if gpu_watch.status != :missing or not request.needs_gpu { @requests.push(request) }
}

pub fn open_scene(scene: Scene) {
  ask(:open(scene))
  if wants_less_motion() { ask(:pause) }
}

pub fn open_ready_save() {
  ask(:finish_opening)
  easel.expect_save()
}

fn wants_less_motion() -> Bool { Window.matches_media("(prefers-reduced-motion: reduce)") }

fn size_of(canvas: HTMLCanvasElement) -> Vec2 {
  vec2(F32(max(canvas.client_width, 1)), F32(max(canvas.client_height, 1)))
}

task play {
  run while @screen is some(canvas)

  var clock = FrameClock { last_frame: await Window.next_frame() }
  var show = Show(canvas)
  loop {
    seconds = clock.tick(await Window.next_frame())
    if gpu_watch.status == :ready {
      show.run(canvas, seconds)
      show.easel.paint(canvas, show.world, seconds)
      show.tell_controls()
    } else if show.has_work_without_gpu() {
      // No time passes, but a question can be answered and a drawing saved if no GPU ever comes.
      show.run(canvas, 0.0)
      show.tell_controls()
    }
  }
}

type FrameClock { last_frame: F64 }

// Returns the seconds since the last frame. A hidden tab gets no frames, so the gap is limited.
fn FrameClock.tick(edit self, now: F64) -> F64 {
  min(now - replace(edit @last_frame, now), 250.0) / 1000.0
}

type Show { world: World, inbox: Inbox = Inbox(), easel: Easel = Easel() }

fn Show.new(canvas: HTMLCanvasElement) -> Show {
  var show = Show { world: World(:rose, size_of(canvas)) }

  // This has to come before whatever has been asked for already, such as opening a link.
  if wants_less_motion() { show.inbox.add(:pause) }
  show
}

fn Show.has_work_without_gpu(self) -> Bool {
  stage.requests.any(request => not request.needs_gpu) or not @inbox.is_empty()
}

fn Show.run(edit self, canvas: HTMLCanvasElement, seconds: F64) {
  for request in replace(edit stage.requests, []) { @inbox.add(request) }
  @inbox.run(edit @world, seconds, size_of(canvas))
}

fn Show.tell_controls(edit self) {
  stage.report = @world.report()
  for notice in @world.take_notices() { pass_on(notice) }
}

fn pass_on(notice: Notice) {
  match notice {
    :download(name, saved) => sharing.download(name, saved)
    :copy_link(saved) => sharing.copy_link(saved)
    :refused => opener.refuse()
    :ready => opener.offer_save()
  }
}

pub view Stage() {
  <canvas
    role="application"
    tabindex="0"
    aria-describedby="keys"
    aria-label="A maze of rooms, each colored by the way that its door points, with walkers in its corridors."
    class.drawing={@report.tool.makes_strokes}
    on.mount={@screen = element}
    on.keydown={if @screen is some(canvas) { keys.press(event, size_of(canvas)) }}
    on.keyup={if event.key == "Shift" { keys.end_drag() }}
    on.blur={keys.end_drag()}
    on.pointerdown={pointer.press(event)}
    on.pointermove={pointer.move(event)}
    on.pointerup={pointer.lift(event)}
    on.pointercancel={pointer.cancel(event)}
    on.pointerleave={pointer.leave(event)}
    on.wheel.prevent={pointer.turn_wheel(event)}
    on.contextmenu.prevent={}
  ></canvas>
  <div class="sight"><p id="keys">{keys.instructions}</p></div>
  if gpu_watch.status == :missing { <p class="notice">"This page needs WebGPU."</p> }
}
