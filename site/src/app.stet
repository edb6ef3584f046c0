// The page: it steps the maze, and draws it on each frame.
import browser
import gpu
import graphics
import shading { Camera2d, vec2 }
import ./picture/picture { Picture }
import ./player { Player }
import ./scenes/scene { Scene }

var screen: HTMLCanvasElement? = none
var has_gpu: Bool? = none

// A browser may take its GPU away, as after a long sleep, and then have none for a while.
task find_gpu {
  loop {
    @has_gpu = await gpu.start()
    if @has_gpu == true {
      await gpu.lost()
      @has_gpu = none
    }

    await sleep(2s)
  }
}

task play {
  run while @has_gpu == true and @screen is some(canvas)

  var player = Player(Scene.rose.start()), last_frame = await Window.next_frame()
  var picture = Picture(player.state(), :kaleidoscope)
  loop {
    now = await Window.next_frame()
    seconds = min(now - last_frame, 250.0) / 1000.0
    last_frame = now
    player.run(seconds * 2.0)
    graphics.resize_to_display(canvas)
    size = vec2(F32(canvas.width) / F32(max(canvas.height, 1)), 1)
      * min(10 + F32(player.state().steps) / 2, 38)
    picture.follow(player.state(), F32(seconds * 3.0))
    picture.draw(canvas, Camera2d { top_left: size / -2, size }, F32(player.progress))
  }
}

view Page() {
  <main>
    <canvas
      role="img"
      aria-label="A maze of rooms, each colored by the way that its door points."
      on.mount={@screen = element}
    ></canvas>
    if @has_gpu == false { <p>"This page needs WebGPU."</p> }
  </main>
}
