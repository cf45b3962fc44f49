// The page: it steps the world 60 times a second, and draws it on each frame.
import browser
import gpu
import graphics
import ./picture/scene
import ./world { World }

const tick_seconds = 1.0 / 60.0

var screen: HTMLCanvasElement? = none
var has_gpu: Bool? = none

// A browser may take its GPU away, as after a long sleep, and then have none for a while.
task find_gpu {
  loop {
    @has_gpu = await gpu.start()
    if @has_gpu == true {
      await gpu.lost()
      @has_gpu = none
    }

    await sleep(2s)
  }
}

// The world keeps nothing on the GPU, so it outlasts losing that.
task play {
  var state = World()
  var last_frame = await Window.next_frame(), unspent = tick_seconds / 4.0
  loop {
    now = await Window.next_frame()

    // A hidden tab gets no frames, and a slow machine can't catch up, so the gap is limited.
    unspent = min(unspent + (now - last_frame) / 1000.0, 2.25 * tick_seconds)
    last_frame = now
    while unspent >= tick_seconds {
      state.tick()
      unspent -= tick_seconds
    }

    if @has_gpu == true and @screen is some(canvas) {
      graphics.resize_to_display(canvas)
      scene.draw(state, canvas)
    }
  }
}

view Page() {
  <main>
    <canvas role="img" aria-label="A cup in a space station" on.mount={@screen = element}></canvas>
    if @has_gpu == false { <p>"This page needs WebGPU."</p> }
  </main>
}
