// The page's state: the world, which it steps 60 times a second and draws on each frame.
import browser
import gpu
import graphics
import ./controls { step_seconds }
import ./painter { Painter }
import ./shapes { Shape }
import ./world { World }

pub var has_gpu: Bool? = none
var screen: HTMLCanvasElement? = none
var festival = World(Shape.rabbit.pattern())

pub fn show_on(canvas: HTMLCanvasElement) { @screen = canvas }

// A browser may take its GPU away, as after a long sleep, and then have none for a while.
task find_gpu {
  loop {
    @has_gpu = await gpu.start()
    if @has_gpu == true {
      await gpu.lost()
      @has_gpu = none
    }

    await sleep(2s)
  }
}

task play {
  run while @has_gpu == true and @screen is some(canvas)

  var artist = Painter(@festival)
  var last_frame = await Window.next_frame(), unspent = step_seconds / 4.0
  loop {
    now = await Window.next_frame()

    // Steps are all the same length. A hidden tab gets no frames, so the gap is limited.
    unspent = min(unspent + (now - last_frame) / 1000.0, 6.25 * step_seconds)
    last_frame = now
    while unspent >= step_seconds {
      @festival.step()
      unspent -= step_seconds
    }

    graphics.resize_to_display(canvas, most_pixels: 2_600_000)
    artist.draw(@festival, canvas)
  }
}
