// The page's state: the world, which it steps 60 times a second and draws on each frame.
import browser
import gpu
import graphics
import shading { Vec2, vec2 }
import ./cockpit
import ./controls { step_seconds }
import ./drawing
import ./keeper
import ./keyboard_pen
import ./painter { Painter }
import ./pattern { Pattern }
import ./readings { Readings }
import ./sketchbook
import ./world { World }

pub var has_gpu: Bool? = none
pub var is_drawing = false
var screen: HTMLCanvasElement? = none
var festival = World(sketchbook.last_flown())

pub live readings = Readings.of(@festival.craft, @festival.game)

pub fn show_on(canvas: HTMLCanvasElement) { @screen = canvas }
pub fn current_pattern() -> Pattern { @festival.craft.inside.bag.pattern }
pub fn resew(drawn: Pattern) { @festival.resew(drawn) }
pub fn mirror() { @festival.mirror() }
pub fn launch(drawn: Pattern) { @festival.launch(drawn) }

pub fn switch_mode() {
  drawing.end_stroke()
  @is_drawing = not @is_drawing
  cockpit.release_buttons()
}

pub fn paper_under(event: PointerEvent) -> Vec2 {
  size = vec2(F32(max(event.width, 1.0)), F32(max(event.height, 1.0)))
  @festival.paper_at(vec2(F32(event.x), F32(event.y)), size)
}

// A browser may take its GPU away, as after a long sleep, and then have none for a while.
task find_gpu {
  loop {
    @has_gpu = await gpu.start()
    if @has_gpu == true {
      await gpu.lost()
      @has_gpu = none
    }

    await sleep(2s)
  }
}

fn step() {
  counted = @festival.streak.hovers
  @festival.step(cockpit.hands, @is_drawing)
  if @festival.streak.hovers > counted { keeper.record(current_pattern(), @festival.streak.hovers) }
}

task play {
  run while @has_gpu == true and @screen is some(canvas)

  var artist = Painter(@festival)
  var last_frame = await Window.next_frame(), unspent = step_seconds / 4.0
  loop {
    now = await Window.next_frame()

    // Steps are all the same length. A hidden tab gets no frames, so the gap is limited.
    unspent = min(unspent + (now - last_frame) / 1000.0, 6.25 * step_seconds)
    last_frame = now
    while unspent >= step_seconds {
      step()
      unspent -= step_seconds
    }

    graphics.resize_to_display(canvas, most_pixels: 2_600_000)
    artist.invite(keeper.on_shore)
    artist.draw(@festival, keyboard_pen.nib, canvas)
  }
}
