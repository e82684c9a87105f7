// How the page's tests look at the picture, and point at it.
import test_tabs { BrowserTab, TestColor, css, wait }

// A column and a row of the 800 by 500 window that `open_festival` opens. The raft is in the middle
// column, 400. At a launch the top of the collar is at row 277, and the waterline at 381.
pub data Pixel { x: Int, y: Int }

pub fn Pixel.new(x: Int, y: Int) -> Pixel { Pixel { x, y } }

// Places on the Rabbit at the drawing table. The stroke crosses its ear near the foot.
pub const left_ear_on_paper = Pixel(330, 80)
pub const right_ear_on_paper = Pixel(470, 80)
pub const across_left_ear = [Pixel(300, 128), Pixel(385, 128)]

// Drawing in software is slow, so it's only on for the frames that a test looks at.
pub fn look_after(tab: BrowserTab, time: Duration) {
  tab.set_gpu_drawing(false)
  wait(time)
  tab.set_gpu_drawing(true)
  wait(200ms)
}

pub fn color_at(tab: BrowserTab, at: Pixel) -> TestColor {
  tab.color_at(css("canvas"), F64(at.x), F64(at.y))
}

pub fn red_at(tab: BrowserTab, at: Pixel) -> Int { color_at(tab, at).r }

pub fn point_at(tab: BrowserTab, at: Pixel) { tab.point_at(css("canvas"), F64(at.x), F64(at.y)) }

// Draws a stroke with the mouse.
pub fn drag_through(tab: BrowserTab, points: [Pixel]) {
  point_at(tab, points[0])
  tab.pointer_down()
  for point in points[1..] { point_at(tab, point) }
  tab.pointer_up()
}
