// How the page's tests open it, work it as a player would, and ask what it's doing.
import json { Json }
import shading { Vec2, vec2 }
import test_tabs { BrowserTab, css, open_blank_tab }
import ./grid
import ./pattern { Patch, Pattern }
import ./pose { Pose }
import ./stage { Framing, Stage }

// Tabs in the same `browser` share what's saved. The world only steps where there's a GPU, so
// without one the instruments change only as the balloon is redrawn, and the lift reads 0.
pub data Device {
  browser: Text = "tab",
  width: Int = 1280,
  height: Int = 800,
  has_touch: Bool = false,
  has_gpu: Bool = false,
}

pub const laptop = Device {}
pub const phone = Device { width: 390, height: 800, has_touch: true }

pub fn open_page(device: Device, address: Str = "/") -> BrowserTab {
  tab = open_blank_tab(browser: device.browser)
  tab.resize(device.width, device.height)
  if device.has_touch { tab.add_touch_screen() }
  if device.has_gpu {
    // Drawing in software is slow, so it's off until a test looks at the picture.
    tab.add_gpu()
    tab.set_frame_rate(10)
    tab.set_gpu_drawing(false)
  }

  tab.visit(address)
  tab
}

pub fn open_festival() -> BrowserTab {
  open_page(Device { width: 800, height: 500, has_gpu: true })
}

pub fn open_table(device: Device = laptop) -> BrowserTab {
  tab = open_page(device)
  if device.has_touch { tab.tap("Draw") } else { tab.click("Draw") }
  tab
}

// In flight, it also checks that the Autopilot button agrees.
pub fn is_pilot_flying(tab: BrowserTab) -> Bool {
  is_flying = tab.attribute(css("main"), "data-hands") is none
  if tab.count(css("main.drawing")) == 0 {
    expect tab.attribute(css("button", text: "Autopilot"), "aria-pressed") == "{is_flying}"
  }

  is_flying
}

// The summary of the controls that the player is holding.
pub fn hands_in(tab: BrowserTab) -> Text {
  tab.attribute(css("main"), "data-hands") else panic("the autopilot is flying")
}

// This is the shape of what the page has always saved.
pub data Saved { flying: Pattern? = none, own: Pattern? = none }
pub Saved is Json

pub fn saved_in(tab: BrowserTab) -> Saved {
  json.try_decode<Saved>(tab.stored(:local, "sketchbook") else "\{}") else panic("it's damaged")
}

pub fn drawing_in(tab: BrowserTab) -> Pattern {
  saved_in(tab).flying else panic("nothing was saved")
}

pub fn patch_in(tab: BrowserTab, column: grid.Column, row: grid.Row) -> Patch {
  drawing_in(tab).patches[grid.cell_at(column, row)]
}

// Picks an item of the Balloons menu.
pub fn choose(tab: BrowserTab, item: Str) {
  tab.press_in("Balloons", "enter")
  tab.press_in(item, "enter")
}

pub fn open_hangar(tab: BrowserTab) { choose(tab, "Hangar") }
pub fn close_hangar(tab: BrowserTab) { tab.click("Close") }
pub fn names_in(tab: BrowserTab) -> List<Text> { tab.texts(css(".hangar h3")) }

pub fn keep_as(tab: BrowserTab, name: Str) {
  tab.type("Name", name)
  tab.press("enter")
}

// Keeps the balloon that's flying.
pub fn keep_flying_as(tab: BrowserTab, name: Str) {
  open_hangar(tab)
  keep_as(tab, name)
  close_hangar(tab)
}

pub fn fly_kept(tab: BrowserTab, name: Str) {
  open_hangar(tab)
  tab.click("Fly {name}")
}

// What the cards say of the latest Rename, Send or Delete.
pub fn remarks_in(tab: BrowserTab) -> Text { tab.texts(css(".hangar li > p")).join("") }

// Sends a kept balloon, and gives the link without the site's own address.
fn link_to(tab: BrowserTab, name: Str) -> Text {
  open_hangar(tab)
  tab.click("Send {name}")
  address = tab.value("Link")
  expect tab.copied() == address and remarks_in(tab) == "The link is copied."
  expect address.starts_with("http") and address.size <= 4000 and tab.is_focused("Link")
  close_hangar(tab)
  "/#{address.cut_text("/#").1 else panic("the link is {address}")}"
}

// A link that a friend has made, in another browser.
pub fn link_from_friend(drawn: Pattern, name: Str) -> Text {
  tab = open_blank_tab(browser: "sender")
  tab.store(:local, "sketchbook", json.encode(Saved { flying: drawn, own: drawn }))
  tab.visit("/")
  keep_flying_as(tab, name)
  link_to(tab, name)
}

pub fn type_keys(tab: BrowserTab, keys: Str) {
  for key in keys.words() { tab.press(key) }
}

pub const mirror_button = "Mirror left → right"

// Draws a stroke with the keyboard's pen, which stays where each key leaves it.
pub fn stroke(tab: BrowserTab, tool: Str, to_start: [Str], along: [Str] = []) {
  if not tab.is_visible("Fly it") { tab.click("Draw") }
  tab.click(tool)
  for key in to_start { tab.press_in(css("canvas"), key) }
  tab.press_in(css("canvas"), "enter")
  for key in along { tab.press(key) }
  tab.press("enter")
}

// Where a point of the paper shows in the window, while the balloon is level on the raft. The
// camera closes in on the paper as the world steps. So at the drawing table it's still framed for
// flight if there's no GPU, and takes a second or so if there is one.
pub fn on_screen(point: Vec2, device: Device = laptop) -> (F64, F64) {
  framing = if device.has_gpu { Framing.of_paper(0) } else { Framing.of_flight(0) }
  pixels = vec2(F32(device.width), F32(device.height))
  at = Stage(framing, pixels, 0).uv_of_near(Pose(0, 0).to_world(point)) * pixels
  (F64(at.x), F64(at.y))
}

pub fn touch(tab: BrowserTab, point: Vec2, device: Device = laptop) {
  (x, y) = on_screen(point, device: device)
  tab.finger_down(css("canvas"), x, y)
}

pub fn slide_to(tab: BrowserTab, point: Vec2, device: Device = laptop) {
  (x, y) = on_screen(point, device: device)
  tab.finger_move(css("canvas"), x, y)
}

// Draws a stroke with a finger, through these points of the paper.
pub fn draw_through(tab: BrowserTab, points: [Vec2], device: Device = laptop) {
  touch(tab, points[0], device: device)
  for point in points[1..] { slide_to(tab, point, device: device) }
  tab.finger_up()
}

pub fn dab(tab: BrowserTab, tool: Str, point: Vec2) {
  tab.click(tool)
  draw_through(tab, [point])
}

// With Cloth, this draws a spur from the collar.
pub fn draw_to(tab: BrowserTab, tip: Vec2) { draw_through(tab, [vec2(28, 42), tip]) }
