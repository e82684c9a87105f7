import shading { vec2 }
import test_tabs { BrowserTab, css, open_tab }
import ./world { World }

with test_tabs

// With no GPU the world stands still, so the instruments change only as the balloon is redrawn.
fn open_table() -> BrowserTab {
  tab = open_tab("/")
  tab.click("Draw")
  tab
}

fn figures_in(tab: BrowserTab) -> List<Text> { tab.texts(css("dd")) }

fn on_screen(column: F32, row: F32) -> (F64, F64) {
  (festival, pixels) = (World(Pattern()), vec2(1280, 800))
  at = festival.stage(pixels).uv_of_near(festival.pose().to_world(vec2(column, row))) * pixels
  (F64(at.x), F64(at.y))
}

fn touch(tab: BrowserTab, column: F32, row: F32) {
  (x, y) = on_screen(column, row)
  tab.finger_down(css("canvas"), x, y)
}

fn slide_to(tab: BrowserTab, column: F32, row: F32) {
  (x, y) = on_screen(column, row)
  tab.finger_move(css("canvas"), x, y)
}

fn choose(tab: BrowserTab, balloon: Str) {
  tab.press_in("Balloons", "enter")
  tab.press_in(balloon, "enter")
}

test "a balloon that's chosen in the middle of a stroke isn't painted over" {
  tab = open_table()
  tab.click("Clear")
  touch(tab, 28, 38)
  choose(tab, "Heart")
  chosen = figures_in(tab)
  tab.finger_up()
  expect figures_in(tab) == chosen
}

test "a finger that crosses the balloon in flight doesn't cut it on coming back to the table" {
  tab = open_table()
  tab.click("Cut")
  whole = figures_in(tab)
  touch(tab, 4, 30)
  tab.press("e")
  slide_to(tab, 52, 30)
  tab.press("e")
  slide_to(tab, 53, 30)
  expect figures_in(tab) == whole
}
