import shading { vec2 }
import test_tabs { BrowserTab, css }
import ./instruments { Instruments, instruments_in, load_in }
import ./player { Device, choose, draw_through, mirror_button, open_table, slide_to, touch }

with test_tabs

test "a balloon that's chosen in the middle of a stroke isn't painted over" {
  tab = open_table()
  tab.click("Clear")
  touch(tab, vec2(28, 38))
  choose(tab, "Heart")
  chosen = instruments_in(tab)
  tab.finger_up()
  expect instruments_in(tab) == chosen
}

test "a finger that crosses the balloon in flight doesn't cut it on coming back to the table" {
  tab = open_table()
  tab.click("Cut")
  whole = instruments_in(tab)
  touch(tab, vec2(4, 30))
  tab.press("e")
  slide_to(tab, vec2(52, 30))
  tab.press("e")
  slide_to(tab, vec2(53, 30))
  expect instruments_in(tab) == whole
}

test "a right click on the balloon cuts nothing, where a left click does" {
  tab = open_table()
  tab.click("Cut")
  tab.right_click(css("canvas"))
  expect load_in(tab) == 224 and tab.is_disabled("Undo")
  tab.click(css("canvas"))
  expect load_in(tab) < 224 and tab.is_enabled("Undo")
}

test "an outline of two strokes fills only if it's the later one that strays off the paper" {
  straying: List<Vec2> = [vec2(26, 39), vec2(12, 20), vec2(20, -1), vec2(36, -1), vec2(44, 20)]
  staying: List<Vec2> = [vec2(44, 20), vec2(30, 39)]
  tab = open_table()
  for (earlier, later, load) in [(straying, staying, 126), (staying, straying, 270)] {
    tab.click("Clear")
    draw_through(tab, earlier)
    draw_through(tab, later)
    expect load_in(tab) == load
  }
}

type Interruption = undo | mirror | clear | another_balloon | fly_key | fly_button

fn Interruption.happen(self, tab: BrowserTab) {
  match self {
    :undo => tab.press("ctrl+z")
    :mirror => tab.press_in(mirror_button, "enter")
    :clear => tab.press_in("Clear", "enter")
    :another_balloon => choose(tab, "Heart")
    :fly_key => tab.press("e")
    :fly_button => tab.press_in("Fly it", "enter")
  }
}

// What the instruments say after an interrupted stroke, and then after each Undo.
fn story_of(tool_name: Str, interruption: Interruption, lifts_first: Bool) -> List<Instruments> {
  tab = open_table(device: Device { browser: if lifts_first { "tidy" } else { "hasty" } })
  tab.click(tool_name)
  touch(tab, vec2(20, 36))
  for point in [vec2(4, 36), vec2(4, 20), vec2(20, 24)] { slide_to(tab, point) }
  if lifts_first { tab.finger_up() }
  interruption.happen(tab)
  if not tab.is_visible("Fly it") { tab.press("e") }
  if not lifts_first {
    slide_to(tab, vec2(52, 30))
    tab.finger_up()
  }

  var story: List<Instruments> = [instruments_in(tab)]
  while tab.is_enabled("Undo") {
    tab.click("Undo")
    story.push(instruments_in(tab))
  }

  tab.close()
  story
}

test "whatever interrupts a stroke, it's as if the pen had been lifted first" {
  set_time_limit(720s)
  (tool_name, interruption) = (each("Cloth", "Cut"), Interruption.all[each(0..6)])
  expect story_of(tool_name, interruption, false) == story_of(tool_name, interruption, true)
}
