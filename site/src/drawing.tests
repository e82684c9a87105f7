import random
import shading { vec2 }
import test_tabs { BoundingBox, BrowserTab, css, open_tab }
import ./controls { Controls }
import ./helpers { choose, hands_in }
import ./shapes { Shape }
import ./stage { Framing, Stage }
import ./world { World }

with test_tabs

// With no GPU the world stands still, so the instruments change only as the balloon is redrawn.
fn open_table(browser: Str = "laptop") -> BrowserTab {
  tab = open_tab("/", browser: browser)
  tab.click("Draw")
  tab
}

fn figures_in(tab: BrowserTab) -> List<Text> { tab.texts(css("dd")) }

fn on_screen(column: F32, row: F32) -> (F64, F64) {
  (festival, pixels) = (World(Pattern()), vec2(1280, 800))
  at = festival.stage(pixels).uv_of_near(festival.pose().to_world(vec2(column, row))) * pixels
  (F64(at.x), F64(at.y))
}

fn touch(tab: BrowserTab, column: F32, row: F32) {
  (x, y) = on_screen(column, row)
  tab.finger_down(css("canvas"), x, y)
}

fn slide_to(tab: BrowserTab, column: F32, row: F32) {
  (x, y) = on_screen(column, row)
  tab.finger_move(css("canvas"), x, y)
}

test "a balloon that's chosen in the middle of a stroke isn't painted over" {
  tab = open_table()
  tab.click("Clear")
  touch(tab, 28, 38)
  choose(tab, "Heart")
  chosen = figures_in(tab)
  tab.finger_up()
  expect figures_in(tab) == chosen
}

test "a finger that crosses the balloon in flight doesn't cut it on coming back to the table" {
  tab = open_table()
  tab.click("Cut")
  whole = figures_in(tab)
  touch(tab, 4, 30)
  tab.press("e")
  slide_to(tab, 52, 30)
  tab.press("e")
  slide_to(tab, 53, 30)
  expect figures_in(tab) == whole
}

fn load_in(tab: BrowserTab) -> Text { figures_in(tab)[1] }

// Draws a spur of cloth from the collar.
fn draw_to(tab: BrowserTab, column: F32, row: F32) {
  touch(tab, 28, 42)
  slide_to(tab, column, row)
  tab.finger_up()
}

test "a drawing is still there after a reload" {
  tab = open_table()
  draw_to(tab, 4, 42)
  drawn = load_in(tab)
  tab.reload()
  expect drawn != "0 of 224 kg" and load_in(tab) == drawn
}

test "a saved drawing that's damaged, or has cloth in the margin or no collar, is passed over" {
  tab = open_table()
  draw_to(tab, 4, 42)
  saved = tab.stored(:local, "sketchbook") else panic("nothing was saved")
  (from, to) = each(("[", "[["), ("[", `[{},`), (`"empty"`, `"cloth"`), (`"cloth"`, `"wall"`))
  expect saved.contains(from)
  tab.store(:local, "sketchbook", saved.replace(from, to))
  tab.reload()
  expect load_in(tab) == "0 of 224 kg"
}

test "drawing goes on when the browser can't save it" {
  tab = open_table()
  tab.set_storage_full(true)
  draw_to(tab, 4, 42)
  expect load_in(tab) == "0 of 243 kg" and tab.is_enabled("Undo")
}

test "a stroke that's undone by mistake can be had back" {
  tab = open_table()
  draw_to(tab, 4, 42)
  drawn = load_in(tab)
  tab.press("ctrl+z")
  expect load_in(tab) == "0 of 224 kg"
  if each(false, true) { tab.click("Redo") } else { tab.press("ctrl+shift+z") }
  expect load_in(tab) == drawn and tab.is_disabled("Redo")
}

// A drawing is known here by its load. `is_own` is false for a ready-made balloon or a bare collar.
data Version { load: Text, is_own: Bool }

test "through any drawing, undoing, browsing and reloading, the player's latest drawing is to hand" {
  set_time_limit(720s)
  var chance = random.new(each(1, 2)), behind = List<Version>(), ahead = List<Version>()
  var shown = Version { load: "0 of 224 kg", is_own: false }, own: Text? = none
  tab = open_table()
  for turn in 0..40 {
    deed = chance.below(8)
    if deed < 4 {
      match deed {
        0 => tab.press_in("Clear", "enter")
        1 => choose(tab, Shape.all[chance.below(6)].label)
        else => draw_to(tab, F32(3 + turn % 2 * 50), F32(44 - turn))
      }

      behind.push(shown)
      ahead.clear()
      shown = Version { load: load_in(tab), is_own: deed >= 2 }
    } else if deed < 6 {
      tab.press("ctrl+z")
      if behind.pop() is some(earlier) { ahead.push(replace(edit shown, earlier)) }
    } else if deed == 6 {
      tab.press("ctrl+shift+z")
      if ahead.pop() is some(later) { behind.push(replace(edit shown, later)) }
    } else {
      tab.reload()
      tab.click("Draw")
      (behind, ahead) = ([], [])
    }

    expect load_in(tab) == shown.load
    if shown.is_own { own = shown.load }
  }

  choose(tab, "Whale")
  tab.reload()
  choose(tab, "Your drawing")
  expect load_in(tab) == own
}

type Interruption = undo | clear | another_balloon | fly_key | fly_button

fn Interruption.happen(self, tab: BrowserTab) {
  match self {
    :undo => tab.press("ctrl+z")
    :clear => tab.press_in("Clear", "enter")
    :another_balloon => choose(tab, "Heart")
    :fly_key => tab.press("e")
    :fly_button => tab.press_in("Fly it", "enter")
  }
}

// What the instruments say after an interrupted stroke, and then after each Undo.
fn story_of(tool_name: Str, interruption: Interruption, lifts_first: Bool) -> List<List<Text>> {
  tab = open_table(browser: if lifts_first { "tidy" } else { "hasty" })
  tab.click(tool_name)
  touch(tab, 20, 36)
  for (column, row) in [(F32(4), F32(36)), (4, 20), (20, 24)] { slide_to(tab, column, row) }
  if lifts_first { tab.finger_up() }
  interruption.happen(tab)
  if not tab.is_visible("Fly it") { tab.press("e") }
  if not lifts_first {
    slide_to(tab, 52, 30)
    tab.finger_up()
  }

  var story: List<List<Text>> = [figures_in(tab)]
  while tab.is_enabled("Undo") {
    tab.click("Undo")
    story.push(figures_in(tab))
  }

  tab.close()
  story
}

test "whatever interrupts a stroke, it's as if the pen had been lifted first" {
  set_time_limit(720s)
  (tool_name, interruption) = (each("Cloth", "Cut"), Interruption.all[each(0..5)])
  expect story_of(tool_name, interruption, false) == story_of(tool_name, interruption, true)
}

test "the keyboard alone can draw" {
  tab = open_tab("/")
  tab.press("e")
  tab.press("tab")
  tab.press("enter")
  for _ in 0..20 { tab.press("left") }
  tab.press("enter")
  expect tab.is_visible("Fly it") and load_in(tab) != "0 of 224 kg"
}

// The keyboard's pen starts just over the collar, and Shift moves it four cells at a time.
test "with each tool, the arrow keys draw just what a finger does along the same path" {
  set_time_limit(720s)
  choice = Tool.all[each(0..5)]
  (typed, touched) = (open_table(browser: "laptop"), open_table(browser: "phone"))
  typed.press_in(choice.label, "enter")
  touched.click(choice.label)
  var chance = random.new(u64(Int(choice))), at = vec2(28.5, 38.5), is_down = false
  for turn in 0..24 {
    if turn % 6 is 1 | 5 {
      typed.press_in(css("canvas"), "enter")
      if is_down { touched.finger_up() } else { touch(touched, at.x, at.y) }
      is_down = not is_down
    }

    (name, heading) = [
      ("left", vec2(-1, 0)), ("right", vec2(1, 0)), ("up", vec2(0, -1)), ("up", vec2(0, -1)),
      ("down", vec2(0, 1)),
    ][chance.below(5)]
    is_stride = chance.below(2) == 0
    typed.press_in(css("canvas"), if is_stride { "shift+{name}" } else { name })
    at += heading * (if is_stride { 4 } else { 1 })
    if is_down { slide_to(touched, at.x, at.y) }
  }

  expect typed.stored(:local, "sketchbook") is not none
  expect typed.stored(:local, "sketchbook") == touched.stored(:local, "sketchbook")
  typed.press("e")
  expect typed.attribute("Autopilot", "aria-pressed") == "true"
}

test "leaving the paper lifts the keyboard's pen, and the arrows fly the balloon again" {
  tab = open_table()
  tab.press_in(css("canvas"), "enter")
  tab.press("shift+left")
  expect tab.is_disabled("Undo")
  tab.press(each("tab", "e"))
  tab.key_down("left")
  expect hands_in(tab) == Controls { lean: -0.8 }.summary()
  expect tab.stored(:local, "sketchbook") is not none
}

// Where the basket and its burner are drawn at the drawing table, in a window of this size.
fn basket_in(width: Int, height: Int) -> BoundingBox {
  pixels = vec2(F32(width), F32(height))
  view_of_table = Stage(Framing.of_paper(0), pixels, 0)
  corner = view_of_table.uv_of_near(vec2(-1, -3.5)) * pixels
  size = view_of_table.uv_of_near(vec2(1, -0.5)) * pixels - corner
  BoundingBox { x: F64(corner.x), y: F64(corner.y), width: F64(size.x), height: F64(size.y) }
}

test "each tool's hint is in the window and clear of the basket, whatever the window's shape" {
  set_time_limit(240s)
  tab = open_table()
  for (width, height) in [
    (1280, 800), (800, 500), (1920, 1080), (700, 900), (360, 560), (844, 390),
  ] {
    tab.resize(width, height)
    for choice in Tool.all {
      tab.click(choice.label)

      // The keyboard's pen adds a second sentence.
      if choice == :wall { tab.press_in(css("canvas"), "left") }
      for words in tab.bounding_boxes(css(".hint span")) {
        expect not words.overlaps(basket_in(width, height)) and words.x >= 0.0 and words.y >= 0.0
      }
    }
  }
}
