import json
import random
import shading { Vec2, vec2 }
import test_tabs { BoundingBox, BrowserTab, css, open_blank_tab, open_tab, wait }
import ./controls { Controls }
import ./helpers { choose, fly_kept, hands_in, keep_flying_as, mirror_button, saved_in }
import ./link { Parcel }
import ./pose { Pose }
import ./shapes { Shape }
import ./stage { Framing, Stage }
import ./world { World }

with test_tabs

// With no GPU the world stands still, so the instruments change only as the balloon is redrawn.
fn open_table(browser: Str = "laptop") -> BrowserTab {
  tab = open_tab("/", browser: browser)
  tab.click("Draw")
  tab
}

fn figures_in(tab: BrowserTab) -> List<Text> { tab.texts(css("dd")) }

fn on_screen(column: F32, row: F32) -> (F64, F64) {
  (festival, pixels) = (World(Pattern()), vec2(1280, 800))
  at = festival.stage(pixels).uv_of_near(festival.pose().to_world(vec2(column, row))) * pixels
  (F64(at.x), F64(at.y))
}

fn touch(tab: BrowserTab, column: F32, row: F32) {
  (x, y) = on_screen(column, row)
  tab.finger_down(css("canvas"), x, y)
}

fn slide_to(tab: BrowserTab, column: F32, row: F32) {
  (x, y) = on_screen(column, row)
  tab.finger_move(css("canvas"), x, y)
}

test "a balloon that's chosen in the middle of a stroke isn't painted over" {
  tab = open_table()
  tab.click("Clear")
  touch(tab, 28, 38)
  choose(tab, "Heart")
  chosen = figures_in(tab)
  tab.finger_up()
  expect figures_in(tab) == chosen
}

test "a finger that crosses the balloon in flight doesn't cut it on coming back to the table" {
  tab = open_table()
  tab.click("Cut")
  whole = figures_in(tab)
  touch(tab, 4, 30)
  tab.press("e")
  slide_to(tab, 52, 30)
  tab.press("e")
  slide_to(tab, 53, 30)
  expect figures_in(tab) == whole
}

fn load_in(tab: BrowserTab) -> Text { figures_in(tab)[1] }

// Draws a spur of cloth from the collar.
fn draw_to(tab: BrowserTab, column: F32, row: F32) {
  touch(tab, 28, 42)
  slide_to(tab, column, row)
  tab.finger_up()
}

test "a drawing is still there after a reload" {
  tab = open_table()
  draw_to(tab, 4, 42)
  drawn = load_in(tab)
  tab.reload()
  expect drawn != "0 of 224 kg" and load_in(tab) == drawn
}

test "a saved drawing that's damaged, or has cloth in the margin or no collar, is passed over" {
  tab = open_table()
  draw_to(tab, 4, 42)
  saved = tab.stored(:local, "sketchbook") else panic("nothing was saved")
  (from, to) = each(("[", "[["), ("[", `[{},`), (`"empty"`, `"cloth"`), (`"cloth"`, `"wall"`))
  expect saved.contains(from)
  tab.store(:local, "sketchbook", saved.replace(from, to))
  tab.reload()
  expect load_in(tab) == "0 of 224 kg"
}

test "drawing goes on when the browser can't save it" {
  tab = open_table()
  tab.set_storage_full(true)
  draw_to(tab, 4, 42)
  expect load_in(tab) == "0 of 243 kg" and tab.is_enabled("Undo")
}

test "a stroke that's undone by mistake can be had back" {
  tab = open_table()
  draw_to(tab, 4, 42)
  drawn = load_in(tab)
  tab.press("ctrl+z")
  expect load_in(tab) == "0 of 224 kg"
  if each(false, true) { tab.click("Redo") } else { tab.press("ctrl+shift+z") }
  expect load_in(tab) == drawn and tab.is_disabled("Redo")
}

// A drawing is known here by its load. `own` is Your drawing's, as of that version.
data Version { load: Text, own: Text? }

test "through any drawing, undoing, browsing and reloading, the player's latest drawing is to hand" {
  set_time_limit(720s)
  var chance = random.new(each(1, 2)), behind = List<Version>(), ahead = List<Version>()
  var shown = Version { load: "0 of 224 kg", own: none }
  tab = open_table()
  for turn in 0..40 {
    deed = chance.below(8)
    if deed < 4 {
      match deed {
        0 => tab.press_in("Clear", "enter")
        1 => choose(tab, Shape.all[chance.below(6)].label)
        else => draw_to(tab, F32(3 + turn % 2 * 50), F32(44 - turn))
      }

      behind.push(shown)
      ahead.clear()
      shown = Version { load: load_in(tab), own: if deed >= 2 { load_in(tab) } else { shown.own } }
    } else if deed < 6 {
      tab.press("ctrl+z")
      if behind.pop() is some(earlier) { ahead.push(replace(edit shown, earlier)) }
    } else if deed == 6 {
      tab.press("ctrl+shift+z")
      if ahead.pop() is some(later) { behind.push(replace(edit shown, later)) }
    } else {
      tab.reload()
      tab.click("Draw")
      (behind, ahead) = ([], [])
    }

    expect load_in(tab) == shown.load
  }

  choose(tab, "Whale")
  tab.reload()
  choose(tab, "Your drawing")
  expect load_in(tab) == shown.own
}

type Interruption = undo | mirror | clear | another_balloon | fly_key | fly_button

fn Interruption.happen(self, tab: BrowserTab) {
  match self {
    :undo => tab.press("ctrl+z")
    :mirror => tab.press_in(mirror_button, "enter")
    :clear => tab.press_in("Clear", "enter")
    :another_balloon => choose(tab, "Heart")
    :fly_key => tab.press("e")
    :fly_button => tab.press_in("Fly it", "enter")
  }
}

// What the instruments say after an interrupted stroke, and then after each Undo.
fn story_of(tool_name: Str, interruption: Interruption, lifts_first: Bool) -> List<List<Text>> {
  tab = open_table(browser: if lifts_first { "tidy" } else { "hasty" })
  tab.click(tool_name)
  touch(tab, 20, 36)
  for (column, row) in [(F32(4), F32(36)), (4, 20), (20, 24)] { slide_to(tab, column, row) }
  if lifts_first { tab.finger_up() }
  interruption.happen(tab)
  if not tab.is_visible("Fly it") { tab.press("e") }
  if not lifts_first {
    slide_to(tab, 52, 30)
    tab.finger_up()
  }

  var story: List<List<Text>> = [figures_in(tab)]
  while tab.is_enabled("Undo") {
    tab.click("Undo")
    story.push(figures_in(tab))
  }

  tab.close()
  story
}

test "whatever interrupts a stroke, it's as if the pen had been lifted first" {
  set_time_limit(720s)
  (tool_name, interruption) = (each("Cloth", "Cut"), Interruption.all[each(0..6)])
  expect story_of(tool_name, interruption, false) == story_of(tool_name, interruption, true)
}

test "the keyboard alone can draw" {
  tab = open_tab("/")
  tab.press("e")
  tab.press("tab")
  tab.press("enter")
  for _ in 0..20 { tab.press("left") }
  tab.press("enter")
  expect tab.is_visible("Fly it") and load_in(tab) != "0 of 224 kg"
}

// The keyboard's pen starts just over the collar, and Shift moves it four cells at a time.
test "with each tool, the arrow keys draw just what a finger does along the same path" {
  set_time_limit(720s)
  choice = Tool.all[each(0..5)]
  (typed, touched) = (open_table(browser: "laptop"), open_table(browser: "phone"))
  typed.press_in(choice.label, "enter")
  touched.click(choice.label)
  var chance = random.new(u64(Int(choice))), at = vec2(28.5, 38.5), is_down = false
  for turn in 0..24 {
    if turn % 6 is 1 | 5 {
      typed.press_in(css("canvas"), "enter")
      if is_down { touched.finger_up() } else { touch(touched, at.x, at.y) }
      is_down = not is_down
    }

    (name, heading) = [
      ("left", vec2(-1, 0)), ("right", vec2(1, 0)), ("up", vec2(0, -1)), ("up", vec2(0, -1)),
      ("down", vec2(0, 1)),
    ][chance.below(5)]
    is_stride = chance.below(2) == 0
    typed.press_in(css("canvas"), if is_stride { "shift+{name}" } else { name })
    at += heading * (if is_stride { 4 } else { 1 })
    if is_down { slide_to(touched, at.x, at.y) }
  }

  expect typed.stored(:local, "sketchbook") is not none
  expect saved_in(typed) == saved_in(touched)
  typed.press("e")
  expect typed.attribute("Autopilot", "aria-pressed") == "true"
}

test "leaving the paper lifts the keyboard's pen, and the arrows fly the balloon again" {
  tab = open_table()
  tab.press_in(css("canvas"), "enter")
  tab.press("shift+left")
  expect tab.is_disabled("Undo")
  tab.press(each("tab", "e"))
  tab.key_down("left")
  expect hands_in(tab) == Controls { lean: -0.8 }.summary()
  expect tab.stored(:local, "sketchbook") is not none
}

// Where a point of the paper shows at the drawing table, in a window of this size.
fn at_table(point: Vec2, width: Int, height: Int) -> (F64, F64) {
  pixels = vec2(F32(width), F32(height))
  at = Stage(Framing.of_paper(0), pixels, 0).uv_of_near(Pose(0, 0).to_world(point)) * pixels
  (F64(at.x), F64(at.y))
}

fn box_at_table(from: Vec2, to: Vec2, width: Int, height: Int) -> BoundingBox {
  ((x, y), (right, bottom)) = (at_table(from, width, height), at_table(to, width, height))
  BoundingBox { x, y, width: right - x, height: bottom - y }
}

// This takes in its burner too.
fn basket_in(width: Int, height: Int) -> BoundingBox {
  box_at_table(vec2(26, 48), vec2(30, 54), width, height)
}

test "each tool's hint is in the window and clear of the basket, whatever the window's shape" {
  set_time_limit(240s)
  tab = open_table()
  for (width, height) in [
    (1280, 800), (800, 500), (1920, 1080), (700, 900), (360, 560), (844, 390),
  ] {
    tab.resize(width, height)
    for choice in Tool.all {
      tab.click(choice.label)

      // The keyboard's pen adds a second sentence.
      if choice == :wall { tab.press_in(css("canvas"), "left") }
      for words in tab.bounding_boxes(css(".hint span")) {
        expect not words.overlaps(basket_in(width, height)) and words.x >= 0.0 and words.y >= 0.0
      }
    }
  }
}

fn drawing_in(tab: BrowserTab) -> Pattern { saved_in(tab).flying else panic("nothing was saved") }
fn kilograms_in(tab: BrowserTab) -> Text { load_in(tab).cut_text(" of ").1 else panic("no load") }

fn patch_in(tab: BrowserTab, column: grid.Column, row: grid.Row) -> pattern.Patch {
  drawing_in(tab).patches[grid.cell_at(column, row)]
}

fn dab(tab: BrowserTab, tool_name: Str, column: F32, row: F32) {
  tab.click(tool_name)
  touch(tab, column, row)
  tab.finger_up()
}

test "Mirror gives the Whale two spouts and takes its tail and the Fox's, as one step for Undo" {
  (shape, before, after) = each((Shape.whale, "265 kg", "282 kg"), (Shape.fox, "271 kg", "236 kg"))
  tab = open_table()
  choose(tab, shape.label)
  expect kilograms_in(tab) == before and patch_in(tab, 48, 14).part == :cloth
  tab.click(mirror_button)
  mirrored = drawing_in(tab)
  expect kilograms_in(tab) == after and patch_in(tab, 48, 14).part == :empty
  if shape == :whale {
    expect [20, 35].all(
      column => patch_in(tab, column, 8) == pattern.Patch { part: :cloth, dye: :green }
    )
  }

  tab.click("Undo")
  expect kilograms_in(tab) == before and drawing_in(tab) == shape.pattern()
  tab.click("Redo")
  expect kilograms_in(tab) == after and drawing_in(tab) == mirrored
}

test "Mirror copies a cheek's vent and spot over the other's, and moves no air" {
  tab = open_table()
  dab(tab, "Vent", 20.5, 34.5)
  tab.click("Green")
  dab(tab, "Dye", 18.5, 28.5)
  tab.click("Blue")
  dab(tab, "Dye", 35.5, 33.5)
  ledger = tab.texts(css(".ledger dd"))
  expect patch_in(tab, 35, 33).dye == :blue and patch_in(tab, 35, 34).part == :cloth
  tab.click(mirror_button)
  expect [20, 35].all(column => patch_in(tab, column, 34).part == :vent)
  expect [18, 37].all(column => patch_in(tab, column, 28).dye == :green)
  expect drawing_in(tab).patches.all(patch => patch.dye != :blue)
  expect tab.texts(css(".ledger dd")) == ledger
}

test "on halves that match, Mirror leaves Your drawing, Undo and Redo as they were" {
  tab = open_table()
  draw_to(tab, 4, 42)
  own = drawing_in(tab)
  tab.reload()
  tab.click("Draw")
  choose(tab, "Heart")
  choose(tab, "Fox")
  tab.click("Undo")
  before = figures_in(tab)
  tab.click(mirror_button)
  expect figures_in(tab) == before and drawing_in(tab) == Shape.heart.pattern()
  expect saved_in(tab).own == own and tab.is_enabled("Redo")
  tab.click("Undo")
  expect drawing_in(tab) == own and tab.is_disabled("Undo")
}

test "a kept balloon that Mirror changes becomes Your drawing, and is still kept as it was" {
  set_time_limit(240s)
  tab = open_table()
  choose(tab, "Whale")
  keep_flying_as(tab, "Moby")
  fly_kept(tab, "Moby")
  tab.click(mirror_button)
  tab.reload()
  expect kilograms_in(tab) == "282 kg" and saved_in(tab).own == drawing_in(tab)
  keep_flying_as(tab, "Twin")
  fly_kept(tab, "Moby")
  expect drawing_in(tab) == Shape.whale.pattern()

  // One whose halves match already is still only borrowed.
  helpers.stroke(tab, "Dye", ["shift+up", "shift+left"])
  dyed = drawing_in(tab)
  fly_kept(tab, "Twin")
  tab.click(mirror_button)
  expect kilograms_in(tab) == "282 kg" and saved_in(tab).own == dyed
}

test "Mirror copies a loose scrap, which adds nothing to the load" {
  tab = open_table()
  tab.click("Clear")
  dab(tab, "Cloth", 4.5, 4.5)
  expect kilograms_in(tab) == "50 kg" and patch_in(tab, 51, 4).part == :empty
  tab.click(mirror_button)
  expect kilograms_in(tab) == "50 kg"
    and [4, 51].all(column => patch_in(tab, column, 4).part == :cloth)
}

test "one Undo takes Mirror back from the busiest drawing, and a second press adds no step" {
  set_time_limit(240s)
  before = helpers.jumble(each(1, 2, 3))
  tab = open_table()
  tab.store(:local, "sketchbook", json.encode(helpers.Saved { flying: before, own: before }))
  tab.reload()
  tab.click("Draw")
  for _ in 0..2 { tab.click(mirror_button) }
  expect drawing_in(tab) != before
  tab.click("Undo")
  expect drawing_in(tab) == before and saved_in(tab).own == before and tab.is_disabled("Undo")
}

test "Tab reaches Mirror, and Enter presses it without taking over from the pilot" {
  tab = open_table()
  choose(tab, "Whale")
  tab.focus("Undo")
  tab.press("tab")
  tab.press("enter")
  expect kilograms_in(tab) == "282 kg" and tab.is_focused(mirror_button)
  expect tab.attribute(css("main"), "data-hands") is none
}

test "Mirror is in the window and adds no row to the bar, on a phone either way up, and can be tapped" {
  set_time_limit(240s)
  tab = open_blank_tab()
  tab.add_touch_screen()
  tab.visit("/")
  tab.tap("Draw")
  choose(tab, "Whale")
  for (width, height, rows) in [
    (1280, 800, 1), (1000, 700, 1), (932, 430, 1), (844, 390, 1), (740, 360, 1), (667, 375, 1),
    (390, 800, 3), (320, 568, 3),
  ] {
    tab.resize(width, height)
    (bar, button) = (tab.bounding_box(css(".bar")), tab.bounding_box(mirror_button))
    expect bar.height < F64(rows + 1) * button.height
      and not tab.overflows_horizontally(css(".bar, .mirror"))
    expect button.x >= 0.0
      and button.x + button.width <= F64(width)
      and button.y + button.height <= F64(height)
  }

  tab.tap(mirror_button)
  expect kilograms_in(tab) == "282 kg"
}

test "on a phone held sideways, a loop can be begun anywhere on the collar, and fills in" {
  set_time_limit(720s)
  tab = open_blank_tab()
  tab.add_gpu()
  tab.add_touch_screen()
  tab.set_frame_rate(10)
  tab.set_gpu_drawing(false)
  tab.visit("/")
  tab.tap("Draw")
  wait(2s)
  for (width, height) in [(667, 331), (740, 304), (800, 304), (640, 360), (780, 360)] {
    tab.resize(width, height)
    for start in [vec2(25.1, 39.1), vec2(30.9, 45.9)] {
      tab.tap("Clear")
      for index, point in [start, vec2(14, 20), vec2(42, 20), start] {
        (x, y) = at_table(point, width, height)
        if index == 0 {
          tab.finger_down(css("canvas"), x, y)
        } else {
          tab.finger_move(css("canvas"), x, y)
        }
      }

      tab.finger_up()
      expect patch_in(tab, 28, 28).part == :cloth and kilograms_in(tab) != "50 kg"
    }

    for label in Dye.all.map(it => it.label) + Tool.all.reversed().map(it => it.label) {
      tab.tap(label)
      expect tab.attribute(label, "aria-pressed") == "true"
    }

    for label in ["Undo", "Redo", mirror_button, "Keep", "Close"] { tab.tap(label) }
    wait(1s)
  }
}

// Phones either way up, tablets and small windows, with both sides of each of the style's limits.
fn windows() -> List<(Int, Int)> {
  sideways = [520, 568, 640, 641, 667, 740, 800, 844, 900, 901, 932, 1041].flat_map(
    width => [300, 331, 360, 430, 510, 511, 720, 721].map(height => (width, height))
  )
  sideways + [(320, 568), (360, 560), (390, 800), (430, 740), (768, 1024), (1280, 800)]
}

test "whatever the window, nothing covers the collar, and each of the table's buttons is in reach" {
  set_time_limit(240s)
  tab = open_blank_tab()
  if each(true, false) { tab.add_touch_screen() }
  tab.visit("/#{link.write(Parcel { name: "Moby", drawn: Shape.whale.pattern() })}")
  tab.click("Draw")
  for (width, height) in windows() {
    tab.resize(width, height)
    collar = box_at_table(vec2(25, 39), vec2(31, 46), width, height)
    covers = tab.bounding_boxes(css("main > header, aside, .offer, .hint span, .bar, .bar > *"))
    expect (width, height, covers.filter(box => box.overlaps(collar))) == (width, height, [])
    buttons = tab.bounding_boxes(css(".bar button"))
    others = tab.bounding_boxes(css("main > header button, .offer"))
    expect buttons.size == 19
    for box in buttons {
      expect box.x >= 0.0 and box.x + box.width <= F64(width)
      expect box.y >= 0.0 and box.y + box.height <= F64(height)
      expect (buttons + others).count(other => other.overlaps(box)) == 1
    }
  }
}
