import json
import random
import test_tabs { BoundingBox, BrowserTab, css, open_tab, wait }
import ./controls { Controls }
import ./helpers
import ./instruments { Instruments, instruments_in, ledger_in, lift_and_load_in, load_in }
import ./link { Parcel }
import ./pattern
import ./player {
  Device, Saved, choose, dab, draw_through, draw_to, drawing_in, fly_kept, hands_in,
  is_pilot_flying, keep_flying_as, laptop, mirror_button, on_screen, open_page, open_table,
  patch_in, phone, saved_in, slide_to, stroke, touch,
}
import ./shapes { Shape }

with test_tabs

test "a balloon that's chosen in the middle of a stroke isn't painted over" {
  tab = open_table()
  tab.click("Clear")
  touch(tab, vec2(28, 38))
  choose(tab, "Heart")
  chosen = instruments_in(tab)
  tab.finger_up()
  expect instruments_in(tab) == chosen
}

test "a finger that crosses the balloon in flight doesn't cut it on coming back to the table" {
  tab = open_table()
  tab.click("Cut")
  whole = instruments_in(tab)
  touch(tab, vec2(4, 30))
  tab.press("e")
  slide_to(tab, vec2(52, 30))
  tab.press("e")
  slide_to(tab, vec2(53, 30))
  expect instruments_in(tab) == whole
}

test "a drawing is still there after a reload" {
  tab = open_table()
  draw_to(tab, vec2(4, 42))
  drawn = lift_and_load_in(tab)
  tab.reload()
  expect drawn != (0, 224) and lift_and_load_in(tab) == drawn
}

test "a saved drawing that's damaged, or has cloth in the margin or no collar, is passed over" {
  tab = open_table()
  draw_to(tab, vec2(4, 42))
  saved = tab.stored(:local, "sketchbook") else panic("nothing was saved")
  (from, to) = each(("[", "[["), ("[", `[{},`), (`"empty"`, `"cloth"`), (`"cloth"`, `"wall"`))
  expect saved.contains(from)
  tab.store(:local, "sketchbook", saved.replace(from, to))
  tab.reload()
  expect lift_and_load_in(tab) == (0, 224)
}

test "drawing goes on when the browser can't save it" {
  tab = open_table()
  tab.set_storage_full(true)
  draw_to(tab, vec2(4, 42))
  expect lift_and_load_in(tab) == (0, 243) and tab.is_enabled("Undo")
}

test "a stroke that's undone by mistake can be had back" {
  tab = open_table()
  draw_to(tab, vec2(4, 42))
  drawn = lift_and_load_in(tab)
  tab.press("ctrl+z")
  expect lift_and_load_in(tab) == (0, 224)
  if each(false, true) { tab.click("Redo") } else { tab.press("ctrl+shift+z") }
  expect lift_and_load_in(tab) == drawn and tab.is_disabled("Redo")
}

// A drawing is known here by its load. `own` is Your drawing's, as of that version.
data Version { load: (Int, Int), own: (Int, Int)? }

test "through any drawing, undoing, browsing and reloading, the player's latest drawing is to hand" {
  set_time_limit(720s)
  var chance = random.new(each(1, 2)), behind = List<Version>(), ahead = List<Version>()
  var shown = Version { load: (0, 224), own: none }
  tab = open_table()
  for turn in 0..40 {
    deed = chance.below(8)
    if deed < 4 {
      match deed {
        0 => tab.press_in("Clear", "enter")
        1 => choose(tab, Shape.all[chance.below(6)].label)
        else => draw_to(tab, vec2(F32(3 + turn % 2 * 50), F32(44 - turn)))
      }

      behind.push(shown)
      ahead.clear()
      shown = Version {
        load: lift_and_load_in(tab),
        own: if deed >= 2 { lift_and_load_in(tab) } else { shown.own },
      }
    } else if deed < 6 {
      tab.press("ctrl+z")
      if behind.pop() is some(earlier) { ahead.push(replace(edit shown, earlier)) }
    } else if deed == 6 {
      tab.press("ctrl+shift+z")
      if ahead.pop() is some(later) { behind.push(replace(edit shown, later)) }
    } else {
      tab.reload()
      tab.click("Draw")
      (behind, ahead) = ([], [])
    }

    expect lift_and_load_in(tab) == shown.load
  }

  choose(tab, "Whale")
  tab.reload()
  choose(tab, "Your drawing")
  expect lift_and_load_in(tab) == shown.own
}

type Interruption = undo | mirror | clear | another_balloon | fly_key | fly_button

fn Interruption.happen(self, tab: BrowserTab) {
  match self {
    :undo => tab.press("ctrl+z")
    :mirror => tab.press_in(mirror_button, "enter")
    :clear => tab.press_in("Clear", "enter")
    :another_balloon => choose(tab, "Heart")
    :fly_key => tab.press("e")
    :fly_button => tab.press_in("Fly it", "enter")
  }
}

// What the instruments say after an interrupted stroke, and then after each Undo.
fn story_of(tool_name: Str, interruption: Interruption, lifts_first: Bool) -> List<Instruments> {
  tab = open_table(device: Device { browser: if lifts_first { "tidy" } else { "hasty" } })
  tab.click(tool_name)
  touch(tab, vec2(20, 36))
  for point in [vec2(4, 36), vec2(4, 20), vec2(20, 24)] { slide_to(tab, point) }
  if lifts_first { tab.finger_up() }
  interruption.happen(tab)
  if not tab.is_visible("Fly it") { tab.press("e") }
  if not lifts_first {
    slide_to(tab, vec2(52, 30))
    tab.finger_up()
  }

  var story: List<Instruments> = [instruments_in(tab)]
  while tab.is_enabled("Undo") {
    tab.click("Undo")
    story.push(instruments_in(tab))
  }

  tab.close()
  story
}

test "whatever interrupts a stroke, it's as if the pen had been lifted first" {
  set_time_limit(720s)
  (tool_name, interruption) = (each("Cloth", "Cut"), Interruption.all[each(0..6)])
  expect story_of(tool_name, interruption, false) == story_of(tool_name, interruption, true)
}

test "the keyboard alone can draw" {
  tab = open_tab("/")
  tab.press("e")
  tab.press("tab")
  tab.press("enter")
  for _ in 0..20 { tab.press("left") }
  tab.press("enter")
  expect tab.is_visible("Fly it") and lift_and_load_in(tab) != (0, 224)
}

// The keyboard's pen starts just over the collar, and Shift moves it four cells at a time.
test "with each tool, the arrow keys draw just what a finger does along the same path" {
  set_time_limit(720s)
  choice = Tool.all[each(0..5)]
  (typed, touched) = (open_table(), open_table(device: Device { browser: "other" }))
  typed.press_in(choice.label, "enter")
  touched.click(choice.label)
  var chance = random.new(u64(Int(choice))), at = vec2(28.5, 38.5), is_down = false
  for turn in 0..24 {
    if turn % 6 is 1 | 5 {
      typed.press_in(css("canvas"), "enter")
      if is_down { touched.finger_up() } else { touch(touched, at) }
      is_down = not is_down
    }

    (name, heading) = [
      ("left", vec2(-1, 0)), ("right", vec2(1, 0)), ("up", vec2(0, -1)), ("up", vec2(0, -1)),
      ("down", vec2(0, 1)),
    ][chance.below(5)]
    is_stride = chance.below(2) == 0
    typed.press_in(css("canvas"), if is_stride { "shift+{name}" } else { name })
    at += heading * (if is_stride { 4 } else { 1 })
    if is_down { slide_to(touched, at) }
  }

  expect typed.stored(:local, "sketchbook") is not none
  expect saved_in(typed) == saved_in(touched)
  typed.press("e")
  expect is_pilot_flying(typed)
}

test "leaving the paper lifts the keyboard's pen, and the arrows fly the balloon again" {
  tab = open_table()
  tab.press_in(css("canvas"), "enter")
  tab.press("shift+left")
  expect tab.is_disabled("Undo")
  tab.press(each("tab", "e"))
  tab.key_down("left")
  expect hands_in(tab) == Controls { lean: -0.8 }.summary()
  expect tab.stored(:local, "sketchbook") is not none
}

// Where this part of the paper shows, once the camera has closed in on it.
fn box_at_table(from: Vec2, to: Vec2, width: Int, height: Int) -> BoundingBox {
  device = Device { width, height, has_gpu: true }
  ((x, y), (right, bottom)) = (on_screen(from, device: device), on_screen(to, device: device))
  BoundingBox { x, y, width: right - x, height: bottom - y }
}

// This takes in its burner too.
fn basket_in(width: Int, height: Int) -> BoundingBox {
  box_at_table(vec2(26, 48), vec2(30, 54), width, height)
}

test "each tool's hint is in the window and clear of the basket, whatever the window's shape" {
  set_time_limit(240s)
  tab = open_table()
  for (width, height) in [
    (1280, 800), (800, 500), (1920, 1080), (700, 900), (360, 560), (844, 390),
  ] {
    tab.resize(width, height)
    for choice in Tool.all {
      tab.click(choice.label)

      // The keyboard's pen adds a second sentence.
      if choice == :wall { tab.press_in(css("canvas"), "left") }
      for words in tab.bounding_boxes(css(".hint span")) {
        expect not words.overlaps(basket_in(width, height)) and words.x >= 0.0 and words.y >= 0.0
      }
    }
  }
}

test "Mirror gives the Whale two spouts and takes its tail and the Fox's, as one step for Undo" {
  (shape, before, after) = each((Shape.whale, 265, 282), (Shape.fox, 271, 236))
  tab = open_table()
  choose(tab, shape.label)
  expect load_in(tab) == before and patch_in(tab, 48, 14).part == :cloth
  tab.click(mirror_button)
  mirrored = drawing_in(tab)
  expect load_in(tab) == after and patch_in(tab, 48, 14).part == :empty
  if shape == :whale {
    expect [20, 35].all(
      column => patch_in(tab, column, 8) == pattern.Patch { part: :cloth, dye: :green }
    )
  }

  tab.click("Undo")
  expect load_in(tab) == before and drawing_in(tab) == shape.pattern()
  tab.click("Redo")
  expect load_in(tab) == after and drawing_in(tab) == mirrored
}

test "Mirror copies a cheek's vent and spot over the other's, and moves no air" {
  tab = open_table()
  dab(tab, "Vent", vec2(20.5, 34.5))
  tab.click("Green")
  dab(tab, "Dye", vec2(18.5, 28.5))
  tab.click("Blue")
  dab(tab, "Dye", vec2(35.5, 33.5))
  ledger = ledger_in(tab)
  expect patch_in(tab, 35, 33).dye == :blue and patch_in(tab, 35, 34).part == :cloth
  tab.click(mirror_button)
  expect [20, 35].all(column => patch_in(tab, column, 34).part == :vent)
  expect [18, 37].all(column => patch_in(tab, column, 28).dye == :green)
  expect drawing_in(tab).patches.all(patch => patch.dye != :blue)
  expect ledger_in(tab) == ledger
}

test "on halves that match, Mirror leaves Your drawing, Undo and Redo as they were" {
  tab = open_table()
  draw_to(tab, vec2(4, 42))
  own = drawing_in(tab)
  tab.reload()
  tab.click("Draw")
  choose(tab, "Heart")
  choose(tab, "Fox")
  tab.click("Undo")
  before = instruments_in(tab)
  tab.click(mirror_button)
  expect instruments_in(tab) == before and drawing_in(tab) == Shape.heart.pattern()
  expect saved_in(tab).own == own and tab.is_enabled("Redo")
  tab.click("Undo")
  expect drawing_in(tab) == own and tab.is_disabled("Undo")
}

test "a kept balloon that Mirror changes becomes Your drawing, and is still kept as it was" {
  set_time_limit(240s)
  tab = open_table()
  choose(tab, "Whale")
  keep_flying_as(tab, "Moby")
  fly_kept(tab, "Moby")
  tab.click(mirror_button)
  tab.reload()
  expect load_in(tab) == 282 and saved_in(tab).own == drawing_in(tab)
  keep_flying_as(tab, "Twin")
  fly_kept(tab, "Moby")
  expect drawing_in(tab) == Shape.whale.pattern()

  // One whose halves match already is still only borrowed.
  stroke(tab, "Dye", ["shift+up", "shift+left"])
  dyed = drawing_in(tab)
  fly_kept(tab, "Twin")
  tab.click(mirror_button)
  expect load_in(tab) == 282 and saved_in(tab).own == dyed
}

test "Mirror copies a loose scrap, which adds nothing to the load" {
  tab = open_table()
  tab.click("Clear")
  dab(tab, "Cloth", vec2(4.5, 4.5))
  expect load_in(tab) == 50 and patch_in(tab, 51, 4).part == :empty
  tab.click(mirror_button)
  expect load_in(tab) == 50 and [4, 51].all(column => patch_in(tab, column, 4).part == :cloth)
}

test "one Undo takes Mirror back from the busiest drawing, and a second press adds no step" {
  set_time_limit(240s)
  before = helpers.jumble(each(1, 2, 3))
  tab = open_table()
  tab.store(:local, "sketchbook", json.encode(Saved { flying: before, own: before }))
  tab.reload()
  tab.click("Draw")
  for _ in 0..2 { tab.click(mirror_button) }
  expect drawing_in(tab) != before
  tab.click("Undo")
  expect drawing_in(tab) == before and saved_in(tab).own == before and tab.is_disabled("Undo")
}

test "Tab reaches Mirror, and Enter presses it without taking over from the pilot" {
  tab = open_table()
  choose(tab, "Whale")
  tab.focus("Undo")
  tab.press("tab")
  tab.press("enter")
  expect load_in(tab) == 282 and tab.is_focused(mirror_button)
  expect is_pilot_flying(tab)
}

test "Mirror is in the window and adds no row to the bar, on a phone either way up, and can be tapped" {
  set_time_limit(240s)
  tab = open_table(device: phone)
  choose(tab, "Whale")
  for (width, height, rows) in [
    (1280, 800, 1), (1000, 700, 1), (932, 430, 1), (844, 390, 1), (740, 360, 1), (667, 375, 1),
    (390, 800, 3), (320, 568, 3),
  ] {
    tab.resize(width, height)
    (bar, button) = (tab.bounding_box(css(".bar")), tab.bounding_box(mirror_button))
    expect bar.height < F64(rows + 1) * button.height
      and not tab.overflows_horizontally(css(".bar, .mirror"))
    expect button.x >= 0.0
      and button.x + button.width <= F64(width)
      and button.y + button.height <= F64(height)
  }

  tab.tap(mirror_button)
  expect load_in(tab) == 282
}

test "on a phone held sideways, a loop can be begun anywhere on the collar, and fills in" {
  set_time_limit(720s)
  device = Device { ..phone, has_gpu: true }
  tab = open_table(device: device)
  wait(2s)
  for (width, height) in [(667, 331), (740, 304), (800, 304), (640, 360), (780, 360)] {
    tab.resize(width, height)
    for start in [vec2(25.1, 39.1), vec2(30.9, 45.9)] {
      tab.tap("Clear")
      outline = [start, vec2(14, 20), vec2(42, 20), start]
      draw_through(tab, outline, device: Device { ..device, width, height })
      expect patch_in(tab, 28, 28).part == :cloth and load_in(tab) != 50
    }

    for label in Dye.all.map(it => it.label) + Tool.all.reversed().map(it => it.label) {
      tab.tap(label)
      expect tab.attribute(label, "aria-pressed") == "true"
    }

    for label in ["Undo", "Redo", mirror_button, "Keep", "Close"] { tab.tap(label) }
    wait(1s)
  }
}

// Phones either way up, tablets and small windows, with both sides of each of the style's limits.
fn windows() -> List<(Int, Int)> {
  sideways = [520, 568, 640, 641, 667, 740, 800, 844, 900, 901, 932, 1041].flat_map(
    width => [300, 331, 360, 430, 510, 511, 720, 721].map(height => (width, height))
  )
  sideways + [(320, 568), (360, 560), (390, 800), (430, 740), (768, 1024), (1280, 800)]
}

test "whatever the window, nothing covers the collar, and each of the table's buttons is in reach" {
  set_time_limit(240s)
  address = "/#{link.write(Parcel { name: "Moby", drawn: Shape.whale.pattern() })}"
  tab = open_page(each(phone, laptop), address: address)
  tab.click("Draw")
  for (width, height) in windows() {
    tab.resize(width, height)
    collar = box_at_table(vec2(25, 39), vec2(31, 46), width, height)
    covers = tab.bounding_boxes(css("main > header, aside, .offer, .hint span, .bar, .bar > *"))
    expect (width, height, covers.filter(box => box.overlaps(collar))) == (width, height, [])
    buttons = tab.bounding_boxes(css(".bar button"))
    others = tab.bounding_boxes(css("main > header button, .offer"))
    expect buttons.size == 19
    for box in buttons {
      expect box.x >= 0.0 and box.x + box.width <= F64(width)
      expect box.y >= 0.0 and box.y + box.height <= F64(height)
      expect (buttons + others).count(other => other.overlaps(box)) == 1
    }
  }
}
