// What's saved of the balloon that's flying, and of Your drawing.
import json
import shading { vec2 }
import test_tabs { BrowserTab, open_blank_tab, open_tab }
import ./helpers
import ./instruments { lift_and_load_in, load_in }
import ./player {
  Saved, choose, draw_to, fly_kept, keep_flying_as, mirror_button, open_table, saved_in, stroke,
}

with test_tabs

test "a drawing is still there after a reload" {
  tab = open_table()
  draw_to(tab, vec2(4, 42))
  drawn = lift_and_load_in(tab)
  tab.reload()
  expect drawn != (0, 224) and lift_and_load_in(tab) == drawn
}

test "a saved drawing that's damaged, or has cloth in the margin or no collar, is passed over" {
  tab = open_table()
  draw_to(tab, vec2(4, 42))
  saved = tab.stored(:local, "sketchbook") else panic("nothing was saved")
  (from, to) = each(("[", "[["), ("[", `[{},`), (`"empty"`, `"cloth"`), (`"cloth"`, `"wall"`))
  expect saved.contains(from)
  tab.store(:local, "sketchbook", saved.replace(from, to))
  tab.reload()
  expect lift_and_load_in(tab) == (0, 224)
}

test "drawing goes on when the browser can't save it" {
  tab = open_table()
  tab.set_storage_full(true)
  draw_to(tab, vec2(4, 42))
  expect lift_and_load_in(tab) == (0, 243) and tab.is_enabled("Undo")
}

fn mirror(tab: BrowserTab, name: Str) {
  choose(tab, name)
  tab.press_in(mirror_button, "enter")
}

fn mirror_in_another_tab(name: Str) {
  other = open_table()
  mirror(other, name)
  other.close()
}

fn load_of_own(tab: BrowserTab) -> Int {
  choose(tab, "Your drawing")
  load_in(tab)
}

test "one Undo of Mirror brings Your drawing back, and Redo replaces it again" {
  set_time_limit(120s)
  tab = open_table()
  if each(false, true) { mirror_in_another_tab("Fox") } else { mirror(tab, "Fox") }
  choose(tab, "Whale")
  if each(true, false) {
    tab.reload()
    tab.press_in("Draw", "enter")
  }

  tab.press_in(mirror_button, "enter")
  tab.press_in("Undo", "enter")
  expect load_in(tab) == 265
  ending = each("", "reload", "redo")
  if ending == "reload" { tab.reload() }
  if ending == "redo" { tab.press_in("Redo", "enter") }
  expect load_of_own(tab) == (if ending == "redo" { 282 } else { 236 })
}

test "one Undo of a first stroke leaves no Your drawing" {
  tab = open_table()
  stroke(tab, "Cut", ["shift+up"])
  for (key, is_listed) in [("ctrl+z", false), ("ctrl+shift+z", true)] {
    tab.press(key)
    tab.press_in("Balloons", "enter")
    expect tab.is_visible("Your drawing") == is_listed
    tab.press("escape")
  }
}

test "Undo and Redo in an older tab leave a newer Your drawing, until a stroke replaces it" {
  tab = open_table()
  mirror(tab, "Whale")
  mirror_in_another_tab("Fox")
  fox = saved_in(tab).own
  choose(tab, "Heart")
  for (button, load) in [("Undo", 282), ("Undo", 265), ("Redo", 282), ("Redo", 318)] {
    tab.press_in(button, "enter")
    expect load_in(tab) == load and saved_in(tab).own == fox
  }

  stroke(tab, "Cut", ["shift+up"])
  expect saved_in(tab).own == saved_in(tab).flying
  tab.press_in("Undo", "enter")
  expect load_of_own(tab) == 236
}

test "Undo and Redo leave another tab's Your drawing even if it looks just like this tab's" {
  (key, name) = each(("ctrl+z", "Whale"), ("ctrl+shift+z", "Fox"))
  tab = open_table()
  for shape in ["Fox", "Whale"] { mirror(tab, shape) }
  if key == "ctrl+shift+z" { tab.press("ctrl+z") }
  mirror_in_another_tab(name)
  theirs = saved_in(tab).own
  tab.press(key)
  expect saved_in(tab).flying != theirs and saved_in(tab).own == theirs
}

test "Undo gives back a Your drawing that was saved before it had a stamp, even if saving fails" {
  tab = open_blank_tab()
  tab.store(:local, "sketchbook", json.encode(Saved { own: helpers.box() }))
  tab.visit("/")
  tab.set_storage_full(each(false, true))
  stroke(tab, "Cut", ["shift+up"])
  tab.press("ctrl+z")
  expect load_of_own(tab) == 236
}

test "a drawing that was saved before there was a hangar still flies, and is still Your drawing" {
  tab = open_blank_tab()
  old_drawing = helpers.box()
  tab.store(:local, "sketchbook", json.encode(Saved { flying: old_drawing, own: old_drawing }))
  tab.visit("/")
  load = lift_and_load_in(tab)
  choose(tab, "Fox")
  keep_flying_as(tab, "Fox")
  fly_kept(tab, "Fox")
  choose(tab, "Your drawing")
  expect load == (0, 236) and lift_and_load_in(tab) == load
}

test "a kept balloon that's flying at a reload doesn't become Your drawing by way of Undo" {
  tab = open_tab("/")
  stroke(tab, "Dye", [])
  keep_flying_as(tab, "Kept")
  stroke(tab, "Wall", ["up"])
  fly_kept(tab, "Kept")
  before = saved_in(tab)
  tab.reload()
  choose(tab, "Fox")
  tab.press("ctrl+z")
  expect saved_in(tab) == before and before.flying != before.own
}
