// The keys that are pressed in the hangar, which mustn't reach the balloon.
import test_tabs { css, open_tab }
import ./controls { Controls }
import ./instruments { instruments_in }
import ./player {
  close_hangar, hands_in, is_pilot_flying, keep_as, keep_flying_as, names_in, open_hangar, saved_in,
  stroke, type_keys,
}

with test_tabs

test "a name's letters, spaces and arrows leave the pilot flying, and the page as it was" {
  tab = open_tab("/")
  is_drawing = each(false, true)
  stroke(tab, "Cut", ["shift+up"])
  if is_drawing { tab.click("Keep") } else { tab.click("Fly it") }
  if not is_drawing { open_hangar(tab) }
  before = instruments_in(tab)
  tab.focus("Name")
  type_keys(tab, "a space r d space s e left left left left e right right right right a enter")
  expect names_in(tab) == ["a red sea"]
  close_hangar(tab)
  expect is_pilot_flying(tab) and tab.is_visible("Fly it") == is_drawing
  expect instruments_in(tab) == before
}

const busy_keys = "e a d left right up down ctrl+z ctrl+shift+z ctrl+z"

test "wherever the focus is in the hangar, no key works the balloon or the drawing table" {
  set_time_limit(240s)
  tab = open_tab("/")
  stroke(tab, "Cut", ["shift+up"])
  before = (instruments_in(tab), saved_in(tab))
  tab.click("Keep")
  for name in ["Moby", "Dick"] { keep_as(tab, name) }
  for _ in 0..12 {
    tab.press("tab")
    type_keys(tab, busy_keys)
  }

  // A field, a question and a card each go while they have the focus.
  tab.click("Rename Moby")
  type_keys(tab, "{busy_keys} space escape {busy_keys}")
  tab.click("Delete Moby")
  type_keys(tab, busy_keys)
  tab.click("Delete")
  type_keys(tab, "{busy_keys} space")
  tab.click(css(".hangar h2"))
  type_keys(tab, "{busy_keys} space")
  expect names_in(tab) == ["Dick"]
  tab.press("escape")
  expect is_pilot_flying(tab) and tab.is_visible("Fly it") and tab.is_focused("Keep")
  expect (instruments_in(tab), saved_in(tab)) == before
}

test "a key that's still down when the hangar closes does nothing until it's pressed again" {
  tab = open_tab("/")
  keep_flying_as(tab, "Moby")
  open_hangar(tab)
  tab.focus("Name")
  tab.key_down("a")
  tab.click(each("Close", "Fly Moby"))
  tab.key_repeat("a")
  expect is_pilot_flying(tab)
  tab.key_up("a")
  tab.key_down("down")
  expect hands_in(tab) == Controls { pulls_left: true, pulls_right: true }.summary()
}

test "a key that was held before the hangar opened is let go in it" {
  tab = open_tab("/")
  tab.key_down("a")
  open_hangar(tab)
  expect hands_in(tab) == Controls { pulls_left: true }.summary()
  tab.key_up("a")
  expect hands_in(tab) == Controls {}.summary()
}
