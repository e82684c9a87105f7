import test_tabs { BrowserTab, css, open_tab }
import ./helpers { Saved, choose, mirror_button, saved_in, stroke }

with test_tabs

fn open_table() -> BrowserTab {
  tab = open_tab("/")
  tab.press_in("Draw", "enter")
  tab
}

fn mirror(tab: BrowserTab, name: Str) {
  choose(tab, name)
  tab.press_in(mirror_button, "enter")
}

fn mirror_in_another_tab(name: Str) {
  other = open_table()
  mirror(other, name)
  other.close()
}

fn load_in(tab: BrowserTab) -> Text {
  tab.texts(css(".flight dd"))[1].cut_text(" of ").1 else panic("there's no load")
}

fn load_of_own(tab: BrowserTab) -> Text {
  choose(tab, "Your drawing")
  load_in(tab)
}

test "one Undo of Mirror brings Your drawing back, and Redo replaces it again" {
  set_time_limit(120s)
  tab = open_table()
  if each(false, true) { mirror_in_another_tab("Fox") } else { mirror(tab, "Fox") }
  choose(tab, "Whale")
  if each(true, false) {
    tab.reload()
    tab.press_in("Draw", "enter")
  }

  tab.press_in(mirror_button, "enter")
  tab.press_in("Undo", "enter")
  expect load_in(tab) == "265 kg"
  ending = each("", "reload", "redo")
  if ending == "reload" { tab.reload() }
  if ending == "redo" { tab.press_in("Redo", "enter") }
  expect load_of_own(tab) == (if ending == "redo" { "282 kg" } else { "236 kg" })
}

test "one Undo of a first stroke leaves no Your drawing" {
  tab = open_table()
  stroke(tab, "Cut", ["shift+up"])
  for (key, is_listed) in [("ctrl+z", false), ("ctrl+shift+z", true)] {
    tab.press(key)
    tab.press_in("Balloons", "enter")
    expect tab.is_visible("Your drawing") == is_listed
    tab.press("escape")
  }
}

test "Undo and Redo in an older tab leave a newer Your drawing, until a stroke replaces it" {
  tab = open_table()
  mirror(tab, "Whale")
  mirror_in_another_tab("Fox")
  fox = saved_in(tab).own
  choose(tab, "Heart")
  for (button, load) in [
    ("Undo", "282 kg"), ("Undo", "265 kg"), ("Redo", "282 kg"), ("Redo", "318 kg"),
  ] {
    tab.press_in(button, "enter")
    expect load_in(tab) == load and saved_in(tab).own == fox
  }

  stroke(tab, "Cut", ["shift+up"])
  expect saved_in(tab).own == saved_in(tab).flying
  tab.press_in("Undo", "enter")
  expect load_of_own(tab) == "236 kg"
}
