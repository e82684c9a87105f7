import test_tabs { BrowserTab, css, open_tab }
import ./helpers { choose, close_hangar, keep_as, names_in, open_hangar }
import ./shapes { Shape }

with test_tabs

fn outcome_in(tab: BrowserTab) -> Text { tab.texts(css(".naming p")).join("") }

// The paths of a kept balloon's picture, one for each dye and then its walls and vents.
fn picture_of(tab: BrowserTab, name: Str) -> List<Text> {
  List.filled_by(11, layer => {
    path = css(`svg[aria-label="Picture of ` + name + `"] path:nth-child(` + "{layer + 1})")
    tab.attribute(path, "d") else panic("a path has an outline")
  })
}

test "Keep at the drawing table keeps the present drawing, which outlasts a reload" {
  tab = open_tab("/")
  open_hangar(tab)
  expect tab.is_visible("Nothing is kept yet. Name the balloon that's flying, and keep it.")
  close_hangar(tab)
  tab.click("Draw")
  tab.click("Clear")
  tab.click("Keep")
  expect tab.is_focused("Name")
  keep_as(tab, "  Collar ")
  expect outcome_in(tab) == "Kept as “Collar”." and tab.value("Name") == ""
  tab.reload()
  open_hangar(tab)
  expect tab.texts(css(".hangar li small")) == ["Best flight: 0 hovers"]
  expect names_in(tab) == ["Collar"] and tab.is_visible("1 of 24")
  expect picture_of(tab, "Collar")[0].starts_with("M31 39v1h-6v-1z")
  expect picture_of(tab, "Collar")[1..].all(path => path.is_empty())
}

test "keeping under a name that's taken asks first, whatever its case" {
  tab = open_tab("/")
  for (shape, name) in [("Fox", "Reynard"), ("Whale", "Moby")] {
    choose(tab, shape)
    open_hangar(tab)
    keep_as(tab, name)
    close_hangar(tab)
  }

  choose(tab, "Fox")
  open_hangar(tab)
  (whale, fox) = (picture_of(tab, "Moby"), picture_of(tab, "Reynard"))
  keep_as(tab, "MOBY")
  expect tab.is_visible("Replace “Moby”?")
  if each(true, false) { tab.click("Cancel") } else { tab.press("escape") }
  expect names_in(tab) == ["Moby", "Reynard"] and picture_of(tab, "Moby") == whale
  keep_as(tab, "MOBY")
  tab.click("Replace")
  expect names_in(tab) == ["MOBY", "Reynard"] and picture_of(tab, "MOBY") == fox and fox != whale
}

test "a name that's blank or too long isn't kept, and any other shows just as it was typed" {
  tab = open_tab("/")
  open_hangar(tab)
  for name in ["   ", "x".repeat(31)] {
    keep_as(tab, name)
    expect outcome_in(tab) == "A name needs 1 to 30 characters." and names_in(tab) == []
  }

  keep_as(tab, "<b>Zoë & 月?</b>")
  tab.reload()
  open_hangar(tab)
  expect names_in(tab) == ["<b>Zoë & 月?</b>"]
}

test "if the browser won't save, the page says so, and nothing is added or replaced" {
  tab = open_tab("/")
  open_hangar(tab)
  keep_as(tab, "Moby")
  tab.set_storage_full(true)
  name = each("Dick", "MOBY")
  keep_as(tab, name)
  if name == "MOBY" { tab.click("Replace") }
  expect outcome_in(tab) == "This browser wouldn't save that, so the hangar is as it was."
  expect names_in(tab) == ["Moby"] and tab.value("Name") == name
}

test "a damaged entry is passed over, and the others stay through the next change" {
  tab = open_tab("/")
  open_hangar(tab)
  keep_as(tab, "Moth-eaten")
  key = tab.stored_keys(:local)[0]
  keep_as(tab, "Sound")
  saved = tab.stored(:local, key) else panic("nothing was saved")
  (from, to) = each(
    ("}", ""),
    ("Moth-eaten", ""),
    (`"000`, `"00`),
    (`"000`, `"900`),
    (`"best":0`, `"best":-1`),
  )
  expect saved.contains(from)
  tab.store(:local, key, saved.replace(from, to))
  tab.reload()
  open_hangar(tab)
  expect names_in(tab) == ["Sound"]
  keep_as(tab, "New")
  expect names_in(tab) == ["New", "Sound"] and tab.stored(:local, key) == saved.replace(from, to)
}

test "a yes doesn't replace a drawing that another tab kept while the question was up" {
  (tab, other) = (open_tab("/"), open_tab("/"))
  open_hangar(tab)
  keep_as(tab, "Moby")
  keep_as(tab, "moby")
  choose(other, "Fox")
  open_hangar(other)
  keep_as(other, "MOBY")
  other.click("Replace")
  fox = picture_of(other, "MOBY")
  tab.click("Replace")
  expect tab.is_visible("Replace “MOBY”?")
  tab.click("Cancel")
  expect names_in(tab) == ["MOBY"] and picture_of(tab, "MOBY") == fox
}
